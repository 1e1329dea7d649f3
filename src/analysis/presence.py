"""What's sure of a script's files at one point: that it has replaced one, or that one is there or was absent.

Each such thing is a certainty. Most are about a subject: a path, or else all the names that an expression may have.
"""
import ast
from collections import defaultdict
from contextlib import contextmanager
from typing import NamedTuple

from . import paths, sieves
from .searches import outline
from .values import Choice, Text, Unknown, as_text, set_options, untested

IS_THERE = "is there"

# What catches the error for a file that isn't there.
FILE_ERRORS = {"FileNotFoundError", "OSError", "IOError", "EnvironmentError"}
ANY_ERRORS = {"Exception", "BaseException"}


class Subject(NamedTuple):
    names: frozenset
    working_folder: object = None

    @property
    def has_rivals(self):
        """Whether its names are different files, and not just one found name with each ending that it may have."""
        return len({tuple(name.blanks) for name in self.names}) < len(self.names)


class Seen(NamedTuple):
    subject: Subject
    is_there: bool


class Replaced(NamedTuple):
    """Says that the script has written a file. freshness.py tells how that differs from a fresh one."""

    subject: Subject
    known: frozenset  # It only holds for the found names that pass these tests, each a search and its sieve.


class Stored(NamedTuple):
    """Says that a dict has a key."""

    mapping: object
    key: object


def of_path(path):
    return Subject(frozenset([untested(path)]))


def of_choice(choice, working_folder):
    return Subject(frozenset(untested(as_text(option)) for option in set_options(choice)), working_folder)


class Presence:
    """What's sure at the point that a script has got to, and what it has done that bears on that."""

    def __init__(self):
        self.certainties = frozenset()  # What's sure by now, whichever way the script has come.
        self.replacements = set()  # The certainties that any write has given.
        self.replacements_of = defaultdict(set)  # The same by path, with None for all that have blanks.
        self.rivals = set()  # Those that are about just one of several files.
        self.used = []  # The subject of each read and write.
        self.removed = set()  # The paths of the files and folders that it may have removed or moved.
        self.choices = []  # Those that a call is being followed for each option of, each with its subject.
        self.is_catching = False  # Whether it would catch the error for a file that isn't there.

    def subject(self, name, path):
        """What a certainty about a name's file is about, given its path."""
        return next((subject for choice, subject in self.choices if name in choice.options), of_path(path))

    def use(self, name, path):
        """The same, for a file that's read or written."""
        self.used.append(self.subject(name, path))
        return self.used[-1]

    @staticmethod
    def sightings(subject):
        return frozenset([Seen(subject, True)])

    def is_there(self, subject):
        return Seen(subject, True) in self.certainties

    def note_there(self, subject):
        self.certainties |= self.sightings(subject)

    def was_absent(self, subject, path, is_exclusive):
        """Whether a write only happens if its file wasn't there before the run."""
        names = paths.split(path, "/") if path.blanks else []
        along = [of_path(paths.joined_by("/", names[:size])) for size in range(3, len(names) + 1)]
        is_absent = is_exclusive or any(Seen(each, False) in self.certainties for each in [subject, *along])
        return is_absent and not any(may_be_within(path, each) for each in self.removed)

    def note_replaced(self, subject, path, known):
        new = frozenset([Replaced(subject, frozenset(known.items()))])
        self.certainties |= new
        self.replacements |= new
        self.replacements_of[None if path.blanks else path] |= new
        if subject.has_rivals:
            self.rivals |= new
        return new

    def unreplaced(self, subject, path):
        """The certainties that a read can't count on, of the earlier writes that may be of its file."""
        given = self.replacements if path.blanks else self.replacements_of[path] | self.replacements_of[None]
        return frozenset(given - self.certainties | {each for each in given & self.rivals if each.subject != subject})

    @contextmanager
    def choosing(self, values, working_folder):
        outer, choices = self.choices, [value for value in values if isinstance(value, Choice)]
        self.choices = outer + [
            (choice, of_choice(choice, working_folder))
            for choice in choices if any(isinstance(option, Text) for option in choice.options)
        ]
        yield
        self.choices = outer

    @contextmanager
    def catching(self, errors):
        outer = self.is_catching
        self.is_catching |= any(map(catches_absence, errors))
        yield
        self.is_catching = outer


def sorted_out(known):
    """Splits what a test has shown into what's known of found names, and certainties."""
    about_files = {each: sieve for each, sieve in known.items() if isinstance(each, Subject)}
    certainties = {
        Seen(subject, holds)
        for subject, sieve in about_files.items()
        for holds in (True, False) if sieve == sieves.asking(IS_THERE, holds)
    }
    return {each: sieve for each, sieve in known.items() if each not in about_files}, certainties


def holds_in(state, certainty):
    if certainty in state.certainties or not isinstance(certainty, Replaced):
        return certainty in state.certainties
    return any(not sieves.both(sieve, state.known[each]) for each, sieve in certainty.known if each in state.known)


def joined(states):
    """The certainties at a point that can be reached in any of these states."""
    first, *others = (state.certainties for state in states)
    if all(other is first for other in others):
        return first
    shared = first.intersection(*others)
    return shared | {each for each in first.union(*others) - shared if all(holds_in(state, each) for state in states)}


def is_newer(value, born):
    """Whether it's made from a blank that's newer than `born`."""
    waiting, seen = [value], set()
    for each in waiting:
        match each:
            case Unknown() if each not in seen:
                seen.add(each)
                waiting.append(each.made_from)
            case Text(parts) | (tuple() as parts):
                waiting += parts
    return any(blank.serial > born for blank in seen)


def after_any_turns(before, after_one, born):
    """A loop may have no turn. But if each turn replaces a file of its own, then all of those have been replaced."""
    new = [each for each in after_one - before if isinstance(each, Replaced)]
    return before | {each for each in new if all(is_newer(name, born) for name in each.subject.names)}


def error_names(errors):
    """`errors` is an expression for what's caught, or None if everything is."""
    return {ast.unparse(each) for each in getattr(errors, "elts", [errors])} if errors else ANY_ERRORS


def catches_absence(errors):
    return bool(error_names(errors) & (FILE_ERRORS | ANY_ERRORS))


def shown_by_catching(errors, used):
    """What's sure in a handler, given the subjects that its try has used."""
    return {Seen(subject, False) for subject in used if len(used) == 1 and error_names(errors) <= FILE_ERRORS}


def may_be_within(path, other):
    """Whether a path may be the other, or inside it, going by their fixed ends."""
    def may_agree(a, b):
        a, b = a.split("*"), b.split("*")
        if len(a) == len(b) == 1:
            return a == b
        return (a[0].startswith(b[0]) or b[0].startswith(a[0])) and (a[-1].endswith(b[-1]) or b[-1].endswith(a[-1]))

    if path.blanks and path.blanks == other.blanks:
        return all(a == b for a, b in zip(paths.split(path, "/"), paths.split(other, "/")))
    return all(map(may_agree, outline(path).split("/"), outline(other).split("/")))


def unsure_writes(accesses):
    """For each read's position, those of the earlier writes that may not have happened by then."""
    givers, unsure = defaultdict(list), {}
    for at, access in enumerate(accesses):
        if access.is_write:
            for certainty in access.replaces:
                givers[certainty].append(at)
        else:
            unsure[at] = sorted({position for certainty in access.unreplaced for position in givers.get(certainty, ())})
    return unsure


def guards_of(write, accesses):
    """The positions of the reads whose files have to be there for the script to come to a write.

    They leave out any that's outside the folder, or that an earlier turn may have made.
    """
    return [
        at for at, read in enumerate(accesses if write.path.blanks else [])
        if not read.is_write and read.sightings & write.given and not paths.from_top(read.path)[1]
        and not any(other.is_write and may_be_within(read.path, other.path) for other in accesses)
    ]
