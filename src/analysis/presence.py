"""What's sure of a script's files at one point: that it has replaced one, or that one is there or was absent.

Most are facts about a subject. That's a path, or else all the names that an expression may have.
"""
import ast
from typing import NamedTuple

from . import sieves
from .values import Text, Unknown, as_text, set_options, untested

IS_THERE = "is there"

# What catches the error for a file that isn't there.
FILE_ERRORS = {"FileNotFoundError", "OSError", "IOError", "EnvironmentError", "Exception", "BaseException"}


class Subject(NamedTuple):
    names: frozenset
    working_folder: object = None

    @property
    def has_rivals(self):
        """Whether its names are different files, and not just one found name with each ending that it may have."""
        return len({tuple(name.blanks) for name in self.names}) < len(self.names)


class Seen(NamedTuple):
    subject: Subject
    is_there: bool


class Replaced(NamedTuple):
    subject: Subject
    known: frozenset  # It only holds for the found names that pass these tests, each a search and its sieve.


class Stored(NamedTuple):
    """Says that a dict has a key."""

    mapping: object
    key: object


def of_path(path):
    return Subject(frozenset([untested(path)]))


def of_choice(choice, working_folder):
    return Subject(frozenset(untested(as_text(option)) for option in set_options(choice)), working_folder)


def sorted_out(known):
    """Splits what a test has shown into what's known of found names, and facts."""
    about_files = {each: sieve for each, sieve in known.items() if isinstance(each, Subject)}
    facts = {
        Seen(subject, holds)
        for subject, sieve in about_files.items()
        for holds in (True, False) if sieve == sieves.asking(IS_THERE, holds)
    }
    return {each: sieve for each, sieve in known.items() if each not in about_files}, facts


def holds_in(state, fact):
    if fact in state.facts or not isinstance(fact, Replaced):
        return fact in state.facts
    return any(not sieves.both(sieve, state.known[each]) for each, sieve in fact.known if each in state.known)


def joined(states):
    """The facts at a point that can be reached in any of these states."""
    first, *others = (state.facts for state in states)
    if all(other is first for other in others):
        return first
    shared = first.intersection(*others)
    return shared | {fact for fact in first.union(*others) - shared if all(holds_in(state, fact) for state in states)}


def is_newer(value, born):
    """Whether it's made from a blank that's newer than `born`."""
    waiting, seen = [value], set()
    for each in waiting:
        match each:
            case Unknown() if each not in seen:
                seen.add(each)
                waiting.append(each.made_from)
            case Text(parts) | (tuple() as parts):
                waiting += parts
    return any(blank.serial > born for blank in seen)


def after_any_turns(before, after_one, born):
    """A loop may have no turn. But if each turn replaces a file of its own, then all of those have been replaced."""
    new = [fact for fact in after_one - before if isinstance(fact, Replaced)]
    return before | {fact for fact in new if all(is_newer(name, born) for name in fact.subject.names)}


def catches_absence(errors):
    """`errors` is an expression for what's caught, or None if everything is."""
    return errors is None or any(isinstance(node, ast.Name) and node.id in FILE_ERRORS for node in ast.walk(errors))


def unsure_writes(accesses):
    """For each access, the positions of the earlier writes that may not have happened by then, and may be of its file."""
    positions = {fact: [] for access in accesses for fact in access.replaces}
    for at, access in enumerate(accesses):
        earlier = {position for fact in access.unreplaced for position in positions.get(fact, ())}
        yield sorted(
            position for position in earlier
            if access.path.blanks or accesses[position].path.blanks or accesses[position].path == access.path
        )
        for fact in access.replaces:
            positions[fact].append(at)
