"""The record of what one script does with files."""
from collections import Counter, defaultdict
from contextlib import contextmanager
from dataclasses import dataclass, replace

from . import boreholes, paths, presence, ranges, searches, sieves, ties
from .presence import Replaced, Seen
from .values import NONE, Choice, Kind, OpenFile, Text, as_text, for_each, known_of, options, serials, text, untested


@dataclass(frozen=True)
class Access:
    is_write: bool
    line: int
    path: Text  # It's absolute.
    known: dict  # The tests that its found names have passed.
    wrong: set  # Searches, each with a sieve for the names that would have been cut wrongly. See endings.py.
    loops: tuple  # A number for each loop that it's in, apart from those over a list that's written out.
    appends: bool  # Whether it's a write that keeps what's in the file, and makes one if there's none.
    is_optional: bool  # Whether it's a read that's stated to do without its files.
    needs_file: bool  # Whether it's a read that stops the script if its file is gone, or a write of one that's there.
    replaces: frozenset  # The certainties that it makes sure, if it's a write. See presence.py.
    unreplaced: frozenset  # Those of the earlier writes that aren't sure, if it's a read.
    changes_on: int  # The first line on which it may write to a file that was there before the run, if any.
    sights: frozenset  # For a read, the certainties that would say its file is there. For a write with blanks, all that hold.
    # The rest is worked out once the script has been followed.
    unbroken: frozenset = frozenset()  # The searches whose broken links a test keeps from it.
    sought: dict = None  # The paths that each search behind it looked for.
    sieve: frozenset = sieves.EVERYTHING  # The tests that its own name has passed.
    searched: tuple = ()  # The blanks that a search filled in, if these are the very files that it found.
    sources: tuple = ()  # The searches that say what its blanks stand for.
    finders: tuple = ()  # The same, apart from any that a read can stand for.
    ranges: tuple = ()  # The ranges that fill in its blanks.
    wrong_cuts: tuple = ()  # Searches for the names in `wrong`.
    is_obscure: bool = False  # Whether its boreholes can't be worked out.


class Trace:
    def __init__(self, places, optional_lines, distrusts_cuts, home, looks_ahead=False):
        self.places = places  # The folder that each old path stands for.
        self.expects = set()  # The old paths that it uses.
        self.optional_lines = optional_lines
        self.read_lines = set()
        self.distrusts_cuts = distrusts_cuts
        self.home = home  # The folder that the script is run from, which is empty for the top.
        self.looks_ahead = looks_ahead  # See changes.py.
        self.may_miss_changes = False  # Whether it was followed to its end, and needs a run that looks ahead.
        self.chances = 0  # How often it has used a file's name, or has skipped code that may use one.
        self.names = {}  # The paths that each line has used, for each way to use them.
        self.climbs_out = False  # Whether it uses a name that leaves the folder by way of ..
        self.line = None
        self.working_folder = paths.normalize(text(paths.TOP, "/", home))
        self.accesses = {}
        self.searches = []
        self.doubts = []
        self.loops = ()
        self.precautions = 0  # How often it has tested whether a file exists, or been ready to catch an error.

        # The files that are sure to have been replaced, in each branch that the script is inside.
        # To read one of those back isn't to depend on another script.
        self.just_written = [set()]

        self.certainties = frozenset()  # What's sure by now, whichever way the script has come. See presence.py.
        self.replacements = set()  # The certainties that any write has given.
        self.replacements_of = defaultdict(set)  # The same by path, with None for all that have blanks.
        self.rivals = set()  # Those that are about just one of several files.
        self.used = []  # The subject of each read and write.
        self.write_counts = Counter()
        self.parting_writes = {}  # The paths that it has only written on its way to an exit, by outline.
        self.removed = set()  # The paths of the files and folders that it may have removed or moved.
        self.choices = []  # Those that a call is being followed for each option of, each with its subject.
        self.is_catching = False  # Whether it would catch the error for a file that isn't there.

    def doubt(self, message):
        if (self.line, message) not in self.doubts:
            self.doubts.append((self.line, message))

    def absolute(self, name):
        return for_each(lambda folder, path: paths.normalize(paths.join(folder, path)), self.working_folder, name)

    def inside(self, name):
        """The absolute path that a name has now. Until it's used, the script only knows it by its old one."""
        path = self.absolute(name)
        return for_each(lambda each: paths.under_old_path(as_text(each), self.places)[1], path) if self.places else path

    def old_paths_of(self, name):
        absolutes = options(self.absolute(name)) if self.places else []
        return {paths.under_old_path(as_text(each), self.places)[0] for each in absolutes} - {None}

    def new_working_folder(self, name):
        self.expects |= self.old_paths_of(name)
        return self.absolute(name)

    def locate(self, name, verb=None):
        """The absolute path of something that the script opens or looks for."""
        path = self.inside(name)
        self.expects |= self.old_paths_of(name)
        texts = list(map(as_text, options(path)))
        self.climbs_out |= any(map(paths.climbs_out, texts))
        self.chances += 1
        if verb:
            self.names.setdefault((self.line, verb), set()).update(texts)
        return path

    def read(self, name):
        self.record(name, is_write=False)

    def subject(self, name, path):
        """What a certainty about a name's file is about, given its path."""
        return next((subject for choice, subject in self.choices if name in choice.options), presence.of_path(path))

    def unreplaced(self, subject, path):
        """The certainties that a read can't count on, of the earlier writes that may be of its file."""
        given = self.replacements if path.blanks else self.replacements_of[path] | self.replacements_of[None]
        return frozenset(given - self.certainties | {each for each in given & self.rivals if each.subject != subject})

    def note_replaced(self, subject, path, known):
        certainties = frozenset([Replaced(subject, frozenset(known.items()))])
        self.certainties |= certainties
        self.replacements |= certainties
        self.replacements_of[None if path.blanks else path] |= certainties
        if subject.has_rivals:
            self.rivals |= certainties
        return certainties

    def exit(self):
        self.parting_writes |= {
            searches.outline(path): path for path in self.just_written[-1] if self.write_counts[path] == 1
        }

    def remove(self, name):
        self.removed.update(untested(as_text(path)) for path in options(self.inside(name)))

    def was_absent(self, subject, path, is_exclusive):
        """Whether a write only happens if its file wasn't there before the run."""
        names = paths.split(path, "/") if path.blanks else []
        along = [presence.of_path(paths.joined_by("/", names[:size])) for size in range(3, len(names) + 1)]
        is_absent = is_exclusive or any(Seen(each, False) in self.certainties for each in [subject, *along])
        return is_absent and not any(presence.may_be_within(path, each) for each in self.removed)

    def write(self, name, replaces=True, appends=False, is_exclusive=False):
        self.record(name, is_write=True, replaces=replaces, appends=appends, is_exclusive=is_exclusive)

    def record(self, name, is_write, replaces=False, appends=False, is_exclusive=False):
        if name == NONE or isinstance(name, OpenFile):
            return
        verb = "writes a file" if is_write else "reads a file"
        names = options(self.locate(name, verb))
        is_optional = not is_write and self.line in self.optional_lines
        if not is_write:
            self.read_lines.add(self.line)
        names = list(map(as_text, names))
        for option in names + [other for each in names if is_write for other in paths.at_walks_top(each)]:
            absolute, (known, wrong) = untested(option), sieves.without_assumptions(known_of(option))
            path, _ = paths.from_top(absolute)
            is_fresh = any(path in written for written in self.just_written)
            if not "".join(path.fixed).strip("/.") and not any(map(sieves.is_choosy, known.values())):
                self.doubt(f"{verb} whose name can't be worked out")
            elif is_write or not is_fresh:
                subject = self.subject(name, absolute)
                self.used.append(subject)
                is_there = Seen(subject, True) in self.certainties
                access = Access(
                    is_write, self.line, absolute, known, wrong, self.loops, appends and not is_fresh, is_optional,
                    needs_file=is_there if is_write else not (is_there or self.is_catching),
                    replaces=self.note_replaced(subject, path, known) if is_write and not appends else frozenset(),
                    unreplaced=frozenset() if is_write else self.unreplaced(subject, path),
                    changes_on=self.line if is_write and not self.was_absent(subject, absolute, is_exclusive) else None,
                    sights=self.certainties if is_write and path.blanks else frozenset([Seen(subject, True)]),
                )
                if is_write or self.is_catching:
                    self.certainties |= {Seen(subject, True)}
                self.add(access, path)
            if is_write and replaces and len(names) == 1:
                self.just_written[-1].add(path)

    def add(self, access, path):
        key = access.is_write, path, access.is_optional
        [self.accesses[key]] = ties.merged([self.accesses.get(key, access), access])
        self.write_counts[path] += access.is_write

        # No run that gets here has made such a write, so it's put after this access.
        if written := self.parting_writes.pop(searches.outline(path), None):
            self.accesses[True, written, False] = self.accesses.pop((True, written, False))

    def set_aside(self, found):
        """Says that what a search found is only removed, narrowed or looked through for one name."""
        if search := searches.search_for(found):
            self.searches = [each for each in self.searches if each.first is not search.first]

    @contextmanager
    def branch(self):
        """Surrounds code that may not run."""
        self.just_written.append(set())
        yield
        self.just_written.pop()

    @contextmanager
    def choosing(self, values):
        """Surrounds a call that's followed for each of the values' options."""
        outer, choices = self.choices, [value for value in values if isinstance(value, Choice)]
        self.choices = outer + [
            (choice, presence.of_choice(choice, self.working_folder))
            for choice in choices if any(isinstance(option, Text) for option in choice.options)
        ]
        yield
        self.choices = outer

    @contextmanager
    def catching(self, errors):
        """Surrounds code that any of these errors may cut short."""
        outer = self.is_catching
        self.is_catching |= any(map(presence.catches_absence, errors))
        with self.branch():
            yield
        self.is_catching = outer

    @contextmanager
    def loop(self, is_exact=False):
        """Surrounds a loop's body. Unless the loop is exact, that stands for any number of turns."""
        outer = self.loops
        self.loops += () if is_exact else (next(serials),)
        with self.branch():
            yield
        self.loops = outer

    @contextmanager
    def going_through(self):
        """Surrounds all the turns through a list. If one takes a precaution, the loop needs none of its files."""
        loop, before = ranges.Loop(), self.precautions
        yield loop
        if self.precautions > before:
            loop.may_do_without = True

    def finish(self):
        """Gives the accesses, the ranges that they count by, and the listings that none of them accounts for."""
        accesses, spell = ties.tied(self.accesses.values())
        accesses = [replace(access, ranges=list(ranges.behind(access))) for access in accesses]
        accesses = [access for access in accesses if all(each.rows or not each.skipped for each in access.ranges)]
        widen_leading_folders([paths.from_top(access.path)[0].parts for access in accesses])
        accesses = boreholes.with_finders(accesses)
        listings = list(boreholes.listings_among(self.searches, accesses, spell))
        counted = ranges.among(each.path for access in accesses if access.loops for each in [access, *access.finders])
        return accesses, counted, listings


def stet_parts(absolute):
    """A path as Stet has it, from the folder's top."""
    return paths.absorb_slashes(paths.from_top(absolute)[0].parts)


def widen_leading_folders(names):
    """A blank that's only ever the first folder of a name, as in {out}/log.csv, may be any path."""
    leading, elsewhere = set(), set()
    for parts in names:
        for at, part in enumerate(parts):
            if not isinstance(part, str) and part.kind is Kind.TEXT and not part.search:
                (leading if at == 0 and paths.starts_with_slash(parts[1:]) else elsewhere).add(part)
    for blank in leading - elsewhere:
        blank.kind = Kind.FOLDERS
