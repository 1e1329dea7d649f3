"""The record of what one script does with files."""
from contextlib import contextmanager
from typing import NamedTuple

from . import paths, ranges, searches, sieves
from .accesses import Read, Tests, Write, merged
from .changes import Lookout
from .freshness import Freshness
from .locator import Locator
from .presence import Presence
from .values import NONE, OpenFile, Text, as_text, known_of, options, serials, untested

READS, WRITES = "reads a file", "writes a file"


class Target(NamedTuple):
    """One of the files that a name may be."""

    absolute: Text
    path: Text  # The same, from the folder's top.
    tests: Tests

    @property
    def is_unknown(self):
        return not "".join(self.path.fixed).strip("/.") and not any(map(sieves.is_choosy, self.tests.known.values()))


def target_of(option):
    absolute, tests = untested(option), Tests(*sieves.without_assumptions(known_of(option)))
    return Target(absolute, paths.from_top(absolute)[0], tests)


def is_no_name(value):
    return value == NONE or isinstance(value, OpenFile)


def paths_in(value):
    return list(map(as_text, options(value)))


class Trace:
    def __init__(self, places, optional_lines, distrusts_cuts, home, looks_ahead=False):
        self.optional_lines = optional_lines
        self.distrusts_cuts = distrusts_cuts  # See endings.py.

        # Where the script has got to.
        self.line = None
        self.loops = ()
        self.precautions = 0  # How often it has tested whether a file exists, or been ready to catch an error.
        self.locator = Locator(places, home)
        self.freshness = Freshness()
        self.presence = Presence()
        self.lookout = Lookout(looks_ahead)

        # What it has done.
        self.accesses = {}  # In order, by their class, their path and whether they're optional.
        self.read_lines = set()
        self.searches = []
        self.doubts = []

    def doubt(self, message):
        if (self.line, message) not in self.doubts:
            self.doubts.append((self.line, message))

    def locate(self, name, verb=None):
        """The absolute path of something that the script opens or looks for."""
        path, texts = self.locator.use(name)
        self.lookout.note_use(self.line, verb, texts)
        return path

    def read(self, name):
        if is_no_name(name):
            return
        located = self.locate(name, READS)
        self.read_lines.add(self.line)
        for target in map(target_of, paths_in(located)):
            if target.is_unknown:
                self.doubt(f"{READS} whose name can't be worked out")
            elif not self.freshness.has(target.path):
                self.add_read(name, target)
                self.postpone_parting_write(target.path)

    def write(self, name, replaces=True, appends=False, is_exclusive=False):
        if is_no_name(name):
            return
        own = paths_in(self.locate(name, WRITES))
        for target in map(target_of, own + [other for each in own for other in paths.at_walks_top(each)]):
            if target.is_unknown:
                self.doubt(f"{WRITES} whose name can't be worked out")
            else:
                self.add_write(name, target, appends, is_exclusive)
                self.freshness.count_write(target.path)
                self.postpone_parting_write(target.path)
            if replaces and len(own) == 1:
                self.freshness.add(target.path)

    def add_read(self, name, target):
        presence = self.presence
        subject = presence.use(name, target.absolute)
        self.keep(target.path, Read(
            self.line, target.absolute, target.tests, self.loops,
            is_optional=self.line in self.optional_lines,
            needs_file=not presence.is_there(subject) and not presence.is_catching,
            unreplaced=presence.unreplaced(subject, target.path),
            sightings=presence.sightings(subject),
        ))
        if presence.is_catching:
            presence.note_there(subject)

    def add_write(self, name, target, appends, is_exclusive):
        presence = self.presence
        subject = presence.use(name, target.absolute)
        replaces = frozenset() if appends else presence.note_replaced(subject, target.path, target.tests.known)
        self.keep(target.path, Write(
            self.line, target.absolute, target.tests, self.loops,
            appends=appends and not self.freshness.has(target.path),
            may_create=not presence.is_there(subject),
            changes_on=None if presence.was_absent(subject, target.absolute, is_exclusive) else self.line,
            replaces=replaces,
            given=presence.certainties if target.path.blanks else frozenset(),
        ))
        presence.note_there(subject)

    def keep(self, path, access):
        """An access that's like an earlier one is merged into that, and has its place in the order."""
        key = type(access), path, access.is_optional
        [self.accesses[key]] = merged([self.accesses.get(key, access), access])

    def postpone_parting_write(self, path):
        """Moves a write of such a path to the end of the order, if the script only makes it on its way to an exit.

        No run that gets here has made that write. If it stayed ahead, it would seem to give a later read its file.
        """
        if written := self.freshness.take_parting(path):
            self.accesses[Write, written, False] = self.accesses.pop((Write, written, False))

    def remove(self, name):
        self.presence.removed.update(map(untested, paths_in(self.locator.inside(name))))

    def set_aside(self, found):
        """Says that what a search found is only removed, narrowed or looked through for one name."""
        if search := searches.search_for(found):
            self.searches = [each for each in self.searches if each.first is not search.first]

    def branch(self):
        """Surrounds code that may not run."""
        return self.freshness.branch()

    def choosing(self, values):
        """Surrounds a call that's followed for each of the values' options."""
        return self.presence.choosing(values, self.locator.working_folder)

    @contextmanager
    def catching(self, errors):
        """Surrounds code that any of these errors may cut short."""
        with self.presence.catching(errors), self.branch():
            yield

    @contextmanager
    def loop(self, is_exact=False):
        """Surrounds a loop's body. Unless the loop is exact, that stands for any number of turns."""
        outer = self.loops
        self.loops += () if is_exact else (next(serials),)
        with self.branch():
            yield
        self.loops = outer

    @contextmanager
    def going_through(self):
        """Surrounds all the turns through a list. If one takes a precaution, the loop needs none of its files."""
        loop, before = ranges.Loop(), self.precautions
        yield loop
        if self.precautions > before:
            loop.may_do_without = True
