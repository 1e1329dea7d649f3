"""The record of what one script does with files."""
from collections import Counter, defaultdict
from contextlib import contextmanager

from . import paths, presence, ranges, searches, sieves
from .accesses import Read, Tests, Write, merged
from .presence import Replaced, Seen
from .values import NONE, Choice, OpenFile, Text, as_text, for_each, known_of, options, serials, text, untested

READS, WRITES = "reads a file", "writes a file"


def is_no_name(value):
    return value == NONE or isinstance(value, OpenFile)


def paths_in(value):
    return list(map(as_text, options(value)))


class Trace:
    def __init__(self, places, optional_lines, distrusts_cuts, home, looks_ahead=False):
        self.places = places  # The folder that each old path stands for.
        self.expects = set()  # The old paths that it uses.
        self.optional_lines = optional_lines
        self.read_lines = set()
        self.distrusts_cuts = distrusts_cuts
        self.home = home  # The folder that the script is run from, which is empty for the top.
        self.looks_ahead = looks_ahead  # See changes.py.
        self.may_miss_changes = False  # Whether it was followed to its end, and needs a run that looks ahead.
        self.chances = 0  # How often it has used a file's name, or has skipped code that may use one.
        self.names = {}  # The paths that each line has used, for each way to use them.
        self.climbs_out = False  # Whether it uses a name that leaves the folder by way of ..
        self.line = None
        self.working_folder = paths.normalize(text(paths.TOP, "/", home))
        self.accesses = {}
        self.searches = []
        self.doubts = []
        self.loops = ()
        self.precautions = 0  # How often it has tested whether a file exists, or been ready to catch an error.

        # The files that are sure to have been replaced, in each branch that the script is inside.
        # To read one of those back isn't to depend on another script.
        self.just_written = [set()]

        self.certainties = frozenset()  # What's sure by now, whichever way the script has come. See presence.py.
        self.replacements = set()  # The certainties that any write has given.
        self.replacements_of = defaultdict(set)  # The same by path, with None for all that have blanks.
        self.rivals = set()  # Those that are about just one of several files.
        self.used = []  # The subject of each read and write.
        self.write_counts = Counter()
        self.parting_writes = {}  # The paths that it has only written on its way to an exit, by outline.
        self.removed = set()  # The paths of the files and folders that it may have removed or moved.
        self.choices = []  # Those that a call is being followed for each option of, each with its subject.
        self.is_catching = False  # Whether it would catch the error for a file that isn't there.

    def doubt(self, message):
        if (self.line, message) not in self.doubts:
            self.doubts.append((self.line, message))

    def absolute(self, name):
        return for_each(lambda folder, path: paths.normalize(paths.join(folder, path)), self.working_folder, name)

    def inside(self, name):
        """The absolute path that a name has now. Until it's used, the script only knows it by its old one."""
        path = self.absolute(name)
        return for_each(lambda each: paths.under_old_path(as_text(each), self.places)[1], path) if self.places else path

    def old_paths_of(self, name):
        absolutes = options(self.absolute(name)) if self.places else []
        return {paths.under_old_path(as_text(each), self.places)[0] for each in absolutes} - {None}

    def new_working_folder(self, name):
        self.expects |= self.old_paths_of(name)
        return self.absolute(name)

    def locate(self, name, verb=None):
        """The absolute path of something that the script opens or looks for."""
        path = self.inside(name)
        self.expects |= self.old_paths_of(name)
        texts = paths_in(path)
        self.climbs_out |= any(map(paths.climbs_out, texts))
        self.chances += 1
        if verb:
            self.names.setdefault((self.line, verb), set()).update(texts)
        return path

    def subject(self, name, path):
        """What a certainty about a name's file is about, given its path."""
        return next((subject for choice, subject in self.choices if name in choice.options), presence.of_path(path))

    def unreplaced(self, subject, path):
        """The certainties that a read can't count on, of the earlier writes that may be of its file."""
        given = self.replacements if path.blanks else self.replacements_of[path] | self.replacements_of[None]
        return frozenset(given - self.certainties | {each for each in given & self.rivals if each.subject != subject})

    def note_replaced(self, subject, path, known):
        certainties = frozenset([Replaced(subject, frozenset(known.items()))])
        self.certainties |= certainties
        self.replacements |= certainties
        self.replacements_of[None if path.blanks else path] |= certainties
        if subject.has_rivals:
            self.rivals |= certainties
        return certainties

    def exit(self):
        self.parting_writes |= {
            searches.outline(path): path for path in self.just_written[-1] if self.write_counts[path] == 1
        }

    def remove(self, name):
        self.removed.update(untested(as_text(path)) for path in options(self.inside(name)))

    def was_absent(self, subject, path, is_exclusive):
        """Whether a write only happens if its file wasn't there before the run."""
        names = paths.split(path, "/") if path.blanks else []
        along = [presence.of_path(paths.joined_by("/", names[:size])) for size in range(3, len(names) + 1)]
        is_absent = is_exclusive or any(Seen(each, False) in self.certainties for each in [subject, *along])
        return is_absent and not any(presence.may_be_within(path, each) for each in self.removed)

    def understand(self, option, verb):
        """Gives an option's absolute path, its path from the top, and its tests, or None for those if it's unknown."""
        absolute, tests = untested(option), Tests(*sieves.without_assumptions(known_of(option)))
        path, _ = paths.from_top(absolute)
        if "".join(path.fixed).strip("/.") or any(map(sieves.is_choosy, tests.known.values())):
            return absolute, path, tests
        self.doubt(f"{verb} whose name can't be worked out")
        return absolute, path, None

    def is_fresh(self, path):
        return any(path in written for written in self.just_written)

    def read(self, name):
        if is_no_name(name):
            return
        located = self.locate(name, READS)
        self.read_lines.add(self.line)
        for option in paths_in(located):
            absolute, path, tests = self.understand(option, READS)
            if not tests or self.is_fresh(path):
                continue
            subject = self.subject(name, absolute)
            self.used.append(subject)
            sighting = Seen(subject, True)
            read = Read(
                self.line, absolute, tests, self.loops, is_optional=self.line in self.optional_lines,
                needs_file=not (sighting in self.certainties or self.is_catching),
                unreplaced=self.unreplaced(subject, path), sightings=frozenset([sighting]),
            )
            if self.is_catching:
                self.certainties |= {sighting}
            self.add(read, path)

    def write(self, name, replaces=True, appends=False, is_exclusive=False):
        if is_no_name(name):
            return
        own = paths_in(self.locate(name, WRITES))
        for option in own + [other for each in own for other in paths.at_walks_top(each)]:
            absolute, path, tests = self.understand(option, WRITES)
            if tests:
                subject = self.subject(name, absolute)
                self.used.append(subject)
                write = Write(
                    self.line, absolute, tests, self.loops, appends=appends and not self.is_fresh(path),
                    may_create=Seen(subject, True) not in self.certainties,
                    changes_on=None if self.was_absent(subject, absolute, is_exclusive) else self.line,
                    replaces=frozenset() if appends else self.note_replaced(subject, path, tests.known),
                    given=self.certainties if path.blanks else frozenset(),
                )
                self.certainties |= {Seen(subject, True)}
                self.add(write, path)
            if replaces and len(own) == 1:
                self.just_written[-1].add(path)

    def add(self, access, path):
        key = type(access), path, access.is_optional
        [self.accesses[key]] = merged([self.accesses.get(key, access), access])
        self.write_counts[path] += access.is_write

        # No run that gets here has made such a write, so it's put after this access.
        if written := self.parting_writes.pop(searches.outline(path), None):
            self.accesses[Write, written, False] = self.accesses.pop((Write, written, False))

    def set_aside(self, found):
        """Says that what a search found is only removed, narrowed or looked through for one name."""
        if search := searches.search_for(found):
            self.searches = [each for each in self.searches if each.first is not search.first]

    @contextmanager
    def branch(self):
        """Surrounds code that may not run."""
        self.just_written.append(set())
        yield
        self.just_written.pop()

    @contextmanager
    def choosing(self, values):
        """Surrounds a call that's followed for each of the values' options."""
        outer, choices = self.choices, [value for value in values if isinstance(value, Choice)]
        self.choices = outer + [
            (choice, presence.of_choice(choice, self.working_folder))
            for choice in choices if any(isinstance(option, Text) for option in choice.options)
        ]
        yield
        self.choices = outer

    @contextmanager
    def catching(self, errors):
        """Surrounds code that any of these errors may cut short."""
        outer = self.is_catching
        self.is_catching |= any(map(presence.catches_absence, errors))
        with self.branch():
            yield
        self.is_catching = outer

    @contextmanager
    def loop(self, is_exact=False):
        """Surrounds a loop's body. Unless the loop is exact, that stands for any number of turns."""
        outer = self.loops
        self.loops += () if is_exact else (next(serials),)
        with self.branch():
            yield
        self.loops = outer

    @contextmanager
    def going_through(self):
        """Surrounds all the turns through a list. If one takes a precaution, the loop needs none of its files."""
        loop, before = ranges.Loop(), self.precautions
        yield loop
        if self.precautions > before:
            loop.may_do_without = True
