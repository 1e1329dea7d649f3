"""The record of what one script does with files."""
from contextlib import contextmanager
from dataclasses import dataclass, replace

from . import paths, searches
from .values import NONE, Kind, OpenFile, derive, for_each, options, text


@dataclass(frozen=True)
class Access:
    is_write: bool
    line: int
    parts: tuple
    is_outside: bool
    searched: tuple  # The blanks that a search filled in, if these are the very files that it found.


class Trace:
    def __init__(self):
        self.line = None
        self.working_folder = text(paths.TOP)
        self.accesses = {}
        self.doubts = []

        # The files that are sure to have been replaced, in each branch that the script is inside.
        # To read one of those back isn't to depend on another script.
        self.just_written = [set()]

    def doubt(self, message):
        if (self.line, message) not in self.doubts:
            self.doubts.append((self.line, message))

    def absolute(self, name):
        return for_each(lambda folder, path: paths.normalize(paths.join(folder, path)), self.working_folder, name)

    def read(self, name):
        self.record(name, is_write=False)

    def write(self, name, replaces=True):
        self.record(name, is_write=True, replaces=replaces)

    def record(self, name, is_write, replaces=False):
        if name == NONE or isinstance(name, OpenFile):
            return
        for absolute in options(self.absolute(name)):
            path, is_outside = paths.from_top(absolute)
            if not "".join(path.fixed).strip("/."):
                self.doubt(f"{'writes' if is_write else 'reads'} a file whose name can't be worked out")
            elif is_write or not any(path in names for names in self.just_written):
                access = Access(is_write, self.line, path.parts, is_outside, searches.found_in(absolute))
                self.accesses.setdefault((is_write, path), access)
            if is_write and replaces:
                self.just_written[-1].add(path)

    @contextmanager
    def branch(self):
        """Surrounds code that may not run."""
        self.just_written.append(set())
        yield
        self.just_written.pop()

    def finish(self):
        """The accesses, each with its blanks for folders as Stet has them."""
        accesses = list(self.accesses.values())
        widen_leading_folders(accesses)
        return [replace(access, parts=absorb_slashes(access.parts)) for access in accesses]


def starts_with_slash(parts):
    return bool(parts) and isinstance(parts[0], str) and parts[0].startswith("/")


def widen_leading_folders(accesses):
    """A blank that's only ever the first folder of a name, as in {out}/log.csv, may be any path."""
    leading, elsewhere = set(), set()
    for access in accesses:
        for at, part in enumerate(access.parts):
            if not isinstance(part, str) and part.kind is Kind.TEXT:
                (leading if at == 0 and starts_with_slash(access.parts[1:]) else elsewhere).add(part)
    for blank in leading - elsewhere:
        blank.kind = Kind.FOLDERS


def absorb_slashes(parts):
    """In Stet a blank for folders includes the slash after it, so that it can stand for no folder at all."""
    rest, done = list(parts), []
    while rest:
        part = rest.pop(0)
        done.append(part)
        if paths.is_folders(part) and starts_with_slash(rest):
            rest[0] = rest[0][1:]
        elif paths.is_folders(part):
            done.append(derive(part, "name", part.label))
    return text(*done).parts
