"""A read or a write, as it's seen while its script is followed. boreholes.py works out the rest afterward."""
from dataclasses import dataclass, replace
from typing import NamedTuple

from . import sieves
from .values import Text


class Tests(NamedTuple):
    """What a script has asked of the found names in a path."""

    known: dict  # A sieve for each search or turn that has been tested.
    wrong: set  # Searches, each with a sieve for the names that would have been cut wrongly. See endings.py.
    unbroken: frozenset = frozenset()  # The searches whose tests for a broken link have been taken out of `known`.

    def either(self, other):
        known = sieves.any_known([self.known, other.known])
        return Tests(known, self.wrong | other.wrong, self.unbroken & other.unbroken)


@dataclass(frozen=True)
class Access:
    line: int
    path: Text  # It's absolute.
    tests: Tests
    loops: tuple  # A number for each loop that it's in, apart from those over a list that's written out.


# The frozensets below hold certainties. See presence.py.

@dataclass(frozen=True)
class Read(Access):
    is_write = False

    is_optional: bool  # Whether it's stated to do without its files.
    needs_file: bool  # Whether it stops the script if its file is gone.
    unreplaced: frozenset  # What the earlier writes that may be of its file would make sure, and isn't sure here.
    sightings: frozenset  # Any of these would say that its file is there.

    def along_with(self, later):
        """One read that stands for both."""
        return replace(
            self, tests=self.tests.either(later.tests), needs_file=self.needs_file or later.needs_file,
            unreplaced=self.unreplaced | later.unreplaced, sightings=self.sightings | later.sightings,
        )


@dataclass(frozen=True)
class Write(Access):
    is_write, is_optional = True, False

    appends: bool  # Whether it keeps what's in the file, and makes one if there's none.
    may_create: bool  # Whether the script may come to it while the file isn't there.
    changes_on: int  # The first line on which it may write to a file that was there before the run, or None.
    replaces: frozenset  # What it makes sure.
    given: frozenset  # What's sure whenever the script comes to it. This is only kept if its path has blanks.

    def along_with(self, later):
        """One write that stands for both."""
        return replace(
            self, tests=self.tests.either(later.tests), appends=self.appends or later.appends,
            may_create=self.may_create or later.may_create, changes_on=self.changes_on or later.changes_on,
            replaces=self.replaces | later.replaces, given=self.given & later.given,
        )


def adds_nothing(read, earlier):
    """Whether each name that gets to a read has got to an earlier one, if there is one."""
    if not earlier or not read.tests.wrong <= earlier.tests.wrong:
        return False
    return sieves.any_known([earlier.tests.known, read.tests.known]) == sieves.any_known([earlier.tests.known] * 2)


def merged(accesses):
    """A name that's used in two branches is one access, for the names that get to either.

    An optional read mustn't stand for one that isn't, nor add to what that one needs.
    """
    kept = {}
    for access in accesses:
        if not (access.is_optional and adds_nothing(access, kept.get((Read, access.path, False)))):
            key = type(access), access.path, access.is_optional
            kept[key] = kept.get(key, access).along_with(access)
    return list(kept.values())
