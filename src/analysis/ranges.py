"""Keeps track of the numbers of a fixed range, and of the text that each of them gives a blank.

The blank stays a blank. Its texts only say which boreholes count.
"""
import functools
import re
from dataclasses import dataclass, field
from typing import NamedTuple

from .sieves import EVERYTHING
from .values import Constant, Items, Kind, Mapping, Text, Unknown, integer, known_of, serials, tested

MAX_NUMBERS = 10_000

FUNCTIONS = {"range", "xrange", "numpy.arange"}

# The calls by which a script allows for a file that isn't there, by the last part of their name.
PRECAUTIONS = {"exists", "lexists", "isfile", "isdir", "is_file", "is_dir", "access", "suppress"}

NUMBER, NAME = re.compile(r"[-.0-9]+"), re.compile(r"[^/\\\0]+")


@dataclass(eq=False)
class Loop:
    """One time through a list."""

    reach: int = MAX_NUMBERS  # How many items it's sure to be given.
    may_do_without: bool = False  # Whether it allows for a lost file, or may stop early.


@dataclass(eq=False)
class Turn:
    """One of a range's numbers, as it's given by each of these loops to the next."""

    numbers: range
    loops: tuple = ()
    born: int = field(default_factory=serials.__next__)

    @property
    def is_whole(self):
        return all(loop.reach >= len(self.numbers) for loop in self.loops)

    @property
    def counts(self):
        return self.is_whole and not any(loop.may_do_without for loop in self.loops)


@dataclass(frozen=True)
class Numbering:
    turn: Turn
    values: object  # A function that gives a blank's value for each of the numbers, or None if it can't.
    is_plain: bool = False  # Whether that's the number itself.


class IsAmong(NamedTuple):
    """Asks whether a turn's number is one of these. See sieves.py."""

    numbers: object
    holder: object = None  # The list that they're in, if any. If the script ever changes that, nothing is known.

    @property
    def is_fixed(self):
        return self.holder is None or numbers_in(self.holder) == self.numbers


@dataclass(frozen=True)
class Range:
    """The blanks that one turn fills in, and a row of their texts for each number."""

    blanks: list
    reached: list
    skipped: list  # The rows that a test keeps from an access.


def fixed(arguments):
    """The numbers that range() would give, or None if they aren't known or are too many."""
    bounds = [integer(each) for each in arguments.positional]
    if arguments.named or None in bounds or not 1 <= len(bounds) <= 3 or bounds[2:] == [0]:
        return None
    return None if range(*bounds)[MAX_NUMBERS:] else range(*bounds)


def number_in(numbers):
    blank = Unknown("number", Kind.NUMBER)
    blank.numbering = Numbering(Turn(numbers), lambda: numbers, is_plain=True)
    return blank


def numbers_in(container):
    """What's in a list, or a dict's keys, if that's nothing but fixed numbers. Otherwise it's None."""
    match container:
        case Items(is_exact=False):
            return container.numbers
        case Items(items=items):
            numbers = frozenset(map(integer, items))
        case Mapping() if len(container.given) == len(container.entries):
            numbers = frozenset(map(integer, container.given))
        case _:
            return None
    return numbers if numbers and None not in numbers else None


def column(operand, size):
    """An operand's value for each of the numbers."""
    match operand:
        case Constant(value) | (str() as value):
            return [value] * size
        case Text(parts):
            return ["".join(map(str, row)) for row in zip([""] * size, *(column(part, size) for part in parts))]
    return operand.numbering.values()


def computed(blank, function, *operands):
    """Notes that a blank is the function's result, if its operands are known for each number of one range."""
    parts = [part for each in operands for part in (each.parts if isinstance(each, Text) else [each])]
    unknown = [getattr(part, "numbering", None) for part in parts if not isinstance(part, (str, Constant))]
    if not unknown or not all(each and each.turn is unknown[0].turn for each in unknown):
        return blank

    # Most arithmetic never gets into a name, so it's only done when it's asked for.
    @functools.cache
    def values():
        try:
            return list(map(function, *(column(each, len(unknown[0].turn.numbers)) for each in operands)))
        except (ArithmeticError, LookupError, RecursionError, TypeError, ValueError):
            return None

    blank.numbering = Numbering(unknown[0].turn, values)
    return tested(blank, known_of(Text(tuple(parts))))


def carried(numbering, born, copies):
    """The numbering for a blank's copy. See containers.afresh."""
    if not numbering or numbering.turn.born < born:
        return numbering
    if numbering.turn not in copies:
        loops = (*numbering.turn.loops, copies.get(Loop, Loop(reach=0)))
        copies[numbering.turn] = Turn(numbering.turn.numbers, loops)
    return Numbering(copies[numbering.turn], numbering.values, numbering.is_plain)


def texts_of(blank):
    """Is None if they can't be worked out, or the blank couldn't stand for them."""
    values = blank.numbering.values()
    texts, allowed = list(map(str, values or ())), NUMBER if blank.kind is Kind.NUMBER else NAME
    return texts if values is not None and all(map(allowed.fullmatch, texts)) else None


def passing(numbers, sieve):
    """Whether each of the numbers gets through."""
    if sieve == EVERYTHING:
        return [True] * len(numbers)
    ways = [[(question.numbers, holds) for question, holds in way if question.is_fixed] for way in sieve]

    def kept(candidates):
        through = set()
        for way in ways:
            left = candidates
            for some, holds in way:
                left = [number for number in left if (number in some) == holds]
            through.update(left)
        return through

    # Tests that no number at all could pass were made in different turns, as of a name that was kept from the first.
    named = [next((some for some, holds in way if holds), None) for way in ways]
    is_understood = None in named or any(map(kept, named))
    through = kept(numbers) if is_understood else numbers
    return [number in through for number in numbers]


def filling(blanks, matters, known):
    """A Range for each turn that matters and fills in any of the blanks. `known` has the tests of its numbers."""
    columns = {}
    for blank in dict.fromkeys(blanks):
        if blank.numbering and matters(blank.numbering.turn) and (texts := texts_of(blank)) is not None:
            columns.setdefault(blank.numbering.turn, {})[blank] = texts
    for turn, own in columns.items():
        rows = list(zip(zip(*own.values()), passing(turn.numbers, known.get(turn, EVERYTHING))))
        yield Range(list(own), *([row for row, passes in rows if passes == wanted] for wanted in (True, False)))


def counting(blanks):
    """The ranges that say which texts of these blanks count."""
    return list(filling(blanks, lambda turn: turn.counts, {}))


def behind(access):
    """The ranges in an access's name that it's under a test of, or that a write is made for each number of."""
    def matters(turn):
        return access.loops and turn.is_whole if access.is_write else turn in access.tests.known

    return list(filling(access.path.blanks, matters, access.tests.known))
