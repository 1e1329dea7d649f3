"""What a found name must be like to get past a script's tests.

A sieve is a set of ways to get through, and each way is a set of answers: a question, and whether it holds.
"""
import itertools
from typing import NamedTuple

from . import budget

# A test that leaves more ways than this isn't followed.
MAX_WAYS = 64

EVERYTHING = frozenset([frozenset()])
NOTHING = frozenset()

IS_FOLDER = "is a folder"
IS_BROKEN = "is a broken link"


class Shape(NamedTuple):
    """Asks whether the name has these parts, each a str or the Kind of a blank."""

    parts: tuple
    ignores_case: bool = False
    has_folders: bool = False  # Whether it's asked of the whole path, and not just of the last name in it.


class OneOf(NamedTuple):
    """Asks whether the name has any of these shapes."""

    shapes: frozenset


class Assumption(NamedTuple):
    """Isn't a test. It says that a cut was taken to be at the last dot, which is wrong for some names."""

    wrong: frozenset  # A sieve that those names get through.
    is_replacement: bool  # If so, another replacement may put those names right.


def asking(question, holds=True):
    return frozenset([frozenset([(question, holds)])])


def simplified(ways):
    """Leaves out what makes no difference, so that the two sides of an if add up to everything again."""
    ways = {way for way in ways if not any((question, not holds) in way for question, holds in way)}
    if len(ways) > MAX_WAYS:
        return EVERYTHING
    while True:
        budget.spend(len(ways) ** 2)
        ways = {way for way in ways if not any(other < way for other in ways)}
        shorter = {shortened(way, ways) for way in ways}
        if shorter == ways:
            return frozenset(ways)
        ways = shorter


def shortened(way, ways):
    """The way without the answers that another way makes up for."""
    for question, holds in sorted(way, key=repr) if len(ways) > 1 else []:
        if any(other - way == {(question, not holds)} for other in ways):
            way -= {(question, holds)}
    return way


def both(a, b):
    return simplified(first | second for first in a for second in b)


def either(sieves):
    return simplified(way for sieve in sieves for way in sieve)


def given(sieve, question, holds):
    """What's left to test of a name whose answer to one question is known."""
    return simplified(way - {(question, holds)} for way in sieve if (question, not holds) not in way)


def only(sieve, is_wanted):
    """The sieve without its other questions, which may let more through."""
    return simplified(frozenset(answer for answer in way if is_wanted(answer[0])) for way in sieve)


def refusing(shapes):
    return frozenset([frozenset((shape, False) for shape in shapes)])


def refused(sieve):
    """The shapes that no name which gets through has."""
    answers = frozenset.intersection(*in_shapes(sieve or EVERYTHING))
    return [shape for shape, holds in answers if isinstance(shape, Shape) and not holds]


def in_shapes(sieve):
    """The same sieve, with a question for each shape of a OneOf."""
    def ways_for(question, holds):
        shapes = question.shapes if isinstance(question, OneOf) else [question]
        return [{(shape, True)} for shape in shapes] if holds else refusing(shapes)

    choices = [list(itertools.starmap(ways_for, way)) for way in sieve]
    return {frozenset().union(*picks) for each in choices for picks in itertools.product(*each)}


def implies(sieve, question):
    return all((question, True) in way for way in sieve)


def is_choosy(sieve):
    """Whether only names of some shape get through."""
    return bool(sieve) and all(any(isinstance(each, (Shape, OneOf)) and holds for each, holds in way) for way in sieve)


# What's known at a point in a script is a dict, with a sieve for each search or turn that has been tested.

def all_known(knowns):
    result = {}
    for known in knowns:
        for search, sieve in known.items():
            result[search] = both(result[search], sieve) if search in result else sieve
    return result


def any_known(knowns):
    first, *others = knowns
    if not others:
        return first
    merged = {search: either(known.get(search, EVERYTHING) for known in knowns) for search in first}
    return {search: sieve for search, sieve in merged.items() if sieve != EVERYTHING}


def without_assumptions(known):
    """Also gives each search that one was made of, with the sieve for the names that it's wrong for."""
    def is_test(question):
        return not isinstance(question, Assumption)

    questions = [(search, question) for search, sieve in known.items() for way in sieve for question, _ in way]
    wrong = {(search, question.wrong) for search, question in questions if not is_test(question)}
    return {search: only(sieve, is_test) for search, sieve in known.items()}, wrong
