"""Follows a script's tests of a found name's ending, its start and its whole text, and of whether it's a folder's.

It also follows those of a range's number, and of whether a file is there.
"""
import ast
from dataclasses import dataclass, replace
from functools import partial

from . import containers, presence, ranges, searches, sieves
from .heads import CASES, head_of
from .searches import HAS_ENDING
from .sieves import IS_BROKEN, IS_FOLDER
from .values import (
    NONE, Constant, Items, Kind, Mapping, Text, Unknown, as_text, for_each, integer, known_of, literal, options, text,
    untested,
)

DOT = text(".")

# How much of a name a Tail is, unless it's a number of characters.
ALL, ENDING, EXTENSION, SECTIONS = "all", "from the last dot", "after the last dot", "split at its dots"


class Condition(Unknown):
    """The result of a test, with what's known of the found names if it holds and if it doesn't."""

    def __init__(self, if_true, if_false):
        super().__init__("value")
        self.known = {True: if_true, False: if_false}


@dataclass(frozen=True)
class Tail:
    """A value that's the end of a found name, or is followed in it by `rest`."""

    search: object
    rest: tuple = ()
    extent: object = ALL
    change_case: object = None


def known_if(value, holds):
    return sieves.any_known([each.known[holds] if isinstance(each, Condition) else {} for each in options(value)])


def is_followed(value):
    return bool(known_if(value, True) or known_if(value, False))


def negated(value):
    return Condition(known_if(value, False), known_if(value, True))


def any_holds(values):
    return Condition(
        sieves.any_known([known_if(value, True) for value in values]),
        sieves.all_known(known_if(value, False) for value in values),
    )


def all_hold(values):
    return negated(any_holds([negated(value) for value in values]))


def asks(search, question):
    return Condition({search: sieves.asking(question)}, {search: sieves.asking(question, False)})


def never(search):
    return Condition({search: sieves.NOTHING}, {})


def tail_of(value, steps=6):
    """Is None if the value isn't one, or takes more steps to make than any usual test does."""
    whole = untested(as_text(value)) if isinstance(value, (Text, Unknown)) else text()
    if not whole.blanks:
        return None
    last = whole.blanks[-1]
    after = whole.parts[whole.parts.index(last) + 1:]
    if sides := searches.sides_of(last):
        if after != sides[1]:
            return None if after else Tail(last.search, rest=sides[1])
        match whole.parts:
            case [Unknown(kind=Kind.ENDING)] | [".", Unknown(kind=Kind.EXTENSION)]:
                return Tail(last.search, extent=ENDING)
            case [Unknown(kind=Kind.EXTENSION)]:
                return Tail(last.search, extent=EXTENSION)
        return Tail(last.search)
    if steps and last.made_from and not after and (tail := tail_of(last.made_from[0], steps - 1)):
        return tail_after(tail, last.made_from[1])
    return None


def tail_after(tail, operation):
    match operation:
        case [str() as method] if method in CASES:
            return replace(tail, change_case=CASES[method])
        case ["slice", Constant(int() as start), Constant(None), Constant(None)] if start < 0 and tail.extent == ALL:
            return replace(tail, extent=-start)
        case "extension" if tail.extent == ALL and not tail.rest:
            return replace(tail, extent=ENDING)
        case ["split" | "rsplit" | "rpartition", dot, *_] if dot == DOT and tail.extent == ALL and not tail.rest:
            return replace(tail, extent=SECTIONS)
        case ["item", Constant(-1 | 1 | 2)] if tail.extent == SECTIONS:
            return replace(tail, extent=EXTENSION)
    drops_dot = [("slice", Constant(1), NONE, NONE), ("lstrip", DOT), ("strip", DOT), ("replace", DOT, text())]
    return replace(tail, extent=EXTENSION) if tail.extent == ENDING and operation in drops_dot else None


def has_ending(tail, word):
    if tail.change_case and tail.change_case(word) != word:
        return never(tail.search)
    return asks(tail.search, searches.shape((Kind.WILDCARD, word, *tail.rest), tail.change_case is not None))


def is_text(tail, word):
    if tail.extent == ENDING and not word:
        return negated(asks(tail.search, HAS_ENDING))
    if tail.extent in (ENDING, EXTENSION) and word:
        ending = word if tail.extent == ENDING else "." + word
        return has_ending(tail, ending) if searches.SIMPLE_ENDING.fullmatch(ending) else never(tail.search)
    return has_ending(tail, word) if tail.extent == len(word) else Unknown("value")


def ends_with(tail, word):
    return has_ending(tail, word) if tail.extent in (ALL, ENDING) and word else Unknown("value")


def for_any_word(test, value, words):
    """Whether the value passes the test with one of the words. It isn't followed unless they're all known."""
    def with_option(option):
        tail = tail_of(option)
        are_known = words and all(literal(word) is not None and "/" not in literal(word) for word in words)
        return any_holds([test(tail, literal(word)) for word in words]) if tail and are_known else Unknown("value")

    return for_each(with_option, value)


def spells_any_word(value, words, is_start=False):
    """Whether the value is one of the words, or starts with one. It isn't followed unless they're all known."""
    head, words = head_of(value), [literal(word) for word in words]
    if not head or not words or None in words:
        return Unknown("value")
    is_start |= head.size is not None
    if is_start and any(len(word) <= len(head.lead) or len(word) < (head.size or 0) for word in words):
        return Unknown("value")
    rests = [rest for rest in map(head.rest_of, words) if rest is not None]
    if ("/" in head.lead and len(rests) < len(words)) or any("/" in rest for rest in rests):
        return Unknown("value")

    # Each start is a question of its own, since the name is spelled with it. A list of names may be long.
    shapes = [head.shape(rest, is_start) for rest in rests]
    questions = shapes if is_start or len(shapes) < 2 else [sieves.OneOf(frozenset(shapes))]
    result = any_holds([asks(head.search, question) for question in questions] or [never(head.search)])
    if not all(head.is_told_by_shape(rest, is_start) for rest in rests):
        result.known[False] = {}
    if not is_start and sieves.without_assumptions(known_of(text(value)))[1]:
        result.known[True] = {}
    return result


def is_any_word(value, words):
    result = for_any_word(is_text, value, words)
    return result if is_followed(result) else for_each(lambda option: spells_any_word(option, words), value)


def exact_items(value):
    items, is_exact = containers.elements(value) if isinstance(value, (Items, Mapping)) else ([], False)
    return items if is_exact else []


def turn_of(value):
    """The turn through a range whose very number the value is, or None."""
    numberings = [getattr(option, "numbering", None) for option in options(value)]
    is_plain = all(each and each.is_plain and each.turn is numberings[0].turn for each in numberings)
    return numberings[0].turn if is_plain else None


def compared(comparison, left, right):
    match comparison:
        case ast.Eq() if integer(left) is not None and turn_of(right):
            return compared(comparison, right, left)
        case ast.Eq() if integer(right) is not None and (turn := turn_of(left)):
            return asks(turn, ranges.IsAmong(frozenset([right.value])))
        case ast.In() if (turn := turn_of(left)) and (numbers := ranges.numbers_in(right)):
            return asks(turn, ranges.IsAmong(numbers, right))
        case ast.Eq() if literal(left) is not None:
            return is_any_word(right, [left])
        case ast.Eq():
            return is_any_word(left, [right])
        case ast.In() if literal(right) and (head := head_of(left)) and head.size == 1:
            return is_any_word(left, list(map(text, literal(right))))
        case ast.In():
            return is_any_word(left, exact_items(right))
        case ast.NotEq() | ast.NotIn():
            return negated(compared(ast.Eq() if isinstance(comparison, ast.NotEq) else ast.In(), left, right))
    return Unknown("value")


def matched(subject, pattern):
    """Whether a case of a match statement fits."""
    match pattern:
        case ast.MatchValue(ast.Constant(str() as word)):
            return is_any_word(subject, [text(word)])
        case ast.MatchOr(patterns):
            return any_holds([matched(subject, each) for each in patterns])
    return Unknown("value")


def asks_of_found(question, absolute):
    """It's only followed for the very path that a search found."""
    path = untested(as_text(absolute))
    opened = searches.opened_by(path, searches.searches_behind(path))
    return asks(opened[-1].search, question) if opened else Unknown("value")


def is_folder(absolute):
    """os.path.isdir(absolute)"""
    return asks_of_found(IS_FOLDER, absolute)


def exists(trace, name, unless=(IS_BROKEN,)):
    """os.path.exists(name). A found name fails the test just if one of the questions in `unless` holds."""
    path = trace.locator.inside(name)
    is_one_file = not presence.of_choice(path, None).has_rivals
    subjects = [trace.presence.subject(name, as_text(each)) for each in options(path) if is_one_file]
    there = Condition(*(dict.fromkeys(subjects, sieves.asking(presence.IS_THERE, holds)) for holds in (True, False)))
    if not unless:
        return there
    fails = any_holds([for_each(partial(asks_of_found, question), path) for question in unless])
    return Condition(*(known_if(there, holds) | known_if(fails, not holds) for holds in (True, False)))


def is_file(trace, name):
    """os.path.isfile(name)"""
    return exists(trace, name, unless=(IS_BROKEN, IS_FOLDER))


def call_method(trace, receiver, name, arguments):
    """Returns None if it isn't a test of a found name, or for a file."""
    result = None
    match name, arguments.positional:
        case "endswith", [affix]:
            result = for_any_word(ends_with, receiver, exact_items(affix) or [affix])
        case "startswith", [affix]:
            result = spells_any_word(receiver, exact_items(affix) or [affix], is_start=True)
        case "is_dir", []:
            result = for_each(is_folder, trace.locator.inside(receiver))
        case "is_file", []:
            result = is_file(trace, receiver)
        case "exists", []:
            result = exists(trace, receiver)
    return result if is_followed(result) else None
