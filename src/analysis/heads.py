"""Works out what a test of a found name's start, or of its whole text, asks of that name."""
from dataclasses import dataclass, replace

from . import searches
from .values import NONE, Constant, Kind, Text, Unknown, symbols, text, untested

CASES = {"lower": str.lower, "casefold": str.lower, "upper": str.upper}


@dataclass(frozen=True)
class Head:
    """A value that's some fixed text, and then the part of a found name that's between `before` and `after`."""

    search: object
    lead: str
    before: tuple
    after: tuple
    size: int = None  # How many characters of all that it keeps, unless it keeps them all.
    change_case: object = None

    def rest_of(self, word):
        """What the found part has to spell for the value to spell the word, or None if it can't."""
        change = self.change_case or str
        can_be = word.startswith(change(self.lead)) and change(word) == word and len(word) <= (self.size or len(word))
        return word[len(self.lead):] if can_be else None

    def shape(self, rest, is_start):
        after = (Kind.WILDCARD,) if is_start else self.after
        return searches.shape((*self.before, rest, *after), self.change_case is not None)

    def is_told_by_shape(self, rest, is_start):
        """Whether each name with that shape passes the test."""
        if text(*self.before).blanks:
            return False
        if is_start:
            return not may_run_on(rest, self.after)
        return all(blank.kind in (Kind.ENDING, Kind.EXTENSION) for blank in text(*self.after).blanks)


def may_run_on(word, after):
    """Whether a name may start with the word though its first part doesn't, if `after` follows that part."""
    match symbols(after):
        case []:
            return False
        case [str() as char, *_]:
            return char.lower() in word[1:].lower()
        case [Unknown(kind=Kind.ENDING), *_]:
            return "." in word[1:]
    return len(word) > 1


def head_of(value, steps=6):
    """Is None if the value isn't one, or takes more steps to make than any usual test does."""
    whole = untested(text(value)) if isinstance(value, (Text, Unknown)) else text()
    if not whole.blanks:
        return None
    first = whole.blanks[0]
    if sides := searches.sides_of(first):
        at = whole.parts.index(first)
        own, rest = symbols(whole.parts[at + 1:]), symbols(sides[1])
        if rest[:len(own)] == own:
            return Head(first.search, "".join(whole.parts[:at]), sides[0], text(*rest[len(own):]).parts)
    elif steps and whole.parts == (first,) and first.made_from and (head := head_of(first.made_from[0], steps - 1)):
        return head_after(head, first.made_from[1])
    return None


def head_after(head, operation):
    match operation:
        case [str() as method] if method in CASES:
            return replace(head, change_case=CASES[method])
        case ["item", Constant(0)]:
            return replace(head, size=1)
        case ["slice", Constant(None | 0), Constant(int() as stop), step] if stop > 0 and step == NONE:
            return replace(head, size=min(stop, head.size or stop))
    return None
