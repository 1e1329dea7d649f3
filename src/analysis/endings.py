"""The other ways to cut off a found name's ending, such as name[:-4] and name.split(".")[0].

They only work for some names. So each is taken to cut at the last dot, and its result carries the names for which
that would be wrong. If the search really finds one of those, the script is followed again, and distrusts them all.
"""
from . import paths, searches, sieves
from .searches import HAS_ENDING, Cut, cut_from
from .sieves import Assumption, Shape, asking
from .values import (
    Constant, Items, Kind, Tested, Unknown, as_text, derive, integer, known_of, label_of, literal, options,
    tested, text, untested,
)

DOT = text(".")
FINDERS = ("find", "rfind", "index", "rindex")
HAS_NO_ENDING = asking(HAS_ENDING, False)
IS_ONLY_AN_ENDING = asking(Shape((".", Kind.EXTENSION)))

# No system has a longer name.
MAX_NAME = 255


def search_of(whole):
    """The search whose name the text ends with, or None."""
    last = untested(whole.blanks[-1]) if whole.blanks else None
    sides = last and searches.sides_of(last)
    return last.search if sides and untested(whole).parts[-1 - len(sides[1]):] == (last, *sides[1]) else None


def assuming(search, wrong, result, is_replacement=False):
    """The result of a cut that's wrong for the names that get through a sieve."""
    if not wrong:
        return result
    return None if search.distrusts_cuts else tested(result, {search: asking(Assumption(wrong, is_replacement))})


def with_dot(whole, label):
    """The text with its found name's last dot spelled out."""
    if not (found := searches.split_ending(whole, label)):
        return whole
    stem, ending = found
    return text(stem, ".", cut_from(Cut(ending.parts[0], "extension", (".",)), label, Kind.EXTENSION))


def stem_of(whole, label):
    """The text up to its found name's last dot, if the search left the ending open."""
    match with_dot(whole, label).parts:
        case [*stem, ".", Unknown(kind=Kind.EXTENSION)]:
            return text(*stem)
    return None


def sections(whole, label, is_from_right, needs_dot):
    """The text split at its dots, or None."""
    search, spelled = search_of(whole), with_dot(whole, label)
    name = paths.split(searches.spelled(search.paths[0], searches.spellings_with(untested(spelled).blanks)), "/")[-1]
    dot_count = "".join(name.fixed).count(".")
    wrong = [HAS_NO_ENDING if needs_dot else IS_ONLY_AN_ENDING] * (spelled is not whole)
    wrong += [asking(Shape((Kind.WILDCARD, *(".", Kind.WILDCARD) * (dot_count + 1))))] * (not is_from_right)
    result = dot_count and "." in "".join(spelled.fixed) and assuming(search, sieves.either(wrong), spelled)
    if not result:
        return None
    *before, last = paths.split(result, ".")
    return [paths.joined_by(".", before), last] if is_from_right else [*before, last]


def replaced(whole, label, old, new):
    """whole.replace(old, new), where `old` is an ending that isn't in the fixed text, or None."""
    last, word = whole.blanks[-1], literal(old) or ""
    search, stem = last.search, stem_of(searches.uncut(whole), label)
    if stem and not word and untested(old) == untested(paths.split_extension(whole)[1]):
        return assuming(search, HAS_NO_ENDING if new.parts else sieves.NOTHING, text(stem, new))
    if not searches.SIMPLE_ENDING.fullmatch(word) or any(word in part for part in whole.fixed):
        return None
    lacks_word = asking(Shape((Kind.TEXT, word)), False)
    if stem:
        wrong = lacks_word if new.parts else sieves.both(lacks_word, asking(HAS_ENDING))
        return assuming(search, wrong, text(stem, new), is_replacement=not new.parts)
    if whole.parts[-1] is not last or new.parts:
        return None

    # It has lost one ending already, as in name.replace(".csv", "").replace(".las", "").
    def allowing_word(question):
        is_replacement = isinstance(question, Assumption) and question.is_replacement
        return Assumption(sieves.both(question.wrong, lacks_word), True) if is_replacement else question

    known = {
        each: frozenset(frozenset((allowing_word(question), holds) for question, holds in way) for way in sieve)
        for each, sieve in known_of(whole).items()
    }
    has_word = searches.shape((Kind.WILDCARD, word, Kind.WILDCARD, *searches.sides_of(untested(last))[1]))
    has_word = sieves.both(asking(has_word), lacks_word)
    return assuming(search, has_word, tested(untested(whole), known))


def call_method(whole, name, arguments):
    """Returns None if it isn't such a cut."""
    if arguments.named or not whole.blanks or not searches.sides_of(untested(whole.blanks[-1])):
        return None
    label = f"{label_of(whole)}.{name}()"
    unknown = derive(whole, (name, *arguments.positional), label)
    match name, [literal(argument) or argument for argument in arguments.positional]:
        case ("split" | "rsplit", [".", Constant(1)]) | ("split" | "rsplit" | "partition" | "rpartition", ["."]):
            if not search_of(whole):
                return None
            is_once = len(arguments.positional) > 1 or name.endswith("partition")
            if not (pieces := sections(whole, label, is_once and name.startswith("r"), name == "rpartition")):
                return unknown
            if is_once:
                pieces = [pieces[0], *[DOT] * name.endswith("partition"), paths.joined_by(".", pieces[1:])]
            return Items(pieces)
        case _, ["."] if name in FINDERS:
            return unknown
        case ("replace", [_, _]) | ("removesuffix", [_]):
            old, *new = arguments.positional
            return replaced(whole, label, old, text(*map(as_text, new)))
    return None


def without_tested_ending(whole, size):
    """whole[:-size], if the script has tested for endings of that size that don't start at the last dot."""
    start, last = searches.open_end(whole) or (None, None)
    if not isinstance(last, Tested) or not last.sieve:
        return None
    required = [
        [shape for shape in searches.endings_required(way) if len(shape.parts[1]) == size] for way in last.sieve
    ]
    if not all(required) or all(searches.SIMPLE_ENDING.fullmatch(shape.parts[1]) for shape, *_ in required):
        return None
    match required:
        case [[Shape([_, word], ignores_case=False)]]:
            return text(start, cut_from(Cut(last, ("endswith", text(word)), after=(word,)), "*", Kind.WILDCARD))
    labels = [(label_of(whole), Kind.WILDCARD), *[("?", Kind.CHARACTER)] * size]
    parts = tuple(derive(last, ("tested ending", size, at), *label) for at, label in enumerate(labels))
    cuts = [Cut(last, ("tested ending", size, at), parts[:at], parts[at + 1:]) for at in range(len(parts))]
    head, *_ = [cut_from(cut, *label) for cut, label in zip(cuts, labels)]
    return text(start, head)


def up_to(whole, stop):
    """whole[:stop], or None if it isn't such a cut."""
    if not (search := search_of(whole)):
        return None
    label, size = label_of(whole), -(integer(stop) or 0)
    if 0 < size <= MAX_NAME:
        stem, has_size = stem_of(whole, label), Shape((Kind.TEXT, ".", *[Kind.LETTER] * (size - 1)))
        return without_tested_ending(whole, size) or (stem and assuming(search, asking(has_size, False), stem))
    for option in options(stop):
        match option:
            case Unknown(made_from=[source, [name, *_]]) if name in FINDERS and source == untested(whole):
                pieces = sections(whole, label, name.startswith("r"), needs_dot=True)
                return pieces and pieces[0]
    return None
