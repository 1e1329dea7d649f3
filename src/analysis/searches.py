"""Keeps track of the names that a search or a listing of a folder found, and of the parts that are cut from them."""
import re
from dataclasses import dataclass, field, replace

from . import sieves
from .values import Items, Kind, Text, Unknown, as_text, derive, known_of, options, tested, text, untested

FILES, FOLDERS = "files", "folders"
SIMPLE_ENDING = re.compile(r"\.[^./]+")
IS_HIDDEN = sieves.Shape((".", Kind.WILDCARD))
HAS_ENDING = sieves.Shape((Kind.TEXT, ".", Kind.WILDCARD))


@dataclass(eq=False)
class Search:
    """One of the names that a search finds. Each blank that it fills in points here."""

    paths: list  # What was searched for, as absolute paths. There are several if the working folder isn't known.
    kinds: tuple  # Whether it finds files, folders or both. A walk's own folders are neither.
    known: dict  # The tests that came before it, as of the name of the folder that it's in.
    distrusts_cuts: bool  # See endings.py.
    call: object  # It's the same for all the searches of one walk, and for a search that narrows another.
    first: object = field(default_factory=object)  # It's the same for each turn through what one search found.


@dataclass(frozen=True)
class Cut:
    """How a blank was cut from a found one, which has the parts `before` and `after` around it."""

    whole: Unknown
    operation: object
    before: tuple = ()
    after: tuple = ()


def note(searched, born, kinds, distrusts_cuts, call):
    """Records a search for an absolute path. Its own blanks are the wildcards that were made after `born`."""
    paths = [as_text(path) for path in options(searched)]
    known = sieves.any_known([known_of(path) for path in paths])
    search = Search([untested(path) for path in paths], kinds, known, distrusts_cuts, call)
    for path in search.paths:
        for blank in path.blanks:
            if blank.serial > born and blank.kind is not Kind.TEXT:
                blank.search = search
    return search


def search_for(value):
    """The search that found a name, or the names in a list. Is None if there isn't one."""
    name = value.items[0] if isinstance(value, Items) and value.items else value
    return name.blanks[-1].search if isinstance(name, Text) and name.blanks else None


def prune(folders, kept):
    """Notes that a walk only goes into the folders that have passed a test, as it does after folders[:] = kept."""
    walk, search = search_for(folders), search_for(kept)
    if not walk or not search or search.first is not walk.first or not isinstance(kept, Items) or len(kept.items) > 1:
        return
    match walk.paths[0].parts:
        case [*_, Unknown(search=Search(kinds=[])) as below, "/", _] if walk.kinds == [FOLDERS]:
            below.skipped += tuple(sieves.refused(known_of(kept.items[0]).get(search)))


def cut_from(cut, label, kind):
    blank = derive(cut.whole, cut.operation, label, kind)
    if cut.whole.search:
        blank.search, blank.cut = cut.whole.search, replace(cut, whole=untested(cut.whole))
        blank.sources, blank.skipped = cut.whole.sources, () if cut.before else cut.whole.skipped
    return tested(blank, known_of(text(cut.whole)))


def ends_name(blank):
    if blank.cut:
        return not blank.cut.after and ends_name(blank.cut.whole)
    return blank.search is not None and blank.search.paths[0].parts[-1] is untested(blank)


def uncut(whole):
    """The text with a found blank in one piece again, if it ends with a word that the blank was tested for."""
    match whole.parts:
        case [*start, Unknown(cut=Cut(blank, after=[word])) as rest, str() as end] if word == end:
            return tested(text(*start, blank), known_of(text(rest)))
    return whole


def open_end(value):
    """If a value ends with a found blank that has the name's ending in it, gives the text before that and the blank."""
    whole = as_text(value)
    match whole.parts if "." in outline(whole).rpartition("*")[2] else uncut(whole).parts:
        case [*start, Unknown(kind=Kind.WILDCARD) as last] if ends_name(last):
            name_so_far = "".join(text(*start).fixed).rpartition("/")[2]
            return None if "." in name_so_far else (text(*start), last)
    return None


def split_ending(value, label):
    """A value without its found name's ending, and that ending. Is None if the value doesn't end with one."""
    if not (opened := open_end(value)):
        return None
    start, whole = opened
    stem = derive(whole, "stem", label, Kind.WILDCARD if start.parts else Kind.TEXT)
    ending = cut_from(Cut(whole, "ending", before=(stem,)), ".*", Kind.ENDING)
    untested(ending).is_named = True
    return text(start, cut_from(Cut(whole, "stem", after=(untested(ending),)), label, stem.kind)), text(ending)


def spelled(path, spellings):
    """The path with parts in place of each blank that has a spelling."""
    return text(*(spelled(text(*spellings[part]), spellings) if part in spellings else part for part in path.parts))


def spellings_with(blanks):
    """How to spell the found blanks that these were cut from, so that these appear."""
    spellings = {}
    for blank in blanks:
        while blank.cut:
            spellings.setdefault(blank.cut.whole, (*blank.cut.before, blank, *blank.cut.after))
            blank = blank.cut.whole
    return spellings


def searches_behind(path):
    """The search for each of the path's blanks, and those that it's inside, each with the paths that it looked for."""
    found, blanks = {}, list(path.blanks)
    for blank in blanks:
        if blank.search and blank.search not in found:
            spellings = spellings_with(blanks)
            found[blank.search] = [spelled(each, spellings) for each in blank.search.paths]
            blanks += [outer for each in found[blank.search] for outer in each.blanks]
    return found


def outline(path):
    return "".join(part if isinstance(part, str) else "*" for part in path.parts)


def opened_by(path, sought):
    """The blanks of a path that a search for that very path filled in, given what each search looked for."""
    return [blank for blank in path.blanks if blank.search and outline(path) in map(outline, sought[blank.search])]


def sides_of(blank):
    """What's before a found blank in the name that was found, and after it. Is None if it isn't in that name."""
    parts = spelled(blank.search.paths[0], spellings_with([blank])).parts if blank.search else ()
    if blank not in parts:
        return None
    before, after = list(parts[:parts.index(blank)]), parts[parts.index(blank) + 1:]
    at = max((at for at, part in enumerate(before) if isinstance(part, str) and "/" in part), default=0)
    before[:at + 1] = [before[at].rpartition("/")[2]]
    return None if "/" in outline(Text(after)) else (text(*before).parts, after)


def shape(parts, ignores_case=False):
    """Asks whether a found name has these parts, whatever its blanks stand for."""
    kinds = [part.kind if isinstance(part, Unknown) else part for part in parts]
    return sieves.Shape(tuple(kinds), ignores_case)


def is_about_ending(question):
    match question:
        case sieves.Shape([Kind.WILDCARD, str()]):
            return True
    return False


def endings_required(way):
    return [question for question, holds in way if holds and is_about_ending(question)]


def shape_of(cut):
    """What a name must be like for a word to be cut from it, or None."""
    if not (sides := sides_of(cut.whole)) or not text(*cut.before, *cut.after).fixed:
        return None
    return shape((*sides[0], *cut.before, Kind.WILDCARD) if cut.before else (Kind.WILDCARD, *cut.after, *sides[1]))
