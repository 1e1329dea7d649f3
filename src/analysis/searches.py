"""Keeps track of the names that a search or a listing of a folder found, and of the parts that are cut from them."""
import re
from dataclasses import dataclass

from .values import Kind, Text, Unknown, as_text, derive, options, text

FILES, FOLDERS = "files", "folders"
SIMPLE_ENDING = re.compile(r"\.[^./]+")


@dataclass(eq=False)
class Search:
    """One of the names that a search finds. Each blank that it fills in points here."""

    paths: list  # What was searched for, as absolute paths. There are several if the working folder isn't known.
    kinds: tuple  # Whether it finds files, folders or both.


@dataclass(frozen=True)
class Cut:
    """How a blank was cut from a found one, which has the parts `before` and `after` around it."""

    whole: Unknown
    operation: object
    before: tuple = ()
    after: tuple = ()


def note(searched, born, kinds):
    """Records a search for an absolute path. Its own blanks are the wildcards that were made after `born`."""
    search = Search([as_text(path) for path in options(searched)], kinds)
    for path in search.paths:
        for blank in path.blanks:
            if blank.serial > born and blank.kind is not Kind.TEXT:
                blank.search = search


def cut_from(cut, label, kind):
    blank = derive(cut.whole, cut.operation, label, kind)
    if cut.whole.search:
        blank.search, blank.cut = cut.whole.search, cut
    return blank


def ends_name(blank):
    if blank.cut:
        return not blank.cut.after and ends_name(blank.cut.whole)
    return blank.search is not None and blank.search.paths[0].parts[-1] is blank


def open_end(value):
    """If a value ends with a found blank that has the name's ending in it, gives the text before that and the blank."""
    parts = as_text(value).parts if isinstance(value, (Text, Unknown)) else ()
    match parts:
        case [*start, Unknown(cut=Cut(whole, after=[word])), str() as end] if word == end and "." not in end:
            return open_end(text(*start, whole))
        case [*start, Unknown(kind=Kind.WILDCARD) as last] if ends_name(last):
            name_so_far = "".join(text(*start).fixed).rpartition("/")[2]
            return None if "." in name_so_far else (text(*start), last)
    return None


def split_ending(value, label):
    """A value without its found name's ending, and that ending. Is None if the value doesn't end with one."""
    if not (opened := open_end(value)):
        return None
    start, whole = opened
    stem = derive(whole, "stem", label, Kind.WILDCARD if start.parts else Kind.TEXT)
    ending = cut_from(Cut(whole, "ending", before=(stem,)), ".*", Kind.ENDING)
    ending.is_named = True
    return text(start, cut_from(Cut(whole, "stem", after=(ending,)), label, stem.kind)), text(ending)


def spelled(path, spellings):
    """The path with parts in place of each blank that has a spelling."""
    return text(*(spelled(text(*spellings[part]), spellings) if part in spellings else part for part in path.parts))


def spellings_with(blanks):
    """How to spell the found blanks that these were cut from, so that these appear."""
    spellings = {}
    for blank in blanks:
        while blank.cut:
            spellings.setdefault(blank.cut.whole, (*blank.cut.before, blank, *blank.cut.after))
            blank = blank.cut.whole
    return spellings
