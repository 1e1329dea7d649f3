"""Tells which reads open the very files that a search or a listing of a folder found.

A blank that a search fills in keeps its places: the text before it and after it, in the absolute path that was
searched for. A read opens what was found if the blank is in one of those places there too.
"""
import re

from .values import ANY_EXTENSION, Unknown, as_text, options

EXTENSION = re.compile(r"\.[^./*]+$")


def spelled(parts):
    return "".join(part if isinstance(part, str) else "*" for part in parts)


def blanks_and_places(path):
    for at, part in enumerate(path.parts):
        if isinstance(part, Unknown):
            yield part, (spelled(path.parts[:at]), spelled(path.parts[at + 1:]))


def note(searched, born):
    """Records a search for an absolute path. Its own blanks are those that were made after `born`."""
    for path in options(searched):
        for blank, place in blanks_and_places(as_text(path)):
            if blank.serial > born:
                blank.places = blank.places | {place}


def found_in(path):
    """The blanks of an absolute path that a search for that very path filled in."""
    return tuple(
        blank
        for blank, (before, after) in blanks_and_places(path)
        if blank.places & {(before, after), (before, EXTENSION.sub(ANY_EXTENSION, after))}
    )


def folders_of(name):
    """The folders that were listed to get a name."""
    parts = as_text(name).parts
    places = parts[0].places if parts and isinstance(parts[0], Unknown) else ()
    return sorted(before for before, _ in places)
