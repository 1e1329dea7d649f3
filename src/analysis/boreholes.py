"""Works out, once a script has been followed, which searches say what the blanks of each access stand for."""
from dataclasses import dataclass, replace

from . import paths, sieves
from .searches import FILES, FOLDERS, opened_by, outline, searches_behind
from .sieves import EVERYTHING, IS_FOLDER, Shape
from .values import Kind, Text

FOLDERS_OR_ELSE_FILES = "folders_or_else_files"


@dataclass(frozen=True)
class Finder:
    """A search, spelled with the blanks of an access that uses its names."""

    search: object
    path: Text
    finds: str
    sieve: frozenset

    @property
    def searched(self):
        return [blank for blank in self.path.blanks if blank.search is self.search]


def add_access(accesses, access):
    """A name that's used in two branches is one access, for the names that get to either."""
    first = accesses.setdefault((access.is_write, access.path), access)
    accesses[access.is_write, access.path] = replace(first, known=sieves.any_known([first.known, access.known]))


def sieve_of(access, search):
    """The tests that a search's name has passed. If they seem to skip every name, they weren't understood."""
    knowns = [access.known, *(inner.known for inner in searches_behind(access.path))]
    return sieves.all_known(knowns).get(search) or EVERYTHING


def own_sieve(access):
    """The tests that an access's own name has passed. If it only ends with a found name, those are of its ending."""
    for blank in opened_by(access.path):
        return sieves.given(sieve_of(access, blank.search), IS_FOLDER, False) or EVERYTHING
    for search, [path, *_] in searches_behind(access.path).items():
        name = paths.split(path, "/")[-1].parts
        if access.path.parts[-len(name):] == name:
            return sieves.only(sieve_of(access, search), is_about_ending)
    return EVERYTHING


def is_about_ending(question):
    match question:
        case Shape([Kind.WILDCARD, str()]):
            return True
    return False


def uses_of(access):
    """Each search behind an access, with a way in which the access uses its whole name."""
    searched = searches_behind(access.path)
    sought = [(search, path) for search, options in searched.items() for path in options]
    for path in [access.path, *(path for _, path in sought)]:
        folders = paths.split(path, "/")[:-1]
        for search, found in sought:
            if paths.split(found, "/")[-1] not in folders:
                continue
            if outline(path).startswith(outline(found) + "/"):
                yield search, FOLDERS
            elif not access.is_write:
                yield search, FOLDERS_OR_ELSE_FILES
    for blank in opened_by(access.path):
        yield blank.search, FILES


def kinds_found(search, sieve, own_uses, all_uses):
    """Whether the names that count are files or folders. That goes by how they're used, if they may be either."""
    possible = [kind for kind in search.kinds if sieves.given(sieve, IS_FOLDER, kind == FOLDERS)]
    if len(possible) < 2:
        return possible
    for uses, kinds in [(own_uses, possible), (all_uses, possible), (all_uses, [FOLDERS_OR_ELSE_FILES])]:
        if used := [kind for kind in kinds if (search, kind) in uses]:
            return used
    return possible


def is_known_place(path):
    """Whether an absolute path is in the folder, and doesn't start with text that only a run could tell."""
    relative, is_outside = paths.from_top(path)
    return not is_outside and all(blank.search for blank in Text(relative.parts[:1]).blanks)


def finders_of(access, own_uses, all_uses):
    for search, options in searches_behind(access.path).items():
        sieve = sieve_of(access, search)
        for kind in kinds_found(search, sieve, own_uses, all_uses):
            for path in filter(is_known_place, options):
                yield Finder(search, path, kind, sieves.given(sieve, IS_FOLDER, kind != FILES))


def with_finders(accesses):
    uses = [set(uses_of(access)) for access in accesses]
    all_uses = set().union(*uses)
    finders = [list(finders_of(access, own_uses, all_uses)) for access, own_uses in zip(accesses, uses)]

    # If a search is only used in one way, and a read opens all that it finds, then that read can stand for it.
    ways = {}
    for finder in (finder for each in finders for finder in each):
        ways.setdefault(finder.search, set()).add(finder)
    opened = {blank.search for access in accesses if not access.is_write for blank in opened_by(access.path)}
    needless = {search for search in opened if len(ways.get(search, ())) == 1}
    return [
        replace(
            access,
            sieve=own_sieve(access),
            searched=opened_by(access.path),
            finders=[finder for finder in own if finder.search not in needless],
        )
        for access, own in zip(accesses, finders)
    ]
