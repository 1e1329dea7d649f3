"""Works out, once a script has been followed, which searches say what the blanks of each access stand for."""
from dataclasses import dataclass, replace

from . import paths
from .searches import FILES, FOLDERS, spelled, spellings_with
from .values import Text

FOLDERS_OR_ELSE_FILES = "folders_or_else_files"


@dataclass(frozen=True)
class Finder:
    """A search, spelled with the blanks of an access that uses its names."""

    search: object
    path: Text
    finds: str

    @property
    def searched(self):
        return [blank for blank in self.path.blanks if blank.search is self.search]


def searches_behind(path):
    """The search for each of the path's blanks, and those that it's inside, each with the paths that it looked for."""
    found, blanks = {}, list(path.blanks)
    for blank in blanks:
        if blank.search and blank.search not in found:
            spellings = spellings_with(blanks)
            found[blank.search] = [spelled(each, spellings) for each in blank.search.paths]
            blanks += [outer for each in found[blank.search] for outer in each.blanks]
    return found


def outline(path):
    return "".join(part if isinstance(part, str) else "*" for part in path.parts)


def opened_by(path):
    """The blanks of a path that a search for that very path filled in."""
    searched = searches_behind(path)
    return tuple(
        blank for blank in path.blanks
        if blank.search and blank.search.kinds and outline(path) in map(outline, searched[blank.search])
    )


def uses_of(access):
    """Each search behind an access, with a way in which the access uses its whole name."""
    searched = searches_behind(access.path)
    sought = [(search, path) for search, options in searched.items() for path in options]
    for path in [access.path, *(path for _, path in sought)]:
        folders = paths.split(path, "/")[:-1]
        for search, found in sought:
            if paths.split(found, "/")[-1] not in folders:
                continue
            if outline(path).startswith(outline(found) + "/"):
                yield search, FOLDERS
            elif not access.is_write:
                yield search, FOLDERS_OR_ELSE_FILES
    for blank in opened_by(access.path):
        yield blank.search, FILES


def kinds_found(search, own_uses, all_uses):
    """Whether the names that count are files or folders. That goes by how they're used, if they may be either."""
    if len(search.kinds) < 2:
        return search.kinds
    for uses, kinds in [(own_uses, search.kinds), (all_uses, search.kinds), (all_uses, [FOLDERS_OR_ELSE_FILES])]:
        if used := [kind for kind in kinds if (search, kind) in uses]:
            return used
    return search.kinds


def is_known_place(path):
    """Whether an absolute path is in the folder, and doesn't start with text that only a run could tell."""
    relative, is_outside = paths.from_top(path)
    return not is_outside and all(blank.search for blank in Text(relative.parts[:1]).blanks)


def with_finders(accesses):
    uses = [set(uses_of(access)) for access in accesses]
    all_uses = set().union(*uses)
    finders = [
        [
            Finder(search, path, kind)
            for search, options in searches_behind(access.path).items()
            for path in filter(is_known_place, options)
            for kind in kinds_found(search, own_uses, all_uses)
        ]
        for access, own_uses in zip(accesses, uses)
    ]

    # If a search is only used in one way, and a read opens all that it finds, then that read can stand for it.
    ways = {}
    for finder in (finder for each in finders for finder in each):
        ways.setdefault(finder.search, set()).add(finder)
    opened = {blank.search for access in accesses if not access.is_write for blank in opened_by(access.path)}
    needless = {search for search in opened if len(ways.get(search, ())) == 1}
    return [
        replace(access, searched=opened_by(access.path), finders=[each for each in own if each.search not in needless])
        for access, own in zip(accesses, finders)
    ]
