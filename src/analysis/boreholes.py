"""Works out, once a script has been followed, which searches say what the blanks of each access stand for."""
from dataclasses import dataclass, field, replace

from . import paths, ranges, sieves, skipping
from .searches import FILES, FOLDERS, opened_by, outline
from .sieves import EVERYTHING, IS_FOLDER
from .values import Choice, Items, Mapping, Text, Unknown

FOLDERS_OR_ELSE_FILES = "folders_or_else_files"


@dataclass(frozen=True)
class Finder:
    """A search, spelled with the blanks of an access that uses its names."""

    search: object
    path: Text
    finds: str
    sieve: frozenset
    skips_broken_links: bool = field(default=False, compare=False)

    @property
    def searched(self):
        return [blank for blank in self.path.blanks if blank.search is self.search]


def uses_of(access):
    """Each search behind an access, with a way in which the access uses its whole name."""
    sought = [(search, path) for search, options in access.sought.items() for path in options]
    for path in [access.path, *(path for _, path in sought)]:
        folders = paths.split(path, "/")[:-1]
        for search, found in sought:
            if paths.split(found, "/")[-1] not in folders:
                continue
            if outline(path).startswith(outline(found) + "/"):
                yield search, FOLDERS
            elif not access.is_write:
                yield search, FOLDERS_OR_ELSE_FILES
    for blank in access.searched:
        yield blank.search, FILES


def kinds_found(search, sieve, own_uses, all_uses):
    """Whether the names that count are files or folders. That goes by how they're used, if they may be either."""
    possible = [kind for kind in search.kinds if sieves.given(sieve, IS_FOLDER, kind == FOLDERS)]
    if len(possible) < 2:
        return possible
    for uses, kinds in [(own_uses, possible), (all_uses, possible), (all_uses, [FOLDERS_OR_ELSE_FILES])]:
        if used := [kind for kind in kinds if (search, kind) in uses]:
            return used
    return possible


def is_known_place(path):
    """Whether an absolute path is in the folder, and doesn't start with text that only a run could tell."""
    relative, is_outside = paths.from_top(path)
    return not is_outside and all(blank.search for blank in Text(relative.parts[:1]).blanks)


def finders_of(access, own_uses, all_uses):
    for search, options in access.sought.items():
        sieve = access.known.get(search, EVERYTHING)
        for kind in kinds_found(search, sieve, own_uses, all_uses):
            for path in filter(is_known_place, options):
                own = sieves.given(sieve, IS_FOLDER, kind != FILES)
                own = skipping.sieve_for(path, own, access.known, access.sought)
                yield Finder(search, path, kind, own, search in access.unbroken)


def inside(value):
    match value:
        case Unknown():
            return value.sources
        case Text(parts) | Choice(parts) | (tuple() as parts):
            return parts
        case Items():
            return value.items
        case Mapping():
            return [*value.entries, *value.entries.values()]
    return []


def origins(blank):
    """The found names, the numbers from a range and the wholly unknown values that it may have been made from."""
    waiting, seen = list(blank.sources), set()
    while waiting:
        value = waiting.pop()
        if isinstance(value, Unknown) and (value.search or value.numbering or not value.sources):
            yield value
        elif id(value) not in seen:
            seen.add(id(value))
            waiting += inside(value)


def is_made_from_found_name(blank):
    """Whether it's been made from one in a way that wasn't followed."""
    return any(origin.search for origin in origins(blank))


def is_made_from_numbers(blank):
    """Whether it's been made from nothing but numbers that count, in a way that wasn't followed."""
    if blank.numbering:
        return blank.numbering.turn.counts and ranges.texts_of(blank) is None
    return {bool(origin.numbering and origin.numbering.turn.counts) for origin in origins(blank)} == {True}


def known_searches(accesses, finders):
    """The searches whose names can be told from the folder's files."""
    known = {finder.search for finder in finders}

    # A walk's own folders are known by the names in them.
    behind = [blank.search for finder in finders for blank in finder.path.blanks if blank.search]
    known |= {search for search in behind if not search.kinds}

    # A search of an unknown folder is known by whatever a read of its names matches.
    for access in accesses:
        if access.searched and not access.is_write and not paths.from_top(access.path)[1]:
            known |= {blank.search for blank in access.path.blanks}
    return known


def is_obscure(access, known):
    """Whether a read has a blank that comes from a search or a range, and whose texts none of them gives."""
    sought = [blank for options in access.sought.values() for path in options for blank in path.blanks]
    blanks = Text(paths.absorb_slashes(access.path.parts)).blanks
    if any(is_made_from_found_name(blank) or (blank.search and blank not in sought) for blank in blanks):
        return True
    _, is_outside = paths.from_top(access.path)
    is_unchecked = any(search not in known for search in access.sought)
    return not is_outside and (is_unchecked or any(map(is_made_from_numbers, access.path.blanks)))


def writes_obscurely(access, sources):
    """Whether a write has a blank that comes from a search or a range, and whose texts none of them gives."""
    def is_for_borehole(blank):
        behind = [blank] if blank.search or blank.numbering else list(origins(blank))
        return any(each.search for each in behind) or {bool(each.numbering) for each in behind} == {True}

    given = {blank for each in [*(finder.path for finder in sources), *access.ranges] for blank in each.blanks}
    return any(map(is_for_borehole, set(Text(paths.absorb_slashes(access.path.parts)).blanks) - given))


def with_finders(accesses):
    accesses = [replace(access, searched=opened_by(access.path, access.sought)) for access in accesses]
    uses = [set(uses_of(access)) for access in accesses]
    all_uses = set().union(*uses)
    finders = [list(finders_of(access, own_uses, all_uses)) for access, own_uses in zip(accesses, uses)]

    # If a search is only used in one way, and a read opens all that it finds, then that read can stand for it.
    ways = {}
    for finder in (finder for each in finders for finder in each):
        ways.setdefault(finder.search, set()).add(finder)
    opened = {blank.search for access in accesses if not access.is_write for blank in access.searched}
    needless = {search for search in opened if len(ways.get(search, ())) == 1}
    known = known_searches(accesses, [finder for each in ways.values() for finder in each])
    return [
        replace(
            access,
            sieve=skipping.own_sieve(access),
            sources=own,
            finders=[finder for finder in own if finder.search not in needless],
            wrong_cuts=[
                replace(finder, sieve=sieves.both(finder.sieve, wrong))
                for finder in own
                for search, wrong in access.wrong if search is finder.search
            ],
            is_obscure=writes_obscurely(access, own) if access.is_write else is_obscure(access, known),
        )
        for access, own in zip(accesses, finders)
    ]


def listings_among(searches, accesses, spell):
    """The searches whose names get into no file's name, as when they're only counted or written out."""
    used = {each.search.call for access in accesses for each in [*access.finders, *access.searched]}
    for search in searches:
        for path in [] if search.call in used else map(spell, search.paths):
            is_known = is_known_place(path) or paths.from_top(path)[1]
            has_ending = "." in "".join(paths.base_name(path).fixed)
            kinds = [FILES] if has_ending and FILES in search.kinds else search.kinds
            sieve = skipping.sieve_for(path, EVERYTHING, {}, {})
            yield from (Finder(search, path, kind, sieve) for kind in kinds if is_known)
