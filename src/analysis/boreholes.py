"""Works out, once a script has been followed, which searches say what the blanks of each access stand for."""
from collections import Counter
from dataclasses import dataclass, field, replace

from . import paths, ranges, sieves, skipping
from .searches import FILES, FOLDERS, opened_by, outline
from .sieves import EVERYTHING, IS_FOLDER
from .values import Choice, Items, Mapping, Text, Unknown

FOLDERS_OR_ELSE_FILES = "folders_or_else_files"


@dataclass(frozen=True)
class SpelledSearch:
    """A search, spelled with the blanks of an access that uses its names. It's what Stet calls a Search."""

    search: object
    path: Text
    finds: str
    sieve: frozenset
    skips_broken_links: bool = field(default=False, compare=False)
    is_opened: bool = field(default=False, compare=False)  # Whether a read opens all that it finds, and stands for it.

    @property
    def own_blanks(self):
        return [blank for blank in self.path.blanks if blank.search is self.search]


class Origins:
    """The searches and the ranges that one access's blanks come from, going by that access alone."""

    def __init__(self, access, sought):
        self.access = access
        self.sought = sought  # The paths that each of the searches looked for.
        self.found_blanks = opened_by(access.path, sought)
        self.ranges = ranges.behind(access)

    @property
    def skips_every_number(self):
        return any(each.skipped and not each.reached for each in self.ranges)


@dataclass(frozen=True)
class Boreholes:
    """What one access's blanks stand for, going by the whole script."""

    found_blanks: list  # Those that a search filled in, if these are the very files that it found.
    searches: list  # Each is a SpelledSearch.
    ranges: list
    sieve: frozenset  # The tests that its own name has passed.
    wrong_cuts: list  # Searches for the names that would have been cut wrongly.
    is_obscure: bool  # Whether they can't be worked out.

    @property
    def unopened(self):
        return [each for each in self.searches if not each.is_opened]


def uses_of(own):
    """Each search behind an access, with a way in which the access uses its whole name."""
    sought = [(search, path) for search, options in own.sought.items() for path in options]
    for path in [own.access.path, *(path for _, path in sought)]:
        folders = paths.split(path, "/")[:-1]
        for search, found in sought:
            if paths.split(found, "/")[-1] not in folders:
                continue
            if outline(path).startswith(outline(found) + "/"):
                yield search, FOLDERS
            elif not own.access.is_write:
                yield search, FOLDERS_OR_ELSE_FILES
    for blank in own.found_blanks:
        yield blank.search, FILES


def kinds_found(search, sieve, own_uses, all_uses):
    """Whether the names that count are files or folders. That goes by how they're used, if they may be either."""
    possible = [kind for kind in search.kinds if sieves.given(sieve, IS_FOLDER, kind == FOLDERS)]
    if len(possible) < 2:
        return possible
    for uses, kinds in [(own_uses, possible), (all_uses, possible), (all_uses, [FOLDERS_OR_ELSE_FILES])]:
        if used := [kind for kind in kinds if (search, kind) in uses]:
            return used
    return possible


def is_known_place(path):
    """Whether an absolute path is in the folder, and doesn't start with text that only a run could tell."""
    relative, is_outside = paths.from_top(path)
    return not is_outside and all(blank.search for blank in Text(relative.parts[:1]).blanks)


def searches_of(own, own_uses, all_uses):
    tests = own.access.tests
    for search, options in own.sought.items():
        sieve = tests.known.get(search, EVERYTHING)
        for kind in kinds_found(search, sieve, own_uses, all_uses):
            for path in filter(is_known_place, options):
                whole = skipping.sieve_for(path, sieves.given(sieve, IS_FOLDER, kind != FILES), tests.known, own.sought)
                yield SpelledSearch(search, path, kind, whole, skips_broken_links=search in tests.unbroken)


def inside(value):
    match value:
        case Unknown():
            return value.sources
        case Text(parts) | Choice(parts) | (tuple() as parts):
            return parts
        case Items():
            return value.items
        case Mapping():
            return [*value.entries, *value.entries.values()]
    return []


def roots(blank):
    """The found names, the numbers from a range and the wholly unknown values that it may have been made from."""
    waiting, seen = list(blank.sources), set()
    while waiting:
        value = waiting.pop()
        if isinstance(value, Unknown) and (value.search or value.numbering or not value.sources):
            yield value
        elif id(value) not in seen:
            seen.add(id(value))
            waiting += inside(value)


def is_made_from_found_name(blank):
    """Whether it's been made from one in a way that wasn't followed."""
    return any(root.search for root in roots(blank))


def is_made_from_numbers(blank):
    """Whether it's been made from nothing but numbers that count, in a way that wasn't followed."""
    if blank.numbering:
        return blank.numbering.turn.counts and ranges.texts_of(blank) is None
    return {bool(root.numbering and root.numbering.turn.counts) for root in roots(blank)} == {True}


def known_searches(origins, spelled):
    """The searches whose names can be told from the folder's files."""
    known = {each.search for each in spelled}

    # A walk's own folders are known by the names in them.
    behind = [blank.search for each in spelled for blank in each.path.blanks if blank.search]
    known |= {search for search in behind if not search.kinds}

    # A search of an unknown folder is known by whatever a read of its names matches.
    for own in origins:
        if own.found_blanks and not own.access.is_write and not paths.from_top(own.access.path)[1]:
            known |= {blank.search for blank in own.access.path.blanks}
    return known


def reads_obscurely(own, known):
    """Whether a read has a blank that comes from a search or a range, and whose texts none of them gives."""
    sought = [blank for options in own.sought.values() for path in options for blank in path.blanks]
    blanks = Text(paths.absorb_slashes(own.access.path.parts)).blanks
    if any(is_made_from_found_name(blank) or (blank.search and blank not in sought) for blank in blanks):
        return True
    _, is_outside = paths.from_top(own.access.path)
    is_unchecked = any(search not in known for search in own.sought)
    return not is_outside and (is_unchecked or any(map(is_made_from_numbers, own.access.path.blanks)))


def writes_obscurely(own, searches):
    """Whether a write has a blank that comes from a search or a range, and whose texts none of them gives."""
    def is_for_borehole(blank):
        behind = [blank] if blank.search or blank.numbering else list(roots(blank))
        return any(each.search for each in behind) or {bool(each.numbering) for each in behind} == {True}

    given = {blank for each in [*(search.path for search in searches), *own.ranges] for blank in each.blanks}
    return any(map(is_for_borehole, set(Text(paths.absorb_slashes(own.access.path.parts)).blanks) - given))


def opened_searches(origins, spelled):
    """Those that are only used in one way, and whose files a read opens. That read can stand for the search."""
    ways = Counter(each.search for each in spelled)
    opened = {blank.search for own in origins if not own.access.is_write for blank in own.found_blanks}
    return {search for search in opened if ways[search] == 1}


def work_out(origins):
    """The Boreholes of each of a script's accesses, given the Origins of each."""
    uses = [set(uses_of(own)) for own in origins]
    all_uses = set().union(*uses)
    searches = [list(searches_of(own, own_uses, all_uses)) for own, own_uses in zip(origins, uses)]
    spelled = {each for own in searches for each in own}
    opened, known = opened_searches(origins, spelled), known_searches(origins, spelled)
    return [
        Boreholes(
            found_blanks=own.found_blanks,
            searches=[replace(each, is_opened=True) if each.search in opened else each for each in own_searches],
            ranges=own.ranges,
            sieve=skipping.own_sieve(own.access, own.sought, own.ranges),
            wrong_cuts=[
                replace(each, sieve=sieves.both(each.sieve, wrong))
                for each in own_searches
                for search, wrong in own.access.tests.wrong if search is each.search
            ],
            is_obscure=writes_obscurely(own, own_searches) if own.access.is_write else reads_obscurely(own, known),
        )
        for own, own_searches in zip(origins, searches)
    ]


def listings_among(searches, boreholes, speller):
    """The searches whose names get into no file's name, as when they're only counted or written out."""
    used = {each.search.call for own in boreholes for each in [*own.unopened, *own.found_blanks]}
    for search in searches:
        for path in [] if search.call in used else (speller.spelled(each, {}) for each in search.paths):
            is_known = is_known_place(path) or paths.from_top(path)[1]
            has_ending = "." in "".join(paths.base_name(path).fixed)
            kinds = [FILES] if has_ending and FILES in search.kinds else search.kinds
            sieve = skipping.sieve_for(path, EVERYTHING, {}, {})
            yield from (SpelledSearch(search, path, kind, sieve) for kind in kinds if is_known)
