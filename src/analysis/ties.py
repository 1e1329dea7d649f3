"""Spells each found name in one way throughout a script, so that the accesses that use it share its blanks.

A script may open raw/{name} and write clean/{hole}.csv. The first becomes raw/{hole}{.*}, which ties them.
To get there, every name is first put back together, and then cut wherever the script uses a part by itself.
"""
from dataclasses import replace

from . import sieves
from .accesses import Tests, merged
from .searches import (
    SIMPLE_ENDING, endings_required, ends_name, opened_by, searches_behind, shape_of, spelled, spellings_with,
    split_ending,
)
from .sieves import EVERYTHING, IS_BROKEN
from .values import Kind, symbols, text


def lineage(blank):
    """The blank and those that it was cut from, apart from the one that was found."""
    return [blank, *lineage(blank.cut.whole)] if blank.cut else []


def with_all_known(access):
    """Adds the tests that came before its searches, and that a name has any word that was cut from it."""
    shapes = [(part.search, shape_of(part.cut)) for blank in access.path.blanks for part in lineage(blank)]
    known = sieves.all_known([
        access.tests.known,
        *(search.known for search in searches_behind(access.path)),
        *({search: sieves.asking(shape)} for search, shape in shapes if shape),
    ])
    tests, wrong = sieves.without_assumptions(known)
    unbroken = frozenset(each for each, sieve in tests.items() if sieve and not sieves.given(sieve, IS_BROKEN, True))
    tests = {each: sieves.given(sieve, IS_BROKEN, False) for each, sieve in tests.items()}
    # Tests that seem to skip every name weren't understood.
    known = {search: sieve for search, sieve in tests.items() if sieve}
    return replace(access, tests=Tests(known, access.tests.wrong | wrong, unbroken))


def is_word_cut(cut):
    return bool(text(*cut.before, *cut.after).fixed)


def is_stem(blank):
    """Whether it's a name up to its last dot."""
    match blank.cut and blank.cut.after:
        case [str() as word]:
            return ends_name(blank.cut.whole) and SIMPLE_ENDING.fullmatch(word) is not None
    return blank.cut is not None and blank.cut.operation == "stem"


def rejoined(path, spared):
    """The path with a whole blank wherever all of its parts are side by side, unless its search is spared."""
    spelling = symbols(path.parts)
    for at, blank in enumerate(spelling):
        if isinstance(blank, str) or not blank.cut or blank.search in spared:
            continue
        start, parts = at - len(symbols(blank.cut.before)), symbols([*blank.cut.before, blank, *blank.cut.after])
        if start >= 0 and spelling[start:start + len(parts)] == parts:
            if shape_of(blank.cut) or not is_word_cut(blank.cut):
                return rejoined(text(*spelling[:start], blank.cut.whole, *spelling[start + len(parts):]), spared)
    return path


def endings_of(sieve):
    """The endings that a sieve lets through, each with whether its case is ignored. Is empty if there may be others."""
    endings = set()
    for way in sieve:
        required = endings_required(way)
        own = {("." + each.parts[1].rpartition(".")[2], each.ignores_case) for each in required if "." in each.parts[1]}
        if not own:
            return []
        endings.add(min(own))
    return sorted(endings)


def only_ending(sieve):
    match endings_of(sieve):
        case [(ending, False)]:
            return ending
    return None


class Speller:
    def __init__(self, accesses):
        # A name that's only opened, in one form for each word that it's tested for, ties nothing.
        self.spared = {search for access in accesses for search in searches_behind(access.path)}
        for access in accesses:
            opened = [] if access.is_write else opened_by(access.path, searches_behind(access.path))
            self.spared -= set(searches_behind(access.path)) - {blank.search for blank in opened if blank.cut}

        paths = [path for access in accesses for path in self.paths_of(access)]
        self.made = list(dict.fromkeys(part for path in paths for blank in path.blanks for part in lineage(blank)))
        alone = [blank for path in paths for blank in rejoined(path, self.spared).blanks if blank.cut]
        self.stems = self.stems_among([blank for blank in alone if blank.search not in self.spared])
        self.used = list(dict.fromkeys(part for blank in alone for part in lineage(self.stems.get(blank, blank))))

        self.accesses = merged(replace(access, path=self.whole(access.path)) for access in accesses)
        self.common = {}  # For each search, what gets to any of its accesses.
        for access in self.accesses:
            for search in searches_behind(access.path):
                sieve = access.tests.known.get(search, EVERYTHING)
                self.common[search] = sieves.either([self.common.get(search, sieve), sieve])

    @staticmethod
    def paths_of(access):
        return [access.path, *(path for search in searches_behind(access.path) for path in search.paths)]

    @staticmethod
    def stems_among(blanks):
        """One blank for all the ways in which a name's ending was cut off, called after the first that has a name."""
        stems = {}
        for blank in sorted(filter(is_stem, blanks), key=lambda blank: not blank.is_named):
            stem = split_ending(blank.cut.whole, blank.label)[0].parts[0]
            if stem not in stems.values():
                stem.label, stem.kind = blank.label, blank.kind
            stems[blank] = stem
        return stems

    def whole(self, path):
        return text(*(self.stems.get(part, part) for part in rejoined(path, self.spared).parts))

    def part_for(self, whole, sieve):
        """The part by which to spell a blank, for a name that has got through the sieve, or None."""
        def can_cut(part, given):
            shape = shape_of(part.cut)
            return part.cut.whole is whole and (sieves.implies(given, shape) if shape else not is_word_cut(part.cut))

        common = self.common.get(whole.search, EVERYTHING)
        parts = [part for part in self.used if can_cut(part, sieve)]
        parts += [part for part in self.made if is_word_cut(part.cut) and can_cut(part, common)]
        if not parts and only_ending(common) and (found := split_ending(whole, "*")):
            parts = found[0].blanks
            parts[0].label = "*"
        return next(iter(parts), None)

    def spelled(self, path, known, wanted=()):
        """`wanted` has blanks that must appear, if what they were cut from does."""
        spellings, parts = spellings_with(wanted), list(self.whole(path).parts)
        for blank in parts:
            if isinstance(blank, str) or not blank.search:
                continue
            sieve = known.get(blank.search, EVERYTHING)
            if blank not in spellings and blank.kind is Kind.ENDING and only_ending(sieve):
                spellings[blank] = [only_ending(sieve)]
            elif blank not in spellings and blank.search not in self.spared and (part := self.part_for(blank, sieve)):
                spellings[blank] = [*part.cut.before, part, *part.cut.after]
            parts += spellings.get(blank, [])
        return spelled(self.whole(path), spellings)

    def sought_by(self, access):
        """Like searches_behind, in the script's one spelling."""
        wanted = self.whole(access.path).blanks
        return {
            search: [self.spelled(path, access.tests.known, wanted) for path in search.paths]
            for search in searches_behind(access.path)
        }


def name_endings(accesses):
    """An ending is shown as those that the script tests for, if it does."""
    for access in reversed(accesses):
        for blank in access.path.blanks:
            if blank.kind is Kind.ENDING:
                endings = endings_of(access.tests.known.get(blank.search, EVERYTHING))
                blank.label = "|".join(dict.fromkeys(ending for ending, _ in endings)) or ".*"


def tied(accesses):
    """Also gives the speller, which can spell any other path in the same way."""
    speller = Speller([with_all_known(access) for access in accesses])
    accesses = merged(replace(each, path=speller.spelled(each.path, each.tests.known)) for each in speller.accesses)
    name_endings(accesses)
    return accesses, speller
