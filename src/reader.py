"""The Python side of reader.stet, which puts the analysis into Stet's types."""
import functools
import gc

from stet import (
    Access, Alphabet, Blank, Direction, Doubt, Extent, Finds, Pattern, Piece, Range, Reading, Script, Search, Sieve,
    Test,
)

from analysis.evaluator import trace_scripts
from analysis.paths import TOP, absorb_slashes, from_top, joined_by
from analysis.presence import guards_of, unsure_writes
from analysis.sieves import in_shapes
from analysis.values import Kind, text

# Parsed scripts are kept to the end, and it's slow to keep looking through them for garbage.
gc.set_threshold(100_000)

SHAPES = {
    Kind.TEXT: (Alphabet("name"), Extent.one_or_more),
    Kind.NUMBER: (Alphabet.number, Extent.one_or_more),
    Kind.WILDCARD: (Alphabet("name"), Extent.zero_or_more),
    Kind.CHARACTER: (Alphabet("name"), Extent.one),
    Kind.FOLDERS: (Alphabet.path, Extent.folders),
    Kind.ENDING: (Alphabet("name"), Extent.ending),
    Kind.LETTER: (Alphabet.dotless, Extent.one),
    Kind.EXTENSION: (Alphabet.dotless, Extent.zero_or_more),
}

fixed_piece = functools.cache(Piece.fixed)


def read_all(sources, places, distrusted):
    traces = trace_scripts(sources, {place.old_path: place.folder for place in places}, set(distrusted))
    return [Translator(summary).reading(script, trace) for script, trace, summary in traces]


class Translator:
    """Translates one script's Summary, with one Stet blank for each of its blanks."""

    def __init__(self, summary):
        self.summary = summary
        self.sieve = functools.cache(to_sieve)  # A script's accesses often share a long one.
        self.wrong_cuts = list(dict.fromkeys(search for own in summary.boreholes for search in own.wrong_cuts))
        self.unsure_writes = unsure_writes(summary.accesses)
        self.created = {access.path for access in summary.accesses if access.is_write and access.may_create}

        # The blanks that a report is likeliest to show come first, so that they get the plain names.
        unopened = [search for own in summary.boreholes for search in own.unopened]
        searches = [search for own in summary.boreholes for search in own.searches]
        named = [*summary.accesses, *unopened, *self.wrong_cuts, *summary.listings, *searches]
        self.blanks = name_blanks(each.path for each in named)

    def reading(self, name, trace):
        script = Script(
            name=name,
            home=trace.locator.home or None,
            expects=sorted(trace.locator.expects),
            accesses=[self.access(turn) for turn in range(len(self.summary.accesses))],
            ranges=list(map(self.range, self.summary.ranges)),
            listings=[self.search(each)._replace(own_blanks=[]) for each in self.summary.listings],
            read_lines=sorted(trace.read_lines),
            doubts=[Doubt(line, valid(message)) for line, message in trace.doubts],
        )
        return Reading(script, wrong_cuts=list(map(self.search, self.wrong_cuts)))

    def access(self, turn):
        access, boreholes = self.summary.accesses[turn], self.summary.boreholes[turn]
        return Access(
            line=access.line,
            pattern=self.pattern(access.path),
            is_outside=from_top(access.path)[1],
            sieve=self.sieve(boreholes.sieve),
            loops=list(access.loops),
            searches=list(map(self.search, boreholes.searches)),
            ranges=list(map(self.range, boreholes.ranges)),
            found_blanks=[self.blanks[blank] for blank in boreholes.found_blanks],
            is_obscure=boreholes.is_obscure,
            **(self.write_fields(access) if access.is_write else self.read_fields(access, turn)),
        )

    def read_fields(self, read, turn):
        return dict(
            direction=Direction.reads,
            is_optional=read.is_optional,
            has_fallback=not read.needs_file and read.path in self.created,
            unsure_writes=self.unsure_writes[turn],
        )

    def write_fields(self, write):
        return dict(
            direction=Direction.writes,
            appends=write.appends,
            changes_on=write.changes_on,
            guards=guards_of(write, self.summary.accesses),
        )

    def search(self, spelled):
        return Search(
            pattern=self.pattern(spelled.path),
            finds=Finds(spelled.finds),
            own_blanks=[self.blanks[blank] for blank in spelled.own_blanks],
            sieve=self.sieve(spelled.sieve),
            skips_broken_links=spelled.skips_broken_links,
            is_opened=spelled.is_opened,
        )

    def range(self, numbered):
        return Range(
            pattern=self.pattern(joined_by("/", [TOP, *numbered.blanks, text()])),
            reached=list(map(to_row, numbered.reached)),
            skipped=list(map(to_row, numbered.skipped)),
        )

    def pattern(self, path):
        return to_pattern(part if isinstance(part, str) else self.blanks[part] for part in stet_parts(path))


def to_row(texts):
    return valid("/".join(texts) + "/")


def to_pattern(parts):
    """Each part is a str or a Blank."""
    pieces = []
    for part in parts:
        pieces += map(fixed_piece, valid(part)) if isinstance(part, str) else [Piece.blank(part)]
    return Pattern(pieces)


def to_sieve(sieve):
    """Its ways are sorted, so that equal sieves are equal in Stet too."""
    ways = [sorted(way, key=repr) for way in in_shapes(sieve)]
    if len(ways) > 1:
        ways.sort(key=repr)
    return Sieve(ways=[[to_test(*answer) for answer in way] for way in ways])


def to_test(shape, holds):
    parts = (part if isinstance(part, str) else Blank(str(at), *SHAPES[part]) for at, part in enumerate(shape.parts))
    return Test(to_pattern(parts), ignores_case=shape.ignores_case, has_folders=shape.has_folders, holds=holds)


def stet_parts(absolute):
    """A path as Stet has it, from the folder's top."""
    return absorb_slashes(from_top(absolute)[0].parts)


def name_blanks(paths):
    """Stet tells blanks apart by name, so a second blank that's called hole becomes hole#2."""
    blanks, counts = {}, {}
    for path in paths:
        for part in stet_parts(path):
            if not isinstance(part, str) and part not in blanks:
                label = valid(part.label).replace("#", "")
                counts[label] = counts.get(label, 0) + 1
                name = label if counts[label] == 1 else f"{label}#{counts[label]}"
                blanks[part] = Blank(name, *SHAPES[part.kind])
    return blanks


def valid(text):
    """A Python string may hold half of a surrogate pair, which Stet's text can't."""
    return text.encode("utf-8", "backslashreplace").decode("utf-8")
