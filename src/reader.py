"""The Python side of reader.stet, which puts the analysis into Stet's types."""
import gc

from stet import Alphabet, Blank, Direction, Doubt, Extent, Finding, Finds, Part, Range, Reading, Search, Test

from analysis.evaluator import trace_scripts
from analysis.paths import TOP, absorb_slashes, from_top, joined_by
from analysis.presence import guards_of, unsure_writes
from analysis.sieves import in_shapes
from analysis.values import Kind, text

# Parsed scripts are kept to the end, and it's slow to keep looking through them for garbage.
gc.set_threshold(100_000)

SHAPES = {
    Kind.TEXT: (Alphabet("name"), Extent.one_or_more),
    Kind.NUMBER: (Alphabet.number, Extent.one_or_more),
    Kind.WILDCARD: (Alphabet("name"), Extent.zero_or_more),
    Kind.CHARACTER: (Alphabet("name"), Extent.one),
    Kind.FOLDERS: (Alphabet.path, Extent.folders),
    Kind.ENDING: (Alphabet("name"), Extent.ending),
    Kind.LETTER: (Alphabet.dotless, Extent.one),
    Kind.EXTENSION: (Alphabet.dotless, Extent.zero_or_more),
}


def read_all(sources, places, distrusted):
    traces = trace_scripts(sources, {place.old_path: place.folder for place in places}, set(distrusted))
    return [to_reading(*trace) for trace in traces]


def to_reading(script, trace, summary):
    accesses = summary.accesses
    unopened = [search for own in summary.boreholes for search in own.unopened]
    wrong_cuts = list(dict.fromkeys(search for own in summary.boreholes for search in own.wrong_cuts))
    searches = [search for own in summary.boreholes for search in own.searches]
    blanks = name_blanks(each.path for each in [*accesses, *unopened, *wrong_cuts, *summary.listings, *searches])
    made = {access.path for access in accesses if access.is_write and access.may_create}
    unsure = unsure_writes(accesses)

    def to_name(path):
        parts = stet_parts(path)
        return [Part.text(valid(part)) if isinstance(part, str) else Part.blank(blanks[part]) for part in parts]

    def to_search(finder, gives_boreholes=True):
        searched = [blanks[blank] for blank in finder.own_blanks if gives_boreholes]
        ways = to_ways(finder.sieve)
        return Search(to_name(finder.path), Finds(finder.finds), searched, ways, finder.skips_broken_links)

    def to_range(each):
        name = to_name(joined_by("/", [TOP, *each.blanks, text()]))
        return Range(name, *([valid("/".join(row) + "/") for row in rows] for rows in (each.reached, each.skipped)))

    findings = [
        Finding(
            direction=Direction.writes if access.is_write else Direction.reads,
            appends=access.is_write and access.appends,
            is_optional=access.is_optional,
            line=access.line,
            name=to_name(access.path),
            is_outside=from_top(access.path)[1],
            searched=[blanks[blank] for blank in own.found_blanks],
            ways=to_ways(own.sieve),
            searches=[to_search(search) for search in own.unopened],
            is_obscure=own.is_obscure,
            loops=list(access.loops),
            sources=[to_search(search) for search in own.searches],
            ranges=[to_range(each) for each in own.ranges],
            unsure_writes=unsure.get(at, []),
            has_fallback=not access.is_write and not access.needs_file and access.path in made,
            changes_on=access.changes_on if access.is_write else None,
            guards=guards_of(access, accesses) if access.is_write else [],
        )
        for at, (access, own) in enumerate(zip(accesses, summary.boreholes))
    ]
    searches = [to_search(each, gives_boreholes=False) for each in summary.listings]
    ranges = list(map(to_range, summary.ranges))
    doubts = [Doubt(line, valid(message)) for line, message in trace.doubts]
    cuts = [to_search(finder) for finder in wrong_cuts]
    expects, read_lines = sorted(trace.locator.expects), sorted(trace.read_lines)
    return Reading(script, trace.locator.home or None, expects, findings, read_lines, ranges, searches, doubts, cuts)


def to_ways(sieve):
    """They're sorted, so that equal sieves are equal in Stet too."""
    ways = sorted((sorted(way, key=repr) for way in in_shapes(sieve)), key=repr)
    return [[to_test(*answer) for answer in way] for way in ways]


def to_test(shape, holds):
    return Test(to_shape(shape.parts), shape.ignores_case, shape.has_folders, holds)


def to_shape(parts):
    return [
        Part.text(valid(part)) if isinstance(part, str) else Part.blank(Blank(str(at), *SHAPES[part]))
        for at, part in enumerate(parts)
    ]


def stet_parts(absolute):
    """A path as Stet has it, from the folder's top."""
    return absorb_slashes(from_top(absolute)[0].parts)


def name_blanks(paths):
    """Stet tells blanks apart by name, so a second blank that's called hole becomes hole#2."""
    blanks, counts = {}, {}
    for path in paths:
        for part in stet_parts(path):
            if not isinstance(part, str) and part not in blanks:
                label = valid(part.label).replace("#", "")
                counts[label] = counts.get(label, 0) + 1
                name = label if counts[label] == 1 else f"{label}#{counts[label]}"
                blanks[part] = Blank(name, *SHAPES[part.kind])
    return blanks


def valid(text):
    """A Python string may hold half of a surrogate pair, which Stet's text can't."""
    return text.encode("utf-8", "backslashreplace").decode("utf-8")
