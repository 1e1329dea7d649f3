"""Works out all that's told of a script's reads and writes, once it has been followed."""
from typing import NamedTuple

from . import boreholes, paths, ranges, ties
from .values import Kind


class Summary(NamedTuple):
    accesses: list = ()  # In the order in which the script would reach them.
    boreholes: list = ()  # Those of each access.
    ranges: list = ()  # The ranges that say which boreholes count.
    listings: list = ()  # The searches that no access accounts for.


def summarize(trace):
    accesses, speller = ties.tied(trace.accesses.values())
    origins = [boreholes.Origins(access, speller.sought_by(access)) for access in accesses]
    origins = [each for each in origins if not each.skips_every_number]
    accesses = [each.access for each in origins]
    widen_leading_folders([paths.from_top(access.path)[0].parts for access in accesses])

    found = boreholes.work_out(origins)
    listings = list(boreholes.listings_among(trace.searches, found, speller))
    looped = [[access, *own.unopened] for access, own in zip(accesses, found) if access.loops]
    counting = ranges.counting(blank for own in looped for each in own for blank in each.path.blanks)
    return Summary(accesses, found, counting, listings)


def widen_leading_folders(names):
    """A blank that's only ever the first folder of a name, as in {out}/log.csv, may be any path."""
    leading, elsewhere = set(), set()
    for parts in names:
        for at, part in enumerate(parts):
            if not isinstance(part, str) and part.kind is Kind.TEXT and not part.search:
                (leading if at == 0 and paths.starts_with_slash(parts[1:]) else elsewhere).add(part)
    for blank in leading - elsewhere:
        blank.kind = Kind.FOLDERS
