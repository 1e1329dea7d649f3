"""The Python side of reader.stet, which puts the analysis into Stet's types."""
from stet import Alphabet, Blank, Direction, Doubt, Extent, Finding, Part, Reading

from analysis.evaluator import trace_scripts
from analysis.values import Kind

SHAPES = {
    Kind.TEXT: (Alphabet("name"), Extent.one_or_more),
    Kind.NUMBER: (Alphabet.number, Extent.one_or_more),
    Kind.WILDCARD: (Alphabet("name"), Extent.zero_or_more),
    Kind.CHARACTER: (Alphabet("name"), Extent.one),
    Kind.FOLDERS: (Alphabet.path, Extent.folders),
}


def read_all(sources):
    traces = trace_scripts({source.name: source.code for source in sources})
    return [to_reading(script, trace) for script, trace in traces]


def to_reading(script, trace):
    accesses = trace.finish()
    blanks = name_blanks(accesses)
    findings = [
        Finding(
            Direction.writes if access.is_write else Direction.reads,
            access.line,
            [Part.text(valid(part)) if isinstance(part, str) else Part.blank(blanks[part]) for part in access.parts],
            access.is_outside,
            [blanks[blank] for blank in access.searched],
        )
        for access in accesses
    ]
    return Reading(script, findings, [Doubt(line, valid(message)) for line, message in trace.doubts])


def name_blanks(accesses):
    """Stet tells blanks apart by name, so a second blank that's called hole becomes hole#2."""
    blanks, counts = {}, {}
    for access in accesses:
        for part in access.parts:
            if not isinstance(part, str) and part not in blanks:
                label = valid(part.label).replace("#", "")
                counts[label] = counts.get(label, 0) + 1
                name = label if counts[label] == 1 else f"{label}#{counts[label]}"
                blanks[part] = Blank(name, *SHAPES[part.kind])
    return blanks


def valid(text):
    """A Python string may hold half of a surrogate pair, which Stet's text can't."""
    return text.encode("utf-8", "backslashreplace").decode("utf-8")
