"""Finds the names that a later change may give a line, in its loop's next turn or when a library calls it back.

A script is followed with each loop's body taken once, and each callback taken as it's handed over. If something
that one of those looked at may have changed since, the script is followed a second time, looking ahead: such a loop
is repeated, and each callback is called again at the end. That run is only used to report the lines with new names.
"""
import re
from dataclasses import dataclass

from . import containers, files, paths
from .definitions import Class, Function, Instance, Method, Scope
from .values import Choice, Constant, Items, Kind, Mapping, Text, Unknown, has_folders, literal, members, options

# The calls that are done with a function by the time they return, by the last part of their name.
CALL_AT_ONCE = {
    "agg", "aggregate", "apply", "applymap", "groupby", "map", "max", "min", "pipe", "reduce", "sort", "sorted",
    "starmap", "sub", "subn", "transform",
}


class Lookout:
    """What one run through a script has seen that bears on later changes."""

    def __init__(self, looks_ahead):
        self.looks_ahead = looks_ahead
        self.may_miss_changes = False  # Whether it was followed to its end, and needs a run that looks ahead.
        self.chances = 0  # How often it has used a file's name, or has skipped code that may use one.
        self.names = {}  # The paths that each line has used, for each way to use them.

    def note_use(self, line, verb, names):
        self.chances += 1
        if verb:
            self.names.setdefault((line, verb), set()).update(names)


def held(owner, name=None):
    """The values that may be in a list or a dict, or in a variable or a field, by their key."""
    match owner:
        case Items():
            return {None: tuple(owner.items)}
        case Mapping():
            return {key: options(value) for key, value in owner.entries.items()}
        case Scope():
            return {None: options(owner.variables.get(name))}
        case Class():
            return {None: options(owner.member(name))}
    return {None: options(owner.derived.get((owner, ("attribute", name))))}


def inside(value):
    """What's in a choice, a list, a dict or an object."""
    return value.fields.variables.values() if isinstance(value, Instance) else members(value)


def sketch(value, depth=3):
    """A value's form, whichever blanks are in it."""
    match value:
        case Text():
            return sample(value)
        case Unknown():
            return value.kind, value.may_have_folders
        case Choice() | Items() | Mapping() | Instance():
            return depth and frozenset(sketch(each, depth - 1) for each in inside(value))
        case Function() | Method():
            return getattr(value, "function", value).node
    return value


def has_any(test, values, depth=3):
    return any(test(each) or (depth and has_any(test, inside(each), depth - 1)) for each in values)


@dataclass
class Change:
    """A place that has come to hold values of a new form."""

    owner: object
    name: str
    key: object
    gained: list
    is_to_copy: bool

    @property
    def place(self):
        """All of a dict's keys that aren't known are one place."""
        return self.owner, self.name, self.key if containers.is_known(self.key) else None

    def matters(self, may_use_file, turn):
        """Whether it's worth another turn. After the first, only a change to some text or a function may be."""
        def is_telling(value):
            if isinstance(value, Text):
                return bool(value.fixed) if may_use_file else has_folders(value) or files.is_file_name(value)
            return isinstance(value, (Function, Method))

        return (may_use_file and turn == 1) or has_any(is_telling, self.gained)


class Watch:
    """What one turn of a loop has looked at, as it was when it first did."""

    def __init__(self, born, is_repeat):
        self.born = born  # When the loop began. What it has made since is new in each turn.
        self.is_repeat = is_repeat
        self.seen = {}
        self.own = set()  # The fields of its own item, if that stands for many. The next turn has another.
        self.is_open = True

    def look(self, owner, name=None):
        born = owner.serial if isinstance(owner, Unknown) else getattr(owner, "born", -1)
        if self.is_open and (born < self.born or self.is_copy(owner)) and (owner, name) not in self.seen:
            self.seen[owner, name] = held(owner, name)

    def start(self, items, is_exact):
        """Takes note of what the loop goes through."""
        if is_exact:
            # Each of its turns is followed, so all that can be missed is a list that grows on the way.
            self.seen = {place: old for place, old in self.seen.items() if isinstance(place[0], Items)}
            self.is_open = False
        self.own = {item.fields for item in items if isinstance(item, Instance) and item.turns}

    def is_copy(self, owner):
        """Whether it's this turn's own copy of an item that stands for many."""
        return getattr(owner, "original", None) is not None and owner.born > self.born

    def changes(self):
        for (owner, name), old in self.seen.items():
            for key, values in held(owner, name).items() if owner not in self.own else []:
                if values != old.get(key):
                    before = set(old.get(key, ()))
                    forms = {sketch(each) for each in before}
                    if gained := [each for each in values if each not in before and sketch(each) not in forms]:
                        yield Change(owner, name, key, gained, self.is_copy(owner))


def is_covered(value, blank):
    """Whether the blank that stands for a variable's earlier values says all there is to say of this one."""
    def is_like_blank(option):
        is_open = isinstance(option, (Text, Unknown)) and literal(option) is None
        return is_open and (blank.may_have_folders or not has_folders(option))

    return all(isinstance(option, Constant) or is_like_blank(option) for option in options(value))


def sample(path):
    """A name that fits the path, and that only fits another if it leaves as much open."""
    fillings = {Kind.NUMBER: "\2", Kind.FOLDERS: "\1/\1"}
    return "".join(part if isinstance(part, str) else fillings.get(part.kind, "\1") for part in path.parts)


def expression_for(path):
    fillings = {Kind.NUMBER: r"[-.0-9\x02]+", Kind.FOLDERS: "(.*/)?"}
    parts = paths.absorb_slashes(path.parts)
    pieces = [re.escape(part) if isinstance(part, str) else fillings.get(part.kind, "[^/]*") for part in parts]
    return "".join(piece for piece, last in zip(pieces, [None, *pieces]) if piece != last)


def is_new(name, known):
    """A name with no blank is new even if it fits a pattern, since that wouldn't tell that its file was lost."""
    return not name.blanks or not any(re.fullmatch(expression_for(each), sample(name), re.DOTALL) for each in known)


def report_new_names(trace, ahead):
    """Adds a doubt about each line that the run which looked ahead gave a name that it didn't have before."""
    for (line, verb), names in ahead.lookout.names.items():
        known = trace.lookout.names.get((line, verb), ())
        samples = set(map(sample, known))
        if any(sample(name) not in samples and is_new(name, known) for name in names):
            trace.line = line
            trace.doubt(f"{verb} whose name can't be worked out")
    for line, message in ahead.doubts:
        trace.line = line
        trace.doubt(message)
