"""What an expression may stand for, when the script isn't run."""
import enum
import functools
import itertools
from dataclasses import dataclass, field

from . import budget, sieves

# No system has a longer path. A longer string is forgotten, or one that keeps doubling would fill the memory.
MAX_PATH = 4096

# Beyond this many possibilities, a value becomes a blank, which covers them all.
MAX_OPTIONS = 64

serials = itertools.count()


class Kind(enum.Enum):
    TEXT = enum.auto()
    NUMBER = enum.auto()
    WILDCARD = enum.auto()  # a glob's *
    CHARACTER = enum.auto()  # a glob's ? or [...]
    FOLDERS = enum.auto()  # a glob's **
    ENDING = enum.auto()  # a found name's last dot and what follows it, if it has one
    EXTENSION = enum.auto()  # what follows that dot
    LETTER = enum.auto()  # one character of that


class Unknown:
    """A value that only a run could tell. In a file name it's a blank, and each object is a different one."""

    def __init__(self, label, kind=Kind.TEXT, may_have_folders=False, sources=()):
        self.label = label
        self.kind = kind
        self.may_have_folders = may_have_folders
        self.is_named = False
        self.serial = next(serials)
        self.derived = {}
        self.search = None  # The search that found it, or that found the name it was cut from. See searches.py.
        self.cut = None
        self.skipped = ()  # The shapes that its search passes over, for the name that it starts or each of its folders.
        self.numbering = None  # What it is for each number of a range, if it's made from one. See ranges.py.
        self.made_from = None  # The value and the operation that gave it, if it's derived.
        self.sources = list(sources)  # The values that it may have been made from. What's read from a file has none.

    @property
    def giver(self):
        """Its search, or its turn through a range, if it has either. A test of it is put down to that."""
        return self.search or (self.numbering and self.numbering.turn)


class Tested(Unknown):
    """A found or numbered blank, as it's known where it has passed some tests. In a file name it's the same blank."""

    def __init__(self, blank, sieve):
        self.blank = blank
        self.sieve = sieve

    def __getattr__(self, name):
        return getattr(self.blank, name)


@dataclass(frozen=True)
class Text:
    """A string or a path. Each part is a str or an Unknown, and no two strs are side by side."""

    parts: tuple

    @property
    def fixed(self):
        return [part for part in self.parts if isinstance(part, str)]

    @property
    def blanks(self):
        return [part for part in self.parts if isinstance(part, Unknown)]


@dataclass(frozen=True)
class Constant:
    """A number, a bool or None."""

    value: object


@dataclass(frozen=True)
class External:
    """Something from a library, by its full name, such as os.path.join."""

    name: str

    @functools.cached_property
    def blank(self):
        """What it is in a file's name."""
        return Unknown(self.name)


@dataclass(frozen=True)
class OpenFile:
    """A file that's been recorded already, as it was opened."""

    readable: object = None  # Its path, if it was opened to add to it, and may be read as well.


@dataclass(frozen=True)
class Choice:
    """One of several values, as after an if. None of them is a Choice itself."""

    options: tuple
    # If it's worked out from other choices: for an option, the way that each of those must have gone, by its key.
    causes: dict = field(default_factory=dict, compare=False)
    key: object = field(default_factory=object, compare=False)

    def cause_of(self, option):
        return self.causes.get(option) or {self.key: option}


class Items:
    """A list, a tuple or a set. Unless it's exact, the order is unknown, and an item may stand for many."""

    def __init__(self, items):
        self.items = list(items)
        self.is_exact = True
        self.numbers = None  # Just the numbers that it has, if they're known though it isn't exact.
        self.folder = None  # The absolute path that it has all the names in, if it's a plain listing.
        self.original = None  # The item that it's one turn's copy of, if any. See containers.afresh.
        self.born = next(serials)


class Sections(Items):
    """A path, split at its slashes. An item that's a blank for folders stands for any number of items."""

    def is_sure(self, start, stop):
        """Whether each item in this slice is just one."""
        return not any(map(has_open_depth, self.items[start:stop]))


class Mapping:
    """A dict. A key that has blanks may stand for many."""

    def __init__(self, entries):
        self.entries = dict(entries)
        self.given = set(self.entries)  # The keys that it's had from the start, and can't have lost.
        self.original = None  # As for Items.
        self.born = next(serials)


@dataclass
class Arguments:
    positional: list
    named: dict

    def get(self, position, *names):
        if position < len(self.positional):
            return self.positional[position]
        return next((self.named[name] for name in names if name in self.named), None)

    def values(self):
        return [*self.positional, *self.named.values()]

    def contents(self):
        """The values, and all that's in their options, lists and dicts."""
        found = list(dict.fromkeys(self.values()))
        seen = set(found)
        for value in found:
            inner = members(value)
            budget.spend(len(inner) // 16)
            found += [each for each in dict.fromkeys(inner) if each not in seen]
            seen.update(inner)
        return found

    def for_each(self, function):
        """Calls the function with each combination of the arguments' options."""
        count = len(self.positional)
        return for_each(
            lambda *values: function(Arguments(list(values[:count]), dict(zip(self.named, values[count:])))),
            *self.values(),
        )


NONE = Constant(None)


def text(*pieces):
    """Joins strs, Unknowns and Texts."""
    parts = []
    for piece in pieces:
        for part in piece.parts if isinstance(piece, Text) else [piece]:
            if isinstance(part, str) and parts and isinstance(parts[-1], str):
                parts[-1] += part
            elif part != "":
                parts.append(part)
    budget.spend(len(pieces) + len(parts))
    if sum(len(part) if isinstance(part, str) else 1 for part in parts) > MAX_PATH:
        return text(Unknown("text", Kind.FOLDERS), "/", Unknown("text", sources=parts))
    return Text(tuple(parts))


def symbols(parts):
    """Each character and each blank."""
    return [symbol for part in parts for symbol in (part if isinstance(part, str) else [part])]


def tested(value, known):
    """The value, carrying what's known of its found names wherever it's stored or passed."""
    match value:
        case Choice(choices) if known:
            return following(value, [tested(option, known) for option in choices])
        case Text(parts) if known:
            return Text(tuple(tested(part, known) for part in parts))
        case Unknown(giver=giver) if giver in known:
            sieve = sieves.both(value.sieve, known[giver]) if isinstance(value, Tested) else known[giver]
            return value.derived.setdefault(("tested", sieve), Tested(untested(value), sieve))
    return value


def untested(value):
    if isinstance(value, Text) and any(isinstance(part, Tested) for part in value.parts):
        return Text(tuple(map(untested, value.parts)))
    return value.blank if isinstance(value, Tested) else value


def known_of(value):
    """What a Text carries."""
    return sieves.all_known({part.giver: part.sieve} for part in value.parts if isinstance(part, Tested))


def options(value):
    return value.options if isinstance(value, Choice) else (value,)


def members(value):
    match value:
        case Choice(options=inner) | Items(items=inner):
            return inner
        case Mapping():
            return value.entries.values()
    return ()


def set_options(value):
    return [option for option in options(value) if option != NONE]


def any_of(values):
    values = list(values)
    if len(values) == 1:
        return values[0]
    distinct = tuple(dict.fromkeys(option for value in values for option in options(value)))
    budget.spend(len(distinct))
    if len(distinct) > MAX_OPTIONS:
        return blurred(Choice(distinct))
    if not distinct:
        return Unknown("value")
    return distinct[0] if len(distinct) == 1 else Choice(distinct)


def blurred(choice):
    return Unknown("value", may_have_folders=any(map(has_folders, choice.options)), sources=choice.options)


def caused(results):
    """One of the results, each of which comes with the way that some choices must have gone to give it."""
    causes = {}
    for result, cause in results:
        for option in options(result):
            causes[option] = dict(causes.get(option, cause).items() & cause.items())
    merged = any_of(causes)
    return Choice(merged.options, causes) if isinstance(merged, Choice) else merged


def following(choice, results):
    """One of the results, which has one for each of the choice's options."""
    return caused(zip(results, map(choice.cause_of, choice.options)))


def combinations(values):
    """Each way to take an option of every value, with its cause. Is None if there are too many.

    A choice goes the same way wherever it's used, so {kind}/{kind}.csv is never wet/dry.csv.
    """
    rows = [((), {})]
    for value in values:
        ways = [(value, {})]
        if isinstance(value, Choice):
            ways = [(option, value.cause_of(option)) for option in set_options(value)]
        budget.spend(len(rows) * len(ways) // 4 + len(rows))
        rows = [
            ((*row, option), cause | own)
            for row, cause in rows
            for option, own in ways
            if all(cause.get(key, way) == way for key, way in own.items())
        ]
        if len(rows) > MAX_OPTIONS:
            return None
    return rows


def for_each(function, *values):
    """Calls the function with each combination of the values' options.

    None is left out of a choice, since it's there to say that the value hasn't been set yet.
    """
    if not any(isinstance(value, Choice) for value in values):
        return function(*values)
    while (rows := combinations(values)) is None:
        widest = max(values, key=lambda value: len(options(value)))
        blank = blurred(widest)
        values = [blank if value is widest else value for value in values]
    return caused([(function(*row), cause) for row, cause in rows])


def spread(value):
    """Turns a tuple of choices into a choice of tuples."""
    if isinstance(value, Items) and value.is_exact and any(isinstance(item, Choice) for item in value.items):
        return for_each(lambda *items: Items(items), *value.items)
    return value


def literal(value):
    """The str that a value is known to be, or None."""
    return "".join(value.parts) if isinstance(value, Text) and not value.blanks else None


def integer(value):
    """The int that a value is known to be, or None."""
    return value.value if isinstance(value, Constant) and isinstance(value.value, int) else None


def is_number(value):
    if isinstance(value, Text) and len(value.parts) == 1:
        value = value.parts[0]
    if isinstance(value, Constant):
        return isinstance(value.value, (int, float))
    return isinstance(value, Unknown) and value.kind is Kind.NUMBER


def as_text(value):
    """What str() would give."""
    match value:
        case Text():
            return value
        case Constant(constant):
            return text(str(constant))
        case Unknown(may_have_folders=True):
            return text(derive(value, "folders", value.label, Kind.FOLDERS), "/", value)
        case Unknown():
            return text(value)
        case Choice():
            return as_text(blurred(value))
        case External():
            return text(value.blank)
    return text(Unknown("text", sources=[value]))


def has_open_depth(value):
    return isinstance(value, Text) and any(blank.kind is Kind.FOLDERS for blank in value.blanks)


def has_folders(value):
    if isinstance(value, Text):
        return any("/" in part or "\\" in part for part in value.fixed) or has_open_depth(value)
    return isinstance(value, Unknown) and value.may_have_folders


def derive(value, operation, label, kind=Kind.TEXT):
    """The result of an operation that can't be worked out. Doing it again gives the same blank."""
    value = value.blank if isinstance(value, External) else value
    value, operation = untested(value), tuple(map(untested, operation)) if isinstance(operation, tuple) else operation
    result = Unknown(label, kind, may_have_folders=kind is Kind.TEXT and has_folders(value), sources=[value, operation])
    result.made_from = (value, operation)
    sources = value.blanks if isinstance(value, Text) else [value]
    if not sources or not isinstance(sources[-1], Unknown):
        return result
    result.serial = max(source.serial for source in sources)
    return sources[-1].derived.setdefault((value, operation), result)


def label_of(value):
    """A name for a blank that's made from this value."""
    blanks = as_text(value).blanks
    return blanks[-1].label if blanks else "text"


def name_after(value, variable):
    """A blank is called after the first variable that holds it."""
    if isinstance(value, Choice) and all(isinstance(each, Text) and len(each.parts) == 1 for each in value.options):
        for blank in (blank for each in value.options for blank in each.blanks if blank.search):
            name_after(text(blank), variable)
    if isinstance(value, Text) and len(value.parts) == 1:
        value = untested(value.parts[0])
    if isinstance(value, Unknown) and not value.is_named:
        value.label, value.is_named = variable, True
