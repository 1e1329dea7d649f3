"""Formatting, and the methods of str, on text that has blanks in it."""
import re
import string
from functools import partial

from . import endings, paths, ranges, searches
from .values import (
    MAX_PATH, Constant, Items, Kind, Mapping, Sections, Text, Unknown, as_text, derive, has_open_depth, is_number,
    label_of, literal, text,
)

# Formats that give only digits, a sign and a point. A width with no 0 before it would add spaces.
NUMBER_FORMAT = re.compile(r"(0\d+)?(\.\d+)?[df]")
PERCENT_FIELD = re.compile(r"%(?:\((\w+)\))?([-+ #0]*\d*(?:\.\d*)?)l?([a-zA-Z%])")
HUGE_WIDTH = re.compile(r"\d{5}")

# Methods that return a str, and whose result depends only on their arguments.
PURE_METHODS = {
    "upper", "lower", "title", "capitalize", "casefold", "strip", "lstrip", "rstrip", "zfill", "rjust", "ljust",
    "replace", "removeprefix", "removesuffix",
}
SPLITTING_METHODS = {"split", "rsplit", "partition", "rpartition"}


def plain(value):
    """The Python object that a value is known to be. Raises ValueError if it isn't known."""
    if isinstance(value, Constant):
        return value.value
    if literal(value) is None:
        raise ValueError("the value has blanks")
    return literal(value)


def formatted(value, spec, conversion=None):
    """What format() would give. The spec is None if it has blanks itself."""
    if spec is None or conversion not in (None, "s") or HUGE_WIDTH.search(spec):
        return as_text(Unknown(label_of(value), sources=[value]))
    if spec in ("", "s") or (spec == "d" and is_number(value)):
        return as_text(value)
    try:
        return text(format(plain(value), spec))
    except (ValueError, TypeError, OverflowError):
        kind = Kind.NUMBER if NUMBER_FORMAT.fullmatch(spec) else Kind.TEXT
        result = derive(value, ("format", spec), f"{label_of(value)}:{spec}", kind)
        result.may_have_folders |= "/" in spec
        return as_text(ranges.computed(result, format, value, spec))


def percent(template, values):
    """template % values"""
    position = 0

    def field(key, flags, letter):
        nonlocal position
        if letter == "%":
            return "%"
        position += 1
        if key:
            value = values.entries.get(text(key)) if isinstance(values, Mapping) else None
            value = value or derive(values, ("item", text(key)), key)
        elif isinstance(values, Items):
            value = values.items[position - 1] if position <= len(values.items) else Unknown("value", sources=[values])
        else:
            value = values if count == 1 else derive(values, ("item", Constant(position - 1)), "item")
        try:
            if not HUGE_WIDTH.search(flags):
                return f"%{flags}{letter}" % plain(value)
        except (ValueError, TypeError, OverflowError):
            pass
        return formatted(value, flags + ("d" if letter in "iu" else letter))

    count = sum(letter != "%" for part in template.fixed for _, _, letter in PERCENT_FIELD.findall(part))
    pieces = []
    for part in template.parts:
        first, *rest = PERCENT_FIELD.split(part) if isinstance(part, str) else [part]
        pieces.append(first)
        for at in range(0, len(rest), 4):
            pieces += [field(*rest[at:at + 3]), rest[at + 3]]
    return text(*pieces)


def format_fields(template, arguments):
    """template.format(...)"""
    pieces, position, hidden = [], 0, {}
    for part in template.parts:
        fields = string.Formatter().parse(part) if isinstance(part, str) else [(part, None, None, None)]
        for before, field, spec, conversion in fields:
            pieces.append(before)
            if field is None:
                continue
            name, path = re.fullmatch(r"([^.\[]*)(.*)", field, re.DOTALL).groups()
            if name == "":
                name, position = str(position), position + 1
            value = arguments.get(int(name)) if name.isdecimal() else arguments.named.get(name)
            value = value or hidden.setdefault(name, Unknown(name, sources=arguments.values()))
            if path:
                value = derive(value, ("field", path), label_of(value) + path)
            pieces.append(formatted(value, None if "{" in spec else spec, conversion))
    return text(*pieces)


def sliced(whole, start, stop):
    """whole[start:stop], or None if a cut falls in a blank. A bound that's left out is None."""
    if not whole.blanks:
        return text(literal(whole)[start:stop])
    first, *middle, last = ["", *whole.parts, ""]
    if isinstance(middle[0], str):
        first = middle.pop(0)
    if isinstance(middle[-1], str):
        last = middle.pop()
    if 0 <= (start or 0) <= len(first) and (stop is None or -len(last) <= stop < 0):
        return text(first[start:], *middle, last[:stop])
    return None


def edited(whole, name, words):
    """The result of a method on text with blanks, or None if the blanks could change it.

    An extension, or a word that's in the fixed text, is taken not to be in the blanks as well.
    """
    match name, words:
        case ("replace", [old, ""]) | ("removeprefix", [old]) if old[-1:] == "/" and paths.is_folders(whole.parts[-1]):
            return None  # A walk's first folder lacks that slash.
        case "split", ["/"] if has_open_depth(whole):
            return Sections(paths.split(whole, "/"))
        case "rsplit", ["/", 1] if paths.is_folders(whole.parts[-1]):
            return Items([paths.parent(whole), paths.base_name(whole)])
        case "replace", [old, new] if len(old) > 1 and any(old in part for part in whole.fixed):
            return text(*(part.replace(old, new) if isinstance(part, str) else part for part in whole.parts))
        case "replace", ["\\", "/"]:
            return paths.as_path(whole)
        case "removesuffix", [end] if end and isinstance(whole.parts[-1], str) and whole.parts[-1].endswith(end):
            return sliced(whole, None, -len(end))
        case "removeprefix", [start] if isinstance(whole.parts[0], str) and whole.parts[0].startswith(start):
            return sliced(whole, len(start), None)
        case "split", [separator] if separator in ("/", ".") and any(separator in part for part in whole.fixed):
            return Items(paths.split(whole, separator))
        case "rsplit", [separator, 1] if separator in ("/", ".") and any(separator in part for part in whole.fixed):
            *before, last = paths.split(whole, separator)
            return Items([paths.joined_by(separator, before), last])
    return None


def known_to_have(value, method, affix):
    """What's known of a value once value.startswith(affix) or value.endswith(affix) has been true."""
    if not isinstance(value, (Text, Unknown)) or not literal(affix) or not as_text(value).parts:
        return value
    parts = list(as_text(value).parts)
    at = 0 if method == "startswith" else -1
    if isinstance(parts[at], str) or parts[at].kind not in (Kind.TEXT, Kind.WILDCARD):
        return value
    # The rest is part of the blank that it came from, and belongs to the same turn of a loop.
    before, after = (affix.parts, ()) if at == 0 else ((), affix.parts)
    rest = searches.cut_from(searches.Cut(parts[at], (method, affix), before, after), "*", Kind.WILDCARD)
    parts[at] = text(affix, rest) if at == 0 else text(rest, affix)
    return text(*parts)


def run_method(name, receiver, *words):
    if len(receiver) > MAX_PATH or any(isinstance(word, int) and word > 1000 for word in words):
        raise ValueError("the result may be huge")
    return getattr(receiver, name)(*words)


def call_method(receiver, name, arguments):
    """Returns None if it isn't one of the methods of str that are followed."""
    whole, first = as_text(receiver), arguments.get(0)
    if name == "format" and isinstance(receiver, Text):
        try:
            return format_fields(whole, arguments)
        except ValueError:
            return derive(whole, (object(), *arguments.values()), "text")
    is_uncounted = isinstance(first, Sections) and not first.is_sure(None, None) and literal(whole) not in ("/", "\\")
    if name == "join" and isinstance(first, Items) and first.is_exact and not is_uncounted:
        return paths.joined_by(whole, map(as_text, first.items))
    if name == "join" and isinstance(receiver, Text):
        return Unknown("joined", may_have_folders="/" in "".join(whole.fixed), sources=[whole, first])
    if result := endings.call_method(whole, name, arguments):
        return result
    if name not in PURE_METHODS | SPLITTING_METHODS:
        return None
    try:
        words = [plain(argument) for argument in arguments.positional]
        if arguments.named:
            raise ValueError("the arguments are unusual")
        if not whole.blanks:
            result = run_method(name, literal(whole), *words)
            return text(result) if isinstance(result, str) else Items(map(text, result))
        if result := edited(whole, name, words):
            return result
    except (ValueError, TypeError):
        pass
    kind = Kind.NUMBER if name == "zfill" and is_number(receiver) else Kind.TEXT
    operation = (name, *arguments.positional, *arguments.named.items())
    if name in PURE_METHODS and len(whole.parts) == 1 and has_open_depth(whole):
        return text(paths.other_folders(whole, ("edited", *operation)))  # It may still be no folder at all.
    result = derive(whole, operation, f"{label_of(whole)}.{name}()", kind)
    if arguments.named:
        return result
    return ranges.computed(result, partial(run_method, name), whole, *arguments.positional)
