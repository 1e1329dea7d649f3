"""What calls to Python's own functions and to libraries do with files."""
from . import strings
from .values import Kind, OpenFile, Text, Unknown, as_text, derive, integer, label_of, literal, text


def open_file(trace, name, mode):
    letters = literal(mode)
    if letters is None or letters.startswith("r"):
        trace.read(name)
    if letters is None or not letters.startswith("r") or "+" in letters:
        trace.write(name)
    return OpenFile()


def call_function(trace, name, arguments):
    if name == "open":
        return open_file(trace, arguments.get(0, "file") or Unknown("file"), arguments.get(1, "mode") or text("r"))
    first = arguments.get(0)
    if name == "str" and first:
        return as_text(first)
    if name == "format" and first:
        return strings.formatted(first, literal(arguments.get(1) or text()))
    if name == "int" and integer(first) is not None:
        return first
    if name in ("int", "float", "round", "abs", "len") and first:
        return derive(first, (name, arguments.get(1)), label_of(first), Kind.NUMBER)
    return Unknown(name)


def call_method(trace, receiver, name, arguments):
    if isinstance(receiver, (Text, Unknown)) and (result := strings.call_method(receiver, name, arguments)):
        return result
    return Unknown(name)
