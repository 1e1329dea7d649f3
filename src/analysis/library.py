"""What calls to Python's own functions and to libraries do with files."""
from dataclasses import dataclass

from .values import OpenFile, Unknown, literal, text


@dataclass
class Arguments:
    positional: list
    named: dict

    def get(self, position, *names):
        if position < len(self.positional):
            return self.positional[position]
        return next((self.named[name] for name in names if name in self.named), None)


def open_file(trace, name, mode):
    letters = literal(mode)
    if letters is None or letters.startswith("r"):
        trace.read(name)
    if letters is None or not letters.startswith("r") or "+" in letters:
        trace.write(name)
    return OpenFile()


def call_function(trace, name, arguments):
    if name == "open":
        return open_file(trace, arguments.get(0, "file") or Unknown("file"), arguments.get(1, "mode") or text("r"))
    return Unknown(name)
