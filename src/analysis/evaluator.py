"""Follows a script's statements in order, with blanks in place of what only a run could tell."""
import ast
import warnings

from . import library
from .trace import Trace
from .values import Constant, External, Text, Unknown, as_text, derive, name_after, text


def trace_scripts(sources):
    """Gives each script's name and Trace. `sources` has each one's bytes, by its name."""
    for script, code in sources.items():
        trace = Trace()
        try:
            Evaluator(trace).run(parse(code).body)
        except SyntaxError as error:
            trace.line = error.lineno or None
            trace.doubt(f"can't be parsed: {error.msg}")
        except (RecursionError, MemoryError):
            trace.doubt("is nested too deeply to follow")
        yield script, trace


def parse(code):
    with warnings.catch_warnings():
        warnings.simplefilter("ignore")
        try:
            return ast.parse(code)
        except ValueError as error:
            raise SyntaxError(str(error)) from error


class Evaluator(ast.NodeVisitor):
    """Visiting an expression returns its value."""

    def __init__(self, trace):
        self.trace = trace
        self.variables = {}

    def run(self, statements):
        for statement in statements:
            self.visit(statement)

    def generic_visit(self, node):
        super().generic_visit(node)
        return Unknown("value")

    # Variables

    def assign(self, target, value):
        if isinstance(target, ast.Name):
            name_after(value, target.id)
            self.variables[target.id] = value

    def visit_Assign(self, node):
        value = self.visit(node.value)
        for target in node.targets:
            self.assign(target, value)

    def visit_Name(self, node):
        return self.variables.get(node.id) or External(node.id)

    # Expressions

    def visit_Constant(self, node):
        if isinstance(node.value, bytes):
            return text(node.value.decode("utf-8", "replace"))
        return text(node.value) if isinstance(node.value, str) else Constant(node.value)

    def visit_BinOp(self, node):
        left, right = self.visit(node.left), self.visit(node.right)
        if isinstance(node.op, ast.Add) and (isinstance(left, Text) or isinstance(right, Text)):
            return text(as_text(left), as_text(right))
        return derive(left, (type(node.op), right), "value")

    def visit_Call(self, node):
        function = self.visit(node.func)
        arguments = library.Arguments(
            [self.visit(argument) for argument in node.args],
            {keyword.arg: self.visit(keyword.value) for keyword in node.keywords},
        )
        self.trace.line = node.lineno
        if isinstance(function, External):
            return library.call_function(self.trace, function.name, arguments)
        return Unknown("value")
