"""Follows a script's statements in order, with blanks in place of what only a run could tell."""
import ast
import warnings

from . import library, operators, paths, strings
from .trace import Trace
from .values import NONE, Arguments, Constant, External, Items, Text, Unknown, derive, literal, name_after, text


def trace_scripts(sources):
    """Gives each script's name and Trace. `sources` has each one's bytes, by its name."""
    for script, code in sources.items():
        trace = Trace()
        try:
            Evaluator(script, trace).run(parse(code).body)
        except SyntaxError as error:
            trace.line = error.lineno or None
            trace.doubt(f"can't be parsed: {error.msg}")
        except (RecursionError, MemoryError):
            trace.doubt("is nested too deeply to follow")
        yield script, trace


def parse(code):
    with warnings.catch_warnings():
        warnings.simplefilter("ignore")
        try:
            return ast.parse(code)
        except ValueError as error:
            raise SyntaxError(str(error)) from error


class Evaluator(ast.NodeVisitor):
    """Visiting an expression returns its value."""

    def __init__(self, script, trace):
        self.trace = trace
        self.variables = {"__file__": text(paths.TOP, "/", script)}
        self.star_imports = []
        self.from_libraries = {}  # So that sys.argv[1] is the same blank each time.

    def run(self, statements):
        for statement in statements:
            self.visit(statement)

    def generic_visit(self, node):
        super().generic_visit(node)
        return Unknown("value")

    # Variables

    def assign(self, target, value):
        if isinstance(target, ast.Name):
            name_after(value, target.id)
            self.variables[target.id] = value
        elif isinstance(target, (ast.Tuple, ast.List)):
            self.unpack(target.elts, value)

    def unpack(self, targets, value):
        is_after_star = False
        for at, target in enumerate(targets):
            if isinstance(target, ast.Starred):
                is_after_star = True
                self.assign(target.value, Unknown("rest"))
            else:
                self.assign(target, operators.item(value, Constant(at - len(targets) if is_after_star else at)))

    def visit_Assign(self, node):
        value = self.visit(node.value)
        for target in node.targets:
            self.assign(target, value)

    def visit_AnnAssign(self, node):
        if node.value:
            self.assign(node.target, self.visit(node.value))

    def visit_AugAssign(self, node):
        self.assign(node.target, operators.binary(type(node.op), self.visit(node.target), self.visit(node.value)))

    def visit_NamedExpr(self, node):
        value = self.visit(node.value)
        self.assign(node.target, value)
        return value

    def visit_Name(self, node):
        return self.variables.get(node.id) or library.unbound(node.id, self.star_imports)

    def visit_Import(self, node):
        for alias in node.names:
            name = alias.name if alias.asname else alias.name.partition(".")[0]
            self.variables[alias.asname or name] = External(name)

    def visit_ImportFrom(self, node):
        for alias in node.names:
            if alias.name == "*":
                self.star_imports.append(node.module)
            else:
                self.variables[alias.asname or alias.name] = self.attribute(External(node.module), alias.name)

    def visit_withitem(self, node):
        value = self.visit(node.context_expr)
        if node.optional_vars:
            self.assign(node.optional_vars, value)

    # Expressions

    def visit_Constant(self, node):
        if isinstance(node.value, bytes):
            return text(node.value.decode("utf-8", "replace"))
        return text(node.value) if isinstance(node.value, str) else Constant(node.value)

    def visit_JoinedStr(self, node):
        return text(*map(self.visit, node.values))

    def visit_FormattedValue(self, node):
        value = self.visit(node.value)
        spec = self.visit(node.format_spec) if node.format_spec else text()
        return strings.formatted(value, literal(spec), None if node.conversion < 0 else chr(node.conversion))

    def visit_Tuple(self, node):
        return Items(map(self.visit, node.elts))

    visit_List = visit_Set = visit_Tuple

    def visit_BinOp(self, node):
        return operators.binary(type(node.op), self.visit(node.left), self.visit(node.right))

    def visit_UnaryOp(self, node):
        value = self.visit(node.operand)
        return operators.binary(ast.Sub, Constant(0), value) if isinstance(node.op, ast.USub) else Unknown("value")

    def visit_Subscript(self, node):
        container = self.visit(node.value)
        if isinstance(node.slice, ast.Slice):
            bounds = [self.visit(each) if each else NONE for each in (node.slice.lower, node.slice.upper, node.slice.step)]
            return operators.sliced(container, *bounds)
        return operators.item(container, self.visit(node.slice))

    def visit_Attribute(self, node):
        return self.attribute(self.visit(node.value), node.attr)

    def attribute(self, owner, name):
        if isinstance(owner, External):
            return self.from_libraries.setdefault((owner, name), library.attribute(owner, name))
        if isinstance(owner, Text) and (result := paths.attribute(owner, name)):
            return result
        return derive(owner, ("attribute", name), name)

    # Calls

    def visit_Call(self, node):
        is_method = isinstance(node.func, ast.Attribute)
        subject = self.visit(node.func.value if is_method else node.func)
        arguments = Arguments(
            [self.visit(argument) for argument in node.args],
            {keyword.arg: self.visit(keyword.value) for keyword in node.keywords},
        )
        self.trace.line = node.lineno
        return self.call_method(subject, node.func.attr, arguments) if is_method else self.call(subject, arguments)

    def call_method(self, receiver, name, arguments):
        if isinstance(receiver, External):
            return self.call(self.attribute(receiver, name), arguments)
        return library.call_method(self.trace, receiver, name, arguments)

    def call(self, function, arguments):
        if isinstance(function, External):
            return library.call_function(self.trace, function.name, arguments)
        return Unknown("value")
