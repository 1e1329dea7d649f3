"""The functions, classes and scopes that a script defines."""
import ast
import functools

from .values import Items, Mapping, Unknown, any_of, serials, text


class Scope:
    """The variables of a module, a class or one call of a function."""

    def __init__(self, parent=None, variables=()):
        self.parent = parent
        self.module = parent.module if parent else self
        self.variables = dict(variables)
        self.born = next(serials)
        self.outer_names = set()  # Those that are declared global or nonlocal.

    def holder(self, name):
        """The nearest scope that has the variable, or None."""
        scope = self
        while scope and name not in scope.variables:
            scope = scope.parent
        return scope

    def widen(self, name, value):
        """Assigns from somewhere that may not be reached, so the old value is kept beside the new one."""
        self.variables[name] = any_of([self.variables.get(name, value), value])


class ClassScope(Scope):
    def __init__(self, parent):
        super().__init__(parent)
        self.functions = []  # Those that are defined in it, before any decorator replaces them.


class Function:
    def __init__(self, node, scope, defaults, decorators):
        self.node = node
        self.scope = scope
        self.defaults = defaults
        self.decorators = decorators
        self.owner = None  # Its class, if it's a method.
        self.was_called = False
        self.unseen = Items([])  # What its arguments may be made from, in calls that hide them.

    def bind(self, arguments):
        """The value of each parameter in a call."""
        declared, named = self.node.args, dict(arguments.named)
        has_more = named.pop(None, None) is not None
        positional = [parameter.arg for parameter in declared.posonlyargs + declared.args]
        values = dict(zip(positional, arguments.positional))
        for name in positional + [parameter.arg for parameter in declared.kwonlyargs]:
            default = None if has_more else self.defaults.get(name)
            value = values.get(name) or named.pop(name, None) or default
            values[name] = value or Unknown(name, sources=[self.unseen])
        if declared.vararg:
            values[declared.vararg.arg] = Items(arguments.positional[len(positional):])
            if has_more and not declared.kwarg:
                values[declared.vararg.arg] = Unknown("arguments", sources=[self.unseen])
        if declared.kwarg:
            # A wrapper that passes these on hides the same arguments from the function that it calls.
            hidden = [(Unknown("key"), Unknown("value", sources=[self.unseen]))] * has_more
            values[declared.kwarg.arg] = Mapping([*((text(name), value) for name, value in named.items()), *hidden])
        return values


class Class:
    def __init__(self, members, bases, fields=()):
        self.members = members
        self.bases = bases
        self.fields = fields

    def lineage(self):
        """This class and those of the script's that it inherits from, nearest first."""
        inherited = [each for base in self.bases if isinstance(base, Class) for each in base.lineage()]
        return list(dict.fromkeys([self, *inherited]))

    def member(self, name):
        return next((each.members[name] for each in self.lineage() if name in each.members), None)

    def unknown_bases(self):
        return [base for each in self.lineage() for base in each.bases if not isinstance(base, Class)]


class Instance:
    def __init__(self, kind, fields=None, turns=()):
        self.kind = kind
        self.fields = fields or Scope()
        # If it's an item that stands for many, the new blanks for its fields in this turn. See containers.afresh.
        self.turns = turns


class Method:
    """A function, with its first argument."""

    def __init__(self, function, receiver):
        self.function = function
        self.receiver = receiver


def identity(function):
    """It's the same for a function that's defined again with the same variables in sight, or bound again."""
    if isinstance(function, Method):
        return function.function, function.receiver
    return function.node, function.scope, *function.defaults.values()


def defaults_of(node):
    """Each parameter that has a default, with that expression."""
    declared = node.args
    positional = zip(reversed(declared.posonlyargs + declared.args), reversed(declared.defaults))
    pairs = [*positional, *zip(declared.kwonlyargs, declared.kw_defaults)]
    return [(parameter.arg, default) for parameter, default in pairs if default]


@functools.cache  # Many scripts may import one tree.
def names_assigned_from_afar(tree):
    return {name for node in ast.walk(tree) if isinstance(node, (ast.Global, ast.Nonlocal)) for name in node.names}


def field_name(node):
    """The name of an attribute, or a key that's written out. It's None for any other expression."""
    match node:
        case ast.Attribute(attr=name) | ast.Subscript(slice=ast.Constant(str() as name)):
            return name
    return None


@functools.cache
def counted_fields(tree):
    """The attributes and keys that are worked out from their own value, as in self.count += 1."""
    names = set()
    for node in ast.walk(tree):
        if isinstance(node, ast.AugAssign):
            names.add(field_name(node.target))
        elif isinstance(node, ast.Assign) and isinstance(node.value, ast.BinOp):
            names |= {field_name(target) for target in node.targets} & {field_name(node.value.left)}
    return names - {None}
