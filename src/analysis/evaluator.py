"""Follows a script's statements in order, with blanks in place of what only a run could tell."""
import ast
import posixpath
from collections import defaultdict
from dataclasses import dataclass, field
from functools import partial

from . import budget, changes, conditions, containers, files, library, operators, paths, presence, searches, strings
from .definitions import (
    Class, ClassScope, Function, Instance, Method, Scope, counted_fields, defaults_of, field_name,
    identity, names_assigned_from_afar,
)
from .flow import Flow, Jumps
from .freshness import FreshCall
from .modules import Module, Sources, parse
from .summary import Summary, summarize
from .trace import Trace
from .values import (
    NONE, Arguments, Choice, Constant, External, Items, Kind, Mapping, Sections, Text, Unknown, any_of, derive,
    following, for_each, is_number, literal, name_after, options, serials, tested, text,
)

EXITS = {External(name) for name in ("exit", "quit", "sys.exit", "os._exit")}
STATIC_METHOD, CLASS_METHOD, PROPERTY = map(External, ("staticmethod", "classmethod", "property"))
AT_EXIT = External("atexit.register")
CALLABLE = (Function, Method, Class, External)
PATH_JOINERS = {"join", "joinpath", "Path", "PurePath"}
WRAPS = External("functools.wraps(...)")  # A decorator that leaves a function as it is.

# The arguments of a call that can't be seen, as when a library makes it.
HIDDEN = Arguments([], {None: External("arguments")})

BUG = "wasn't followed to its end, because of a bug in this tool: {!r}"


def trace_scripts(given, places, distrusted):
    """Gives each script's name, its Trace and its Summary.

    `given` has a reader.Source for each, and `places` has the folder that each old path stands for.
    """
    sources = Sources({source.name: source.code for source in given})
    allowances = defaultdict(budget.Allowance)
    for source in given:
        script = source.name
        traced = partial(follow, script, sources, allowances[sources.package_of(script) or script])
        new_trace = partial(Trace, places, set(source.optional_lines), script in distrusted)
        trace = traced(new_trace(source.home or ""))
        if source.home is None and trace.locator.climbs_out and posixpath.dirname(script):
            trace = traced(new_trace(posixpath.dirname(script)))
        try:
            summary = summarize(trace)
            if trace.lookout.may_miss_changes:
                ahead = traced(new_trace(trace.locator.home, looks_ahead=True))
                changes.report_new_names(trace, ahead)
                trace.locator.expects |= ahead.locator.expects
                trace.read_lines |= ahead.read_lines
        except Exception as error:
            summary = Summary()
            trace.doubt(BUG.format(error))
        yield script, trace, summary


def follow(script, sources, allowance, trace):
    try:
        with allowance.limited():
            Evaluator(script, sources, trace).run_script(parse(sources.codes[script]))
    except SyntaxError as error:
        trace.line = error.lineno or None
        trace.doubt(f"can't be parsed: {error.msg}")
    except budget.TooLong:
        trace.doubt("takes too many steps to follow to its end")
    except (RecursionError, MemoryError):
        trace.doubt("is nested too deeply to follow")
    except Exception as error:  # One script mustn't cost the user the report on all the others.
        trace.doubt(BUG.format(error))
    if trace.doubts:
        allowance.waste_last()
    return trace


def any_count(value, name):
    """A loop's body is followed once, so a counter that outlives it has more values than were seen."""
    return Unknown(name, Kind.NUMBER, sources=[value]) if all(map(is_number, options(value))) else value


@dataclass
class Frame:
    """A call that's being followed."""

    function: Function = None
    fresh: FreshCall = field(default_factory=lambda: FreshCall(set()))
    ends: list = field(default_factory=list)  # What's known at each return.
    results: list = field(default_factory=list)
    yielded: Items = field(default_factory=lambda: Items([]))
    yielded_in: list = field(default_factory=list)  # The working folder at each yield.
    born: int = field(default_factory=serials.__next__)


@dataclass
class Callback:
    """A function that a library has been given, and may call at any time from then on."""

    function: object
    arguments: Arguments
    since: int  # How many assignments there had been by then.
    working_folder: object  # Is None if it's called wherever the script ends up.


class Evaluator(Flow):
    """Visiting an expression returns its value."""

    def __init__(self, script, sources, trace):
        self.main = Module(script.removesuffix(".py"), script, "__main__")
        super().__init__(trace, self.main)
        self.sources = sources
        self.modules = {}
        self.counted_fields = set()
        self.frame = Frame()
        self.entered = []
        self.endings = []  # What's to be done at the end of the with statement that's being entered.
        self.maybe_called = []  # Callbacks that are only followed if nothing calls them, such as a decorated function.
        self.callbacks = []  # Those that have been followed.
        self.assignments = []  # When looking ahead, each scope's variable with each value that it loses or gets.
        self.passed_on = set()  # The classes whose methods are among those.
        self.from_libraries = {}  # So that sys.argv[1] is the same blank each time.

    # Variables

    def assign(self, target, value):
        if isinstance(target, ast.Name):
            name_after(value, target.id)
            if target.id in self.scope.outer_names and self.scope.parent:
                (self.scope.parent.holder(target.id) or self.scope.module).widen(target.id, value)
            else:
                if self.lookout.looks_ahead:
                    self.assignments.append((self.scope, target.id, [self.variables.get(target.id, value), value]))
                self.variables[target.id] = value
        elif isinstance(target, ast.Attribute):
            name_after(value, target.attr)
            for owner in options(self.visit(target.value)):
                self.set_attribute(owner, target.attr, value)
        elif isinstance(target, (ast.Tuple, ast.List)):
            self.unpack(target.elts, value)
        elif isinstance(target, ast.Subscript):
            key = self.visit(target.slice)
            for container in options(self.visit(target.value, is_only_stored_in=True)):
                containers.put(self.trace, container, key, value)

    def set_attribute(self, owner, name, value):
        if isinstance(owner, Instance):
            owner.fields.widen(name, value)
        elif isinstance(owner, Module):
            owner.widen(name, value)
            self.unsettled.add(name)
        elif isinstance(owner, Class):
            owner.members[name] = any_of([owner.members.get(name, value), value])
        elif isinstance(owner, Unknown):
            key = (owner, ("attribute", name))
            owner.derived[key] = any_of([owner.derived.get(key, value), value])

    def unpack(self, targets, value):
        is_after_star = False
        for at, target in enumerate(targets):
            if isinstance(target, ast.Starred):
                is_after_star = True
                self.assign(target.value, Unknown("rest", sources=[value]))
            else:
                self.assign(target, operators.item(value, Constant(at - len(targets) if is_after_star else at)))

    def visit_Assign(self, node):
        value = self.visit(node.value)
        match node.targets:
            case [ast.Subscript(ast.Name() as folders, ast.Slice(None, None, None))] if node in self.sure_statements:
                searches.prune(self.visit(folders), value)
        for target in node.targets:
            self.assign(target, value)

    def visit_AnnAssign(self, node):
        if node.value:
            self.assign(node.target, self.visit(node.value))

    def visit_AugAssign(self, node):
        old, more = self.visit(node.target), self.visit(node.value)
        self.assign(node.target, operators.binary(type(node.op), old, more))
        # A list is changed in place, and one that's older than this call is its caller's too.
        if isinstance(old, Items) and old.born < self.frame.born and isinstance(node.op, ast.Add):
            containers.call_method(self.trace, old, "extend", Arguments([more], {}))

    def visit_Delete(self, node):
        for target in node.targets:
            if isinstance(target, ast.Subscript):
                owner, key = self.visit(target.value), self.visit(target.slice)
                for container in options(owner):
                    containers.remove(self.trace, container, key)

    def visit_NamedExpr(self, node):
        value = self.visit(node.value)
        self.assign(node.target, value)
        return value

    def visit_Name(self, node):
        scope = self.scope.holder(node.id)
        if scope and (scope is not self.scope or node.id in self.unsettled):
            self.look(scope, node.id)
        if scope:
            value = scope.variables[node.id]
        else:
            value = library.unbound(node.id, self.scope.module.star_imports)
            value = self.from_libraries.setdefault(value, value)
        return any_count(value, node.id) if node.id in self.unsettled else value

    def field(self, node, value):
        return any_count(value, field_name(node)) if field_name(node) in self.counted_fields else value

    def visit_With(self, node):
        outer, self.endings = self.endings, []
        suppressed = []
        for item in node.items:
            match item.context_expr:
                case ast.Call(ast.Name("suppress") | ast.Attribute(attr="suppress"), errors):
                    suppressed += errors
            value = self.visit(item.context_expr)
            if isinstance(value, Instance) and value.kind.member("__enter__"):
                self.endings.append(partial(self.call_method, value, "__exit__", Arguments([], HIDDEN.named)))
                value = self.call_method(value, "__enter__", Arguments([], {}))
            if item.optional_vars:
                self.assign(item.optional_vars, value)
        endings, self.endings = self.endings, outer
        if suppressed:
            before = self.presence.certainties
            with self.trace.catching(suppressed):
                self.run(node.body)
            self.presence.certainties = before
        else:
            self.run(node.body)

        is_reachable = self.is_reachable
        for end in reversed(endings):
            self.is_reachable = True
            end()
        self.is_reachable = is_reachable

    visit_AsyncWith = visit_With

    def work_in(self, folder):
        """Changes the working folder, until the end of the with statement that's being entered."""
        self.endings.append(partial(setattr, self.locator, "working_folder", self.locator.working_folder))
        self.locator.working_folder = folder

    # Imports

    def load(self, stem):
        """Follows one of the folder's own modules, the first time that the script imports it."""
        if stem not in self.modules:
            script = self.sources.script_of(stem)
            self.modules[stem] = module = Module(stem, script, stem)
            try:
                if script:
                    self.run_module(module, self.sources.imported_tree(script))
            except SyntaxError:
                self.trace.doubt(f"imports {script}, which can't be parsed")
        return self.modules[stem]

    def run_module(self, module, tree):
        self.unsettled |= names_assigned_from_afar(tree)
        self.counted_fields |= counted_fields(tree)
        outer, self.scope = self.scope, module
        self.run(tree.body)
        self.scope, self.is_reachable = outer, True

    def imported(self, dotted_name, level=0):
        names = dotted_name.split(".") if dotted_name else []
        if level:
            stem = posixpath.normpath(posixpath.join(self.scope.module.folder, *[".."] * (level - 1), "."))
            module = self.load("" if stem == "." else stem)
        else:
            first = names.pop(0)
            stem = self.sources.find(first, [self.main.folder, self.scope.module.folder, ""])
            module = External(first) if stem is None else self.load(stem)
            if stem is None and (stems := self.sources.namesakes(first)):
                self.trace.doubt(f"imports {first}, which may be {' or '.join(map(self.sources.script_of, stems))}")
        for name in names:
            module = self.attribute(module, name)
        return module

    def visit_Import(self, node):
        self.note_line(node)
        for alias in node.names:
            module, top_name = self.imported(alias.name), alias.name.partition(".")[0]
            self.variables[alias.asname or top_name] = module if alias.asname else self.imported(top_name)

    def visit_ImportFrom(self, node):
        self.note_line(node)
        module = self.imported(node.module, node.level)
        for alias in node.names:
            if alias.name != "*":
                self.variables[alias.asname or alias.name] = self.attribute(module, alias.name)
            elif isinstance(module, Module):
                self.variables.update({name: each for name, each in module.variables.items() if name[0] != "_"})
                self.scope.module.star_imports += module.star_imports
            else:
                self.scope.module.star_imports.append(node.module)

    def note_line(self, node):
        """What an imported module does is put down to the line of the script that led there."""
        if self.scope.module is self.main:
            self.trace.line = node.lineno

    # Expressions

    def visit_Constant(self, node):
        if isinstance(node.value, bytes):
            return text(node.value.decode("utf-8", "replace"))
        if isinstance(node.value, int) and node.value >= 2**128:  # Python won't turn a huge number into text.
            return Unknown("number", Kind.NUMBER)
        return text(node.value) if isinstance(node.value, str) else Constant(node.value)

    def visit_JoinedStr(self, node):
        return for_each(text, *map(self.visit, node.values))

    def visit_FormattedValue(self, node):
        value = self.visit(node.value)
        spec = self.visit(node.format_spec) if node.format_spec else text()
        conversion = None if node.conversion < 0 else chr(node.conversion)
        return for_each(lambda option: strings.formatted(option, literal(spec), conversion), value)

    def visit_Tuple(self, node):
        if not any(isinstance(each, ast.Starred) for each in node.elts):
            return Items(map(self.visit, node.elts))
        return containers.concatenated(
            [self.visit(each.value) if isinstance(each, ast.Starred) else Items([self.visit(each)]) for each in node.elts]
        )

    visit_List = visit_Set = visit_Tuple

    def visit_Dict(self, node):
        entries = {}
        for key, value in zip(node.keys, map(self.visit, node.values)):
            if key:
                entries[self.visit(key)] = value
            else:
                entries.update(value.entries if isinstance(value, Mapping) else {Unknown("key"): Unknown("value")})
        return Mapping(entries)

    def visit_BinOp(self, node):
        return operators.binary(type(node.op), self.visit(node.left), self.visit(node.right))

    def visit_UnaryOp(self, node):
        value = self.visit(node.operand)
        if isinstance(node.op, ast.USub):
            return operators.binary(ast.Sub, Constant(0), value)
        return conditions.negated(value) if isinstance(node.op, ast.Not) else Unknown("value")

    def visit_Subscript(self, node):
        container = self.visit(node.value)
        files.look_in(self.trace, container)
        if isinstance(node.slice, ast.Slice):
            bounds = [self.visit(each) if each else NONE for each in (node.slice.lower, node.slice.upper, node.slice.step)]
            return operators.sliced(container, *bounds)
        return self.field(node, operators.item(container, self.visit(node.slice)))

    def visit_Attribute(self, node):
        return self.field(node, for_each(lambda owner: self.attribute(owner, node.attr), self.visit(node.value)))

    def attribute(self, owner, name):
        if (owner, name) == (External("sys"), "modules"):
            modules = [self.main, *self.modules.values()]
            return Mapping((module.variables["__name__"], module) for module in modules)
        if isinstance(owner, External):
            return self.from_libraries.setdefault((owner, name), library.attribute(owner, name))
        if isinstance(owner, Text) and (result := paths.attribute(owner, name)):
            return result
        if isinstance(owner, (Module, Instance)):
            self.look(getattr(owner, "fields", owner), name)
        if isinstance(owner, Module):
            if name in owner.variables:
                return owner.variables[name]
            if self.sources.has(stem := posixpath.join(owner.stem, name)):
                return self.load(stem)
        if isinstance(owner, Instance) and name in owner.fields.variables:
            return containers.field_of(owner, name)
        if isinstance(owner, (Class, Instance)):
            kind = owner.kind if isinstance(owner, Instance) else owner
            self.look(kind, name)
            if member := kind.member(name):
                return self.bound(member, kind, owner)
        result = derive(owner, ("attribute", name), name)
        if isinstance(owner, Unknown):
            self.look(owner, name)
        return result

    def bound(self, member, kind, owner):
        if not isinstance(member, Function) or STATIC_METHOD in member.decorators:
            return member
        if CLASS_METHOD in member.decorators:
            return Method(member, kind)
        if PROPERTY in member.decorators:
            return self.enter(member, Arguments([owner], {}))
        return member if owner is kind else Method(member, owner)

    # Definitions

    def visit_Lambda(self, node):
        defaults = {name: self.visit(default) for name, default in defaults_of(node)}
        decorators = [self.visit(each) for each in getattr(node, "decorator_list", [])]
        function = Function(node, self.scope, defaults, decorators)
        if isinstance(self.scope, ClassScope):
            self.scope.functions.append(function)
        return function

    def visit_FunctionDef(self, node):
        function = self.visit_Lambda(node)
        self.variables[node.name] = decorated = self.decorated(function)
        if self.scope.module is self.main and set(function.decorators) - {STATIC_METHOD, CLASS_METHOD, PROPERTY, WRAPS}:
            self.may_call([decorated, function])
        if AT_EXIT in function.decorators:
            self.callbacks.append(self.callback(function, at_exit=True))

    def decorated(self, function):
        """Applies the script's own decorators. A library's is taken to leave a function as it is."""
        result = function
        for decorator in reversed(function.decorators):
            if isinstance(decorator, (Function, Method, Class, Instance)):
                wrapper = self.call(decorator, Arguments([result], {}))
                if isinstance(wrapper, Function if isinstance(self.scope, ClassScope) else (Function, Instance)):
                    result = wrapper
        if isinstance(result, Function) and result is not function:
            result.decorators = result.decorators + function.decorators
        return result

    visit_AsyncFunctionDef = visit_FunctionDef

    def visit_ClassDef(self, node):
        bases = [base for base in map(self.visit, node.bases) if base != External("object")]
        outer, self.scope = self.scope, ClassScope(self.scope)
        self.run(node.body)
        fields = [ast.unparse(each.target) for each in node.body if isinstance(each, ast.AnnAssign)]
        kind = Class(self.variables, bases, fields)
        for function in self.scope.functions:
            function.scope, function.owner = outer, kind
        self.scope = outer
        self.variables[node.name] = kind

    def visit_Global(self, node):
        self.scope.outer_names.update(node.names)

    visit_Nonlocal = visit_Global

    def visit_Return(self, node):
        self.frame.results.append(self.visit(node.value) if node.value else NONE)
        self.frame.ends.append(self.knowledge())
        self.frame.fresh.note_return()
        self.is_reachable = False

    def visit_Yield(self, node):
        containers.store(self.frame.yielded, None, self.visit(node.value) if node.value else NONE)
        self.frame.yielded_in.append(self.locator.working_folder)
        return Unknown("sent")

    def visit_YieldFrom(self, node):
        containers.call_method(self.trace, self.frame.yielded, "extend", Arguments([self.visit(node.value)], {}))
        return Unknown("value")

    # Calls

    def arguments(self, node):
        """The name None stands for any arguments that a * or a ** hides."""
        positional, named = [], {}
        for argument in node.args:
            if not isinstance(argument, ast.Starred):
                positional.append(self.visit(argument))
                continue
            spread = containers.concatenated([self.visit(argument.value)])
            items, is_exact = spread.items, spread.is_exact
            if isinstance(spread, Sections) and ast.unparse(node.func).rpartition(".")[2] not in PATH_JOINERS:
                is_exact &= spread.is_sure(None, None)
            positional += items if is_exact else [Unknown("arguments", may_have_folders=True, sources=items)]
            if not is_exact:
                named[None] = Unknown("arguments")
        for keyword in node.keywords:
            value = self.visit(keyword.value)
            if not keyword.arg and isinstance(value, Mapping):
                named.update((literal(key), each) for key, each in value.entries.items())
            else:
                named[keyword.arg] = value
        return Arguments(positional, named)

    def visit_Call(self, node):
        is_method = isinstance(node.func, ast.Attribute)
        is_store = is_method and node.func.attr in ("add", "append", "extend", "insert", "update")
        subject = self.visit(node.func.value if is_method else node.func, is_only_stored_in=is_store)
        arguments = self.arguments(node)
        if isinstance(subject, Choice) and NONE in subject.options:
            subject = for_each(lambda option: option, subject)

        def call(option):
            self.note_line(node)
            return self.call_method(option, node.func.attr, arguments) if is_method else self.call(option, arguments)

        if len(options(subject)) == 1:
            return call(subject)
        results = []
        with self.trace.choosing([subject]):
            self.either(*[lambda option=option: results.append(call(option)) for option in options(subject)])
        return following(subject, results)

    def call_method(self, receiver, name, arguments):
        if isinstance(receiver, (External, Module, Class, Instance)):
            return for_each(lambda function: self.call(function, arguments), self.attribute(receiver, name))
        if isinstance(receiver, Unknown) and (result := self.call_back(name, arguments, receiver)):
            return result
        return library.call_method(self.trace, receiver, name, arguments)

    def call(self, function, arguments):
        match function:
            case Function():
                return self.enter(function, arguments)
            case Method():
                return self.enter(function.function, Arguments([function.receiver, *arguments.positional], arguments.named))
            case Class():
                return self.construct(function, arguments)
            case Instance() if function.kind.member("__call__"):
                return self.call_method(function, "__call__", arguments)
            case External("super") if self.frame.function and self.frame.function.owner:
                receiver = next(iter(self.variables.values()), None)
                if isinstance(receiver, Instance):
                    return Instance(Class({}, self.frame.function.owner.bases), receiver.fields, receiver.turns)
            case External("getattr") if len(arguments.positional) > 1:
                return self.look_up(*arguments.positional[:2])
            case External("locals" | "vars") if not arguments.values():
                return Mapping((text(name), value) for name, value in self.variables.items())
            case External("contextlib.chdir"):
                self.work_in(self.locator.new_working_folder(arguments.get(0, "path") or Unknown("folder")))
            case External("functools.wraps"):
                return WRAPS
            case External(WRAPS.name | "functools.update_wrapper") if arguments.positional:
                return arguments.positional[0]
            case External(name):
                if function in EXITS:
                    self.is_reachable = False
                    self.trace.freshness.note_exit()
                return self.call_back(name, arguments) or library.call_function(self.trace, name, arguments)
            case Unknown():
                self.may_call(function.sources)
                receiver = Unknown("value", sources=[function, *function.sources])
                return self.call_method(receiver, function.label, arguments)
        return Unknown("value")

    def enter(self, function, arguments):
        """Follows a function's body. A call to itself is followed once, with blanks for its arguments."""
        depth = self.entered.count(function)
        if depth > 0 or None in arguments.named:
            function.unseen.items += arguments.values()
        if depth > 1:
            return Unknown("value")
        variables = function.bind(arguments if depth == 0 else HIDDEN)
        for name, value in variables.items():
            name_after(value, name)
        function.was_called = True
        outer = self.scope, self.frame, self.jumps, self.is_reachable, self.known
        self.scope, self.jumps = Scope(function.scope, variables), Jumps()
        self.frame = Frame(function, self.trace.freshness.begin_call())
        self.entered.append(function)
        if isinstance(function.node, ast.Lambda):
            self.frame.results.append(self.visit(function.node.body))
        else:
            self.run(function.node.body)
        self.entered.pop()
        frame = self.frame
        frame.fresh.end()
        if frame.ends:
            self.presence.certainties = presence.joined(frame.ends + [self.knowledge()] * self.is_reachable)
        if self.is_reachable and not isinstance(function.node, ast.Lambda):
            frame.results.append(NONE)
        self.scope, self.frame, self.jumps, self.is_reachable, self.known = outer
        if frame.yielded.items and External("contextlib.contextmanager") in function.decorators:
            if set(frame.yielded_in) - {self.locator.working_folder}:
                self.work_in(any_of(frame.yielded_in))
            return any_of(frame.yielded.items)
        return frame.yielded if frame.yielded.items else any_of(frame.results)

    def construct(self, kind, arguments):
        instance = Instance(kind)
        if kind.member("__init__"):
            self.call_method(instance, "__init__", arguments)
        else:
            # The arguments of a dataclass or a NamedTuple are its fields.
            fields = [name for each in reversed(kind.lineage()) for name in each.fields]
            instance.fields.variables.update([*zip(dict.fromkeys(fields), arguments.positional), *arguments.named.items()])
            for base in [] if fields else kind.unknown_bases():
                self.call(base, arguments)
            if kind.member("__post_init__"):
                self.call_method(instance, "__post_init__", Arguments([], {}))
        # Python itself calls some methods, and a library's base class may call any.
        for each in kind.lineage():
            for name, member in each.members.items():
                if isinstance(member, Function) and (name.startswith("__") or kind.unknown_bases()):
                    self.maybe_called.append(self.callback(Method(member, instance), at_exit=True))
        return instance

    def look_up(self, owner, name):
        """getattr(owner, name)"""
        if literal(name) is not None:
            return for_each(lambda option: self.attribute(option, literal(name)), owner)
        if isinstance(owner, Module):
            return any_of(owner.variables.values())
        kinds = owner.kind.lineage() if isinstance(owner, Instance) else []
        return any_of(self.attribute(owner, member) for kind in kinds for member in kind.members)

    def callback(self, function, arguments=HIDDEN, at_exit=False):
        return Callback(function, arguments, len(self.assignments), None if at_exit else self.locator.working_folder)

    def may_call(self, values):
        """Those that are functions or classes are followed at the end, unless something has called them by then."""
        budget.spend(len(values) // 16)
        for value in values:
            if isinstance(value, (Function, Method)):
                self.maybe_called.append(self.callback(value, at_exit=True))
            elif isinstance(value, Class) and value not in self.passed_on:
                self.passed_on.add(value)
                instance, names = Instance(value), [name for each in value.lineage() for name in each.members]
                methods = filter(lambda each: isinstance(each, Function), map(value.member, ["__init__", *names]))
                self.maybe_called += [self.callback(Method(method, instance), at_exit=True) for method in methods]

    def call_back(self, name, arguments, *receiver):
        """Follows the script's functions that are passed to a library. Returns a result only for a map or a filter."""
        functions = [
            option
            for value in arguments.values()
            for option in options(value)
            if isinstance(option, (Function, Method)) or (isinstance(option, External) and files.uses_files(option.name))
        ]
        if name not in ("isinstance", "issubclass", "super"):
            self.may_call(arguments.contents())
        # A function may also have been wrapped by an earlier call, as by functools.partial.
        given = [*receiver, *arguments.values()]
        wrapped = [source for value in given if isinstance(value, Unknown) for source in value.sources]
        budget.spend(len(wrapped) // 16)
        for each in functions + wrapped:
            if isinstance(each, (Function, Method)):
                getattr(each, "function", each).unseen.items += given
        if not any(isinstance(option, CALLABLE) for value in arguments.values() for option in options(value)):
            return None
        before, born = self.presence.certainties, next(serials)
        result = self.repeating(partial(self.call_each, name, arguments, functions))
        self.presence.certainties = presence.after_any_turns(before, self.presence.certainties, born)
        return result

    def call_each(self, name, arguments, functions):
        short_name = name.rpartition(".")[2]
        with self.trace.loop(), self.trace.going_through() as loop:
            match short_name, arguments.positional:
                case "map" | "imap" | "imap_unordered", [function, values] if isinstance(function, CALLABLE):
                    return containers.mapped(values, lambda item: self.call(function, Arguments([item], {})), loop)
                case "filter", [Function() | Method() | External() as test, values]:
                    def kept(item):
                        return tested(item, conditions.known_if(self.call(test, Arguments([item], {})), True))

                    return containers.mapped(containers.reordered(values), kept, loop)
                case "submit", [Function() | Method() as function, *rest]:
                    self.call(function, Arguments(rest, arguments.named))
                    self.callbacks.append(self.callback(function, Arguments(rest, arguments.named)))
                case _:
                    for function in functions:
                        self.call(function, HIDDEN)
                        if short_name not in changes.CALL_AT_ONCE and not isinstance(function, External):
                            self.callbacks.append(self.callback(function, at_exit=name == AT_EXIT.name))
        return None

    def run_script(self, tree):
        self.run_module(self.main, tree)
        certainties = self.presence.certainties
        while self.maybe_called:
            self.presence.certainties = certainties
            callback = self.maybe_called.pop(0)
            if not getattr(callback.function, "function", callback.function).was_called:
                self.callbacks.append(callback)
                with self.trace.branch():
                    self.call(callback.function, HIDDEN)
        self.lookout.may_miss_changes = self.may_miss_changes or bool(self.callbacks)
        if self.lookout.looks_ahead:
            self.call_again()

    def call_again(self):
        """Follows each callback with every value that the variables have had since it was handed over."""
        # To follow a function from when it was first handed over is to follow it from each later time too.
        firsts = {}
        for each in self.callbacks:
            firsts.setdefault((identity(each.function), *each.arguments.positional, each.working_folder), each)

        last_folder, until = self.locator.working_folder, len(self.assignments)
        for callback in sorted(firsts.values(), key=lambda each: -each.since):
            for scope, name, values in self.assignments[callback.since:until]:
                scope.widen(name, any_of(values))
            until = callback.since
            self.locator.working_folder = callback.working_folder or last_folder
            with self.trace.branch():
                self.call(callback.function, callback.arguments)
