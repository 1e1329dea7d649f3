"""Follows branches and loops, keeping every value that a variable may have after them."""
import ast
import itertools
from dataclasses import dataclass, field, replace
from functools import partial

from . import budget, changes, conditions, containers, operators, paths, presence, sieves, strings
from .values import (
    NONE, Choice, Constant, Items, Kind, Mapping, Text, Unknown, any_of, for_each, has_folders, is_number, literal,
    options, serials, set_options, tested,
)


@dataclass
class State:
    """What's known at one point in a script."""

    variables: dict
    working_folder: object
    known: dict
    certainties: frozenset


@dataclass
class Jumps:
    """The states in which a loop's body was left early."""

    breaks: list = field(default_factory=list)
    continues: list = field(default_factory=list)


def assigned_names(statements):
    nodes = [node for statement in statements for node in ast.walk(statement)]
    budget.spend(len(nodes) // 2)
    return dict.fromkeys(node.id for node in nodes if isinstance(node, ast.Name) and isinstance(node.ctx, ast.Store))


def has_break(node):
    """Whether a statement in a loop's body may leave that loop."""
    inner = node.orelse if isinstance(node, (ast.For, ast.AsyncFor, ast.While)) else ast.iter_child_nodes(node)
    return isinstance(node, ast.Break) or any(has_break(each) for each in inner if not isinstance(each, ast.expr))


def captured_names(pattern):
    return [node.name for node in ast.walk(pattern) if isinstance(node, (ast.MatchAs, ast.MatchStar)) and node.name]


def false_options(value):
    """What it may be if it's false. An empty dict has no more in it than None."""
    return [NONE if isinstance(option, Mapping) else option for option in options(value)]


class Flow(ast.NodeVisitor):
    """A subclass visits the other statements and the expressions, and has `assign`."""

    def __init__(self, trace, scope):
        self.trace = trace
        self.locator, self.presence, self.lookout = trace.locator, trace.presence, trace.lookout
        self.scope = scope
        self.is_reachable = True
        self.jumps = Jumps()
        self.unsettled = set()  # Variables that any call may change.
        self.sure_statements = set()  # Those that are in a loop's body, and under no condition there.
        self.watches = []  # One for each loop that the script is inside.
        self.may_miss_changes = False  # See changes.py.
        self.known = {}  # The tests that the found names have passed, to get here. See sieves.py.

    @property
    def variables(self):
        return self.scope.variables

    def run(self, statements):
        for statement in statements:
            if self.is_reachable:
                self.visit(statement)

    def visit(self, node, is_only_stored_in=False):
        budget.spend(1)
        value = super().visit(node)
        if self.watches and isinstance(value, (Choice, Items, Mapping)):
            for option in options(value):
                if isinstance(option, (Items, Mapping)) and (option.original or not is_only_stored_in):
                    self.look(option)
        return tested(value, self.known) if self.known else value

    def generic_visit(self, node):
        return Unknown("value", sources=[self.visit(child) for child in ast.iter_child_nodes(node)])

    # Branches

    def state(self):
        """Is None where the script can't get to."""
        if self.is_reachable:
            return State(dict(self.variables), self.locator.working_folder, self.known, self.presence.certainties)
        return None

    def knowledge(self):
        """As much of the state as it takes to join certainties."""
        return State({}, None, self.known, self.presence.certainties)

    def resume(self, *states):
        """Goes on from a point that can be reached in any of these states."""
        states = [state for state in states if state]
        self.is_reachable = bool(states)
        if states:
            self.locator.working_folder = any_of(state.working_folder for state in states)
            self.known = sieves.any_known([state.known for state in states])
            self.presence.certainties = presence.joined(states)
            budget.spend(sum(len(state.variables) for state in states) // 16)
            self.scope.variables = variables = dict(states[0].variables)
            for state in states[1:]:
                for name, value in state.variables.items():
                    if variables.setdefault(name, value) is not value:
                        variables[name] = any_of([variables[name], value])

    def either(self, *actions):
        """Follows each action from this point, and then goes on after any of them."""
        start, ends = self.state(), []
        for action in actions:
            self.resume(start)
            with self.trace.branch():
                action()
            ends.append(self.state())
        self.resume(*ends)

    def decide(self, test):
        """Whether a condition holds, or None if it may go either way, and its value."""
        match test:
            case ast.UnaryOp(ast.Not(), operand):
                holds, value = self.decide(operand)
                return None if holds is None else not holds, conditions.negated(value)
            case ast.Compare(left, [ast.Eq() | ast.NotEq() | ast.Is() | ast.IsNot() as comparison], [right]):
                values = self.visit(left), self.visit(right)
                are_equal = operators.are_equal(*map(self.settled, (left, right), values))
                holds = None if are_equal is None else are_equal == isinstance(comparison, (ast.Eq, ast.Is))
                return holds, conditions.compared(comparison, *values)
        value = self.visit(test)
        self.trace.precautions += containers.has_found_names(value)
        return operators.truth(self.settled(test, value)), value

    def visit_Compare(self, node):
        values = [self.visit(each) for each in [node.left, *node.comparators]]
        self.trace.precautions += containers.has_found_names(values[-1])
        if literal(values[0]) is not None and isinstance(values[-1], Items):
            self.trace.set_aside(values[-1])
        match node.ops, values:
            case [ast.In() | ast.NotIn() as comparison], [name, Items(folder=Text() as folder)]:
                result = conditions.exists(self.trace, for_each(paths.join, folder, name), unless=())
                result = result if isinstance(comparison, ast.In) else conditions.negated(result)
            case _:
                result = conditions.compared(node.ops[0], *values) if len(values) == 2 else Unknown("value")
        return result if conditions.is_followed(result) else Unknown("value", sources=values)

    def settled(self, node, value):
        """An expression's value, if it's safe to skip code on the strength of it."""
        is_settled = isinstance(node, ast.Constant) or (isinstance(node, ast.Name) and node.id not in self.unsettled)
        return value if is_settled else Unknown("value")

    def assume(self, test, holds):
        """Learns from a condition such as name.endswith(".csv"), which is how many scripts choose their files."""
        match test:
            case ast.UnaryOp(ast.Not(), operand):
                self.assume(operand, not holds)
            case ast.BoolOp(operation, operands) if isinstance(operation, ast.And) == holds:
                for operand in operands:
                    self.assume(operand, holds)
            case ast.Call(ast.Attribute(ast.Name(name), "startswith" | "endswith" as method), [argument]):
                if holds and name in self.variables:
                    affix = self.visit(argument)
                    affix = any_of(affix.items) if isinstance(affix, Items) else affix
                    self.variables[name] = for_each(
                        lambda value, each: strings.known_to_have(value, method, each), self.variables[name], affix
                    )

    def learn(self, value, holds):
        known, certainties = presence.sorted_out(conditions.known_if(value, holds))
        self.known = sieves.all_known([self.known, known])
        if certainties:
            self.presence.certainties |= certainties

    def branch_on(self, test, follow):
        """Calls `follow` with each way that a condition may go."""
        def action(holds):
            self.learn(value, holds)
            follow(holds)

        decided, value = self.decide(test)
        self.lookout.chances += decided is not None
        self.either(*[partial(action, holds) for holds in (True, False) if decided in (None, holds)])

    def visit_If(self, node):
        def follow(holds):
            self.assume(node.test, holds)
            self.run(node.body if holds else node.orelse)

        self.branch_on(node.test, follow)

    def visit_IfExp(self, node):
        values = []
        self.branch_on(node.test, lambda holds: values.append(self.visit(node.body if holds else node.orelse)))
        return any_of(values)

    def visit_BoolOp(self, node):
        if isinstance(node.op, ast.Or) and isinstance(node.values[0], ast.Name) and self.decide(node.values[0])[0]:
            return self.visit(node.values[0])
        match node:
            case ast.BoolOp(ast.And(), [ast.Name() as first, *_]) if self.settled(first, self.visit(first)) == NONE:
                self.lookout.chances += 1
                return NONE
        values = []

        def follow(operand):
            for earlier in values:
                self.learn(earlier, isinstance(node.op, ast.And))
            values.append(self.visit(operand))

        self.either(*[partial(follow, operand) for operand in node.values])
        earlier = set_options if isinstance(node.op, ast.Or) else false_options
        result = any_of([*(option for value in values[:-1] for option in earlier(value)), values[-1]])
        is_only_a_test = all(isinstance(each, (Constant, Unknown)) for each in options(result))
        if is_only_a_test and any(map(conditions.is_followed, values)):
            return (conditions.any_holds if isinstance(node.op, ast.Or) else conditions.all_hold)(values)
        return result

    def visit_Match(self, node):
        subject, missed = self.visit(node.subject), []

        def follow(case):
            for earlier in missed:
                self.learn(earlier, False)
            value = conditions.matched(subject, case.pattern)
            self.learn(value, True)
            missed.extend([] if case.guard else [value])
            for name in captured_names(case.pattern):
                self.assign(ast.Name(name), Unknown(name, may_have_folders=has_folders(subject), sources=[subject]))
            self.run(case.body)

        self.either(lambda: None, *[partial(follow, case) for case in node.cases])

    def visit_Try(self, node):
        self.trace.precautions += len(node.handlers)
        # A handler may be reached from any of the body's statements.
        states, start = [self.state()], len(self.presence.used)
        with self.trace.catching(handler.type for handler in node.handlers):
            for statement in node.body:
                self.run([statement])
                states.append(self.state())
        before, after = states[0], states[-1]
        used = set(self.presence.used[start:])

        def handle(handler):
            self.presence.certainties |= presence.shown_by_catching(handler.type, used)
            self.run(handler.body)

        def succeed():
            self.resume(after)
            self.run(node.orelse)

        self.resume(*states)
        self.either(succeed, *[partial(handle, handler) for handler in node.handlers])
        is_reachable = self.is_reachable
        self.resume(self.state() or after or before)
        self.run(node.finalbody)
        self.is_reachable &= is_reachable

    visit_TryStar = visit_Try

    def visit_Raise(self, node):
        self.generic_visit(node)
        self.is_reachable = False

    # Loops

    def look(self, owner, name=None):
        """Notes that the script uses what's in a list or a dict, or in a variable or a field."""
        for watch in self.watches:
            watch.look(owner, name)
            if original := getattr(owner, "original", None):
                watch.look(original)

    def repeating(self, follow):
        """Follows a loop. When looking ahead, it's followed again until a change has had time to get everywhere."""
        born, names, folder, places = next(serials), set(self.variables), self.locator.working_folder, set()
        for count in itertools.count(1):
            watch, chances = changes.Watch(born, is_repeat=count > 1), self.lookout.chances
            self.watches.append(watch)
            result = follow()
            self.watches.pop()
            changed = [] if self.may_miss_changes and not self.lookout.looks_ahead else list(watch.changes())

            # To repeat a long calculation would be slow, and would seldom give a new name.
            may_use_file = self.lookout.chances > chances
            pressing = {each.place for each in changed if not each.is_to_copy and each.matters(may_use_file, count)}
            self.may_miss_changes |= bool(pressing) or any(each.is_to_copy for each in changed)
            places |= pressing
            is_done = not pressing or count > len(places) or any(outer.is_repeat for outer in self.watches)
            if is_done or not self.lookout.looks_ahead or not self.is_reachable:
                break
            self.scope.variables = {name: value for name, value in self.variables.items() if name in names}
            self.locator.working_folder = folder

        # A change to one turn's copy of an item isn't seen by the loop's other turns, but it is afterward.
        for each in changed if self.lookout.looks_ahead else []:
            if each.is_to_copy:
                containers.store(each.owner.original, each.key, any_of(each.gained))
        return result

    def visit_For(self, node):
        self.repeating(partial(self.go_through, node))

    def go_through(self, node):
        values = self.visit(node.iter)
        with self.trace.going_through() as loop:
            loop.may_do_without = any(map(has_break, node.body))
            items, is_exact = containers.elements(values, loop)
            self.watches[-1].start(items, is_exact)
            has_turn = isinstance(values, Items) and bool(values.numbers)
            self.loop(node, [partial(self.assign, node.target, item) for item in items], is_exact, has_turn)

    visit_AsyncFor = visit_For

    def visit_While(self, node):
        has_turn = isinstance(node.test, ast.Constant) and bool(node.test.value)
        self.repeating(partial(self.loop, node, [partial(self.visit, node.test)], is_exact=False, has_turn=has_turn))

    def loop(self, node, beginnings, is_exact, has_turn):
        """Follows the body after each beginning. Unless the loop is exact, each stands for any number of turns."""
        outer, self.jumps = self.jumps, Jumps()
        names = [] if is_exact else [name for name in assigned_names(node.body) if name in self.variables]
        before, carried = {name: changes.held(self.scope, name) for name in names}, self.forget(names)
        for begin in beginnings:
            skipped = None if is_exact else self.state()
            with self.trace.loop(is_exact):
                begin()
                self.sure_statements.update(node.body)
                self.run(node.body)
            end = self.state()
            if skipped and (ends := list(filter(None, [end, *self.jumps.continues, *self.jumps.breaks]))):
                sure, born = presence.joined(ends), self.watches[-1].born
                skipped.certainties = sure if has_turn else presence.after_any_turns(skipped.certainties, sure, born)
            self.resume(end, skipped, *self.jumps.continues)
            self.jumps.continues.clear()
        breaks, self.jumps = self.jumps.breaks, outer
        self.run(node.orelse)
        self.resume(self.state(), *breaks)
        if has_turn and isinstance(node, ast.While) and breaks:  # There's no other way out.
            self.presence.certainties = presence.joined(breaks)
        for name in names:
            if name not in carried or not changes.is_covered(self.variables[name], carried[name]):
                self.watches[-1].seen[self.scope, name] = before[name]
        for name, blank in carried.items():
            values = options(self.variables[name])
            blank.sources += values
            if all(map(is_number, values)):
                self.variables[name] = Unknown(name, Kind.NUMBER, sources=values)
            else:
                self.variables[name] = any_of(value for value in values if value is not blank)

    def forget(self, names):
        """Gives each variable a blank for whatever an earlier turn of a loop left in it, and returns the blanks."""
        blanks = {}
        for name in names:
            values = options(self.variables[name])
            if all(isinstance(value, (Items, Mapping)) for value in values):
                continue
            if all(map(is_number, values)):
                self.variables[name] = blanks[name] = Unknown(name, Kind.NUMBER)
            else:
                blanks[name] = Unknown(name, may_have_folders=any(map(has_folders, values)))
                self.variables[name] = any_of([*values, blanks[name]])
        return blanks

    def visit_Break(self, node):
        self.jumps.breaks.append(self.state())
        self.is_reachable = False

    def visit_Continue(self, node):
        self.jumps.continues.append(self.state())
        self.is_reachable = False

    def comprehend(self, generators, result, add):
        return self.repeating(partial(self.generate, generators, result, add)) if generators else add()

    def generate(self, generators, result, add):
        first, *rest = generators
        values, outer, known = self.visit(first.iter), dict(self.variables), self.known
        with self.trace.going_through() as loop:
            items, is_exact = containers.elements(values, loop)
            self.watches[-1].start(items, is_exact)
            if isinstance(result, Items):
                result.is_exact &= is_exact and not first.ifs
            for item in items:
                self.assign(first.target, item)
                before, ends = self.presence.certainties, []
                if all(self.may_pass(test, ends) for test in first.ifs):
                    with self.trace.loop(is_exact):
                        self.comprehend(rest, result, add)
                sure, born = presence.joined([*ends, self.knowledge()]), self.watches[-1].born
                self.presence.certainties = sure if is_exact else presence.after_any_turns(before, sure, born)
                self.known = known
        self.scope.variables = outer | {name: self.variables[name] for name in self.unsettled & outer.keys()}
        return result

    def may_pass(self, test, failures):
        """Whether a comprehension's condition may hold. If so, it's taken to, and `failures` gets the other way."""
        holds, value = self.decide(test)
        if holds is None:
            failures.append(replace(self.knowledge(), known=conditions.known_if(value, False)))
        if holds is not False:
            self.learn(value, True)
            self.assume(test, True)
        return holds is not False

    def visit_ListComp(self, node):
        result = Items([])
        return self.comprehend(node.generators, result, lambda: result.items.append(self.visit(node.elt)))

    visit_SetComp = visit_GeneratorExp = visit_ListComp

    def visit_DictComp(self, node):
        result = Mapping([])
        self.comprehend(
            node.generators, result, lambda: containers.store(result, self.visit(node.key), self.visit(node.value))
        )
        if not any(generator.ifs for generator in node.generators):
            result.given = set(result.entries)
        return result
