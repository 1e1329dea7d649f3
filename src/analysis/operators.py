"""Python's operators, indexes and slices."""
import ast
import operator
from functools import partial

from . import containers, endings, paths, ranges, strings
from .ranges import Loop
from .values import (
    NONE, Choice, Constant, Items, Kind, Mapping, Sections, Text, Unknown, any_of, as_text, derive, for_each,
    has_folders, integer, is_number, label_of, literal, options, spread, text,
)

ARITHMETIC = {ast.Add: operator.add, ast.Sub: operator.sub, ast.Mult: operator.mul}
DIVISIONS = {ast.Div: operator.truediv, ast.FloorDiv: operator.floordiv, ast.Mod: operator.mod}


def truth(value):
    """What bool() would give, or None if that isn't known."""
    if isinstance(value, Constant):
        return bool(value.value)
    if isinstance(value, Text) and (value.fixed or not value.parts):
        return bool(value.parts)
    return None


def are_equal(left, right):
    """Is None if that isn't known."""
    if {type(left), type(right)} == {Text, Constant}:
        return False
    try:
        return strings.plain(left) == strings.plain(right)
    except ValueError:
        return None


def binary(operation, left, right):
    # Arithmetic seldom ends up in a name, and its combinations would multiply at every line.
    operands = [*options(left), *options(right)]
    if len(operands) > 4 and not any(isinstance(each, (Text, Items)) for each in operands):
        kind = Kind.NUMBER if all(map(is_number, operands)) else Kind.TEXT
        return Unknown("value", kind, may_have_folders=any(map(has_folders, operands)), sources=operands)
    return for_each(partial(apply, operation), left, spread(right) if operation is ast.Mod else right)


def apply(operation, left, right):
    has_text = isinstance(left, Text) or isinstance(right, Text)
    if operation is ast.Add and has_text:
        return text(as_text(left), as_text(right))
    if operation is ast.Add and (isinstance(left, Items) or isinstance(right, Items)):
        return containers.concatenated([left, right])
    if operation is ast.Mod and isinstance(left, Text):
        return strings.percent(left, right)
    if operation is ast.Div and has_text:
        return paths.as_pathlib(paths.join(left, right))
    if operation in ARITHMETIC and all(integer(each) is not None and abs(each.value) < 2**64 for each in (left, right)):
        return Constant(ARITHMETIC[operation](left.value, right.value))
    is_arithmetic = (is_number(left) and is_number(right)) or (operation is ast.Add and is_number(right))
    named = right if isinstance(left, Constant) else left
    kind = Kind.NUMBER if is_arithmetic and not has_text else Kind.TEXT
    result = derive(named, (operation, left, right), label_of(named), kind)
    return ranges.computed(result, partial(calculate, operation), left, right)


def calculate(operation, left, right):
    """Raises an error for any other operator, and for a number that may be growing without end."""
    if max(abs(left), abs(right)) >= 2**64:
        raise OverflowError()
    return (ARITHMETIC.get(operation) or DIVISIONS[operation])(left, right)


def item(container, key):
    """container[key]"""
    if isinstance(container, Choice) or isinstance(key, Choice):
        return for_each(item, container, key)
    if isinstance(container, (Items, Mapping)):
        return any_of(containers.look_up(container, key))
    result = derive(container, ("item", key), literal(key) or label_of(container))
    return ranges.computed(result, operator.getitem, container, key)


def some_sections(sections, start, stop):
    """sections[start:stop]. A bound that's left out is None."""
    if all(sections.is_sure(*((cut, None) if cut < 0 else (0, cut))) for cut in (start or 0, stop or 0)):
        return Sections(sections.items[start:stop])
    return Sections([text(paths.other_folders(paths.join(*sections.items), ("sections", start, stop)))])


def sliced(container, start, stop, step):
    """container[start:stop:step]"""
    if isinstance(container, Choice):
        return for_each(lambda option: sliced(option, start, stop, step), container)
    if step == NONE and all(bound == NONE or integer(bound) is not None for bound in (start, stop)):
        if isinstance(container, Sections) and container.is_exact:
            return some_sections(container, start.value, stop.value)
        if isinstance(container, Items) and container.is_exact:
            return Items(container.items[start.value:stop.value])
        if isinstance(container, Text) and (result := strings.sliced(container, start.value, stop.value)):
            return result
    if step == NONE and isinstance(container, Text) and (start == NONE or integer(start) is not None):
        rest = strings.sliced(container, start.value, None)
        if rest and (result := endings.up_to(rest, stop)):
            return result
    if isinstance(container, Items):
        return containers.reordered(container, Loop(reach=0))
    result = derive(container, ("slice", start, stop, step), label_of(container))
    return ranges.computed(result, lambda whole, *bounds: whole[slice(*bounds)], container, start, stop, step)
