"""Lists and dicts, and what a loop over one gives."""
from dataclasses import replace

from . import budget, paths, ranges
from .definitions import Instance
from .presence import Stored
from .ranges import Loop, Numbering
from .searches import Cut, Search, search_for
from .values import (
    NONE, Choice, Constant, Items, Mapping, Sections, Tested, Text, Unknown, any_of, derive, has_folders,
    has_open_depth, integer, literal, options, set_options, tested, text, untested,
)

DISTURBING_METHODS = {
    "sort", "reverse", "remove", "pop", "discard", "clear", "difference_update", "intersection_update",
}


class Found(Items):
    """What a search gives. Each step of a walk has its own, which go with that step's folder."""


def afresh(value, born, copies):
    """The value with a new blank in place of each that was made after `born`.

    One item may stand for many, as a glob's does. Two loops over it aren't at the same file at the same time,
    so they mustn't share its blanks. `copies` has the loop that they're for, if any, under the key Loop.
    """
    match value:
        case Tested():
            copy = afresh(value.blank, born, copies)
            return tested(copy, {copy.giver: value.sieve})
        case Unknown() if value.serial > born:
            # If the blank that it was cut from has a copy, the same cut may have been made of that.
            whole = value.cut and copies.get(value.cut.whole)
            if whole and (twin := whole.derived.get((whole, value.cut.operation))):
                copies.setdefault(value, twin)
            if value not in copies:
                sources = value.sources if value.search else [value]
                copies[value] = copy = Unknown(value.label, value.kind, value.may_have_folders, sources)
                copy.is_named, copy.skipped = value.is_named, value.skipped
                copy.numbering = ranges.carried(value.numbering, born, copies)
                copy.search, copy.cut = afresh(value.search, born, copies), afresh(value.cut, born, copies)
                if copy.cut:
                    copy.cut.whole.derived[copy.cut.whole, copy.cut.operation] = copy
            return copies[value]
        case Search():
            if value not in copies:
                copies[value] = copy = replace(value)
                copy.paths = [afresh(path, born, copies) for path in value.paths]
                copy.known = {copies.get(search, search): sieve for search, sieve in value.known.items()}
            return copies[value]
        case Cut(whole, operation, before, after):
            before, after = (afresh(Text(parts), born, copies).parts for parts in (before, after))
            return Cut(afresh(whole, born, copies), operation, before, after)
        case Found() if value.born > born:
            found = Found([])
            for item in value.items:
                store(found, None, afresh(item, born, copies))
            return found
        case Text(parts):
            return text(*(afresh(part, born, copies) for part in parts))
        case Choice(choices):
            return any_of(afresh(option, born, copies) for option in choices)
        case Items() if value.born > born and value.is_exact:
            return copy_of(value, Items(afresh(item, born, copies) for item in value.items))
        case Mapping() if value.born > born:
            copy = Mapping((key, afresh(item, born, copies)) for key, item in value.entries.items())
            copy.given = set(value.given)
            return copy_of(value, copy)
        case Instance() if value.fields.born > born:
            return Instance(value.kind, value.fields, (*value.turns, (born, copies)))
    return value


def copy_of(original, copy):
    copy.original = original.original or original
    return copy


def field_of(instance, name):
    """A list or a dict isn't copied, so that what's added to it stays there."""
    value = instance.fields.variables[name]
    for born, copies in instance.turns:
        if not any(isinstance(option, (Items, Mapping)) for option in options(value)):
            copies.update([(copy, copy) for copy in copies.values()])  # A field may have been set in this turn.
            value = afresh(value, born, copies)
    return value


def elements(value, loop=Loop()):
    """What a loop over the value is given, and whether that's exactly one item for each turn."""
    if isinstance(value, Choice):
        return list(dict.fromkeys(item for option in set_options(value) for item in elements(option, loop)[0])), False
    if isinstance(value, Mapping):
        value = view(value, lambda key, _: key)
    if isinstance(value, Items) and value.items:
        budget.spend(len(value.items))
        if isinstance(value, Sections) and not value.is_sure(None, None):
            return [Unknown("item", sources=[item]) if has_open_depth(item) else item for item in value.items], False
        if value.is_exact:
            return list(value.items), True
        return [afresh(item, value.born, {Loop: loop}) for item in dict.fromkeys(value.items)], False
    # A list that seems to be empty may have been filled in some way that isn't followed.
    return [Unknown("item", may_have_folders=has_folders(value), sources=[value])], False


def some_of(value):
    """The items that the script may pick, if it doesn't go through them all."""
    return elements(value, Loop(reach=0))[0]


def has_found_names(value):
    """Whether it's a list of what a search found. To test one is a way to test whether a file exists."""
    return isinstance(value, Found) or (isinstance(value, Items) and search_for(value) is not None)


def many(make_item, kind=Items):
    """A list of any number of items, all like the one that's made."""
    result = kind([])
    store(result, None, make_item())
    return result


def mapped(value, function, loop=Loop()):
    result = Items([])
    items, result.is_exact = elements(value, loop)
    result.items = [function(item) for item in items]
    return result


def reordered(value, loop=Loop()):
    result = mapped(value, lambda item: item, loop)
    result.is_exact = False
    return result


def zipped(values):
    result, loop = Items([]), Loop()
    columns = [elements(value, loop) for value in values]
    loop.reach = min([loop.reach, *(len(items) for items, is_exact in columns if is_exact)])
    result.is_exact = all(is_exact for _, is_exact in columns)
    rows = zip(*(items for items, _ in columns)) if result.is_exact else [[any_of(items) for items, _ in columns]]
    result.items = [Items(row) for row in rows]
    return result


def concatenated(values):
    result = Sections([]) if any(isinstance(value, Sections) for value in values) else Items([])
    for value in values:
        is_whole = isinstance(value, Items) and (not value.items or (isinstance(value, Sections) and value.is_exact))
        items, is_exact = (value.items, True) if is_whole else elements(value)
        result.items += items
        result.is_exact &= is_exact
    return result


def is_known(key):
    return isinstance(key, Constant) or literal(key) is not None


def view(mapping, function):
    result = Items(function(key, value) for key, value in mapping.entries.items())
    result.is_exact, result.born = all(map(is_known, mapping.entries)), mapping.born
    return result


def looked_up(stored_key, value, key, born):
    """The value of a dict's entry, which may stand for many, when it's asked for by another key."""
    copies = {}
    match untested(stored_key), untested(key):
        case Text([stored]), Text([asked]) if getattr(stored, "search", None) and getattr(asked, "search", None):
            if stored.search.first is asked.search.first:
                copies = dict(zip(stored.search.paths[0].blanks, asked.search.paths[0].blanks))
                copies[stored.search] = asked.search
                return afresh(value, born, copies)
        case Unknown(numbering=Numbering(stored)), Unknown(numbering=Numbering(asked)):
            if list(stored_key.numbering.values() or ()) == list(key.numbering.values() or ()):
                return afresh(value, born, {stored: asked})
    result = afresh(value, born, copies)
    for copy in copies.values():
        if isinstance(copy, Unknown):
            copy.sources.append(key)
    return result


def section_at(sections, at):
    """One that depends on how many folders there are."""
    path = paths.join(*sections.items)
    return paths.base_name(path) if at == -1 else text(derive(path, ("section", at), "folder"))


def look_up(container, key):
    """The values that container[key] may be, as far as they're known."""
    if isinstance(container, Mapping):
        budget.spend(len(container.entries))
        return [
            value if untested(each) == untested(key) else looked_up(each, value, key, container.born)
            for each, value in container.entries.items()
            if each == key or not (is_known(each) and is_known(key))
        ]
    at = integer(key)
    if container.is_exact and at is not None:
        if isinstance(container, Sections) and not container.is_sure(*((at, None) if at < 0 else (0, at + 1))):
            return [section_at(container, at)]
        return container.items[at:][:1] if at >= -len(container.items) else []
    return some_of(container)


def store(container, key, value):
    """The old value is kept beside the new one, since the store may be in a branch that isn't taken."""
    if isinstance(container, Mapping):
        for each in options(key):
            container.entries[each] = any_of([container.entries.get(each, value), value])
    elif isinstance(container, Items):
        container.items.append(value)
        container.is_exact, container.numbers = False, None
    elif isinstance(container, Unknown):
        container.sources += [key, value]
        match container.made_from:
            case [Unknown() as outer, ["item", outer_key]]:
                store(outer, outer_key, value)


def put(trace, container, key, value):
    """container[key] = value"""
    store(container, key, value)
    if isinstance(container, Mapping):
        trace.presence.certainties |= {Stored(container, untested(key))}


def remove(trace, container, key):
    """del container[key]. The old value is kept, as for a store."""
    if isinstance(container, Mapping):
        keys = [key] if is_known(key) else container.entries
        container.given.difference_update(keys)
        trace.presence.certainties -= {Stored(container, untested(each)) for each in keys}
    elif isinstance(container, Items):
        container.is_exact, container.numbers = False, None


def got(trace, mapping, key, default=NONE):
    """mapping.get(key, default)"""
    found, sure = look_up(mapping, key), trace.presence.certainties
    if all(each in mapping.given or Stored(mapping, untested(each)) in sure for each in options(key)):
        return any_of(found)
    # A dict that seems to be empty may be filled by a loop's earlier turns.
    return any_of([*found, default]) if found or is_known(key) or default != NONE else Unknown("value")


def call_method(trace, container, name, arguments):
    match container, name, arguments.positional:
        case Items(), "append" | "add" | "insert", [*_, item]:
            store(container, None, item)
        case Items(), "extend" | "update", [more]:
            for item in elements(more)[0]:
                store(container, None, item)
        case Items(), _, _ if name in DISTURBING_METHODS:
            container.is_exact, container.numbers = False, None
            return any_of(some_of(container))
        case Mapping(), "keys" | "values" | "items", []:
            return view(container, lambda key, value: {"keys": key, "values": value, "items": Items([key, value])}[name])
        case Mapping(), "get" | "pop", [key, *default]:
            result = got(trace, container, key, *default[:1])
            if name == "pop":
                remove(trace, container, key)
            return result
        case Mapping(), "clear", []:
            remove(trace, container, Unknown("key"))
        case Mapping(), "setdefault", [key, value]:
            put(trace, container, key, value)
            others = [] if is_known(key) else [old for each, old in container.entries.items() if is_known(each)]
            return any_of([container.entries.get(key, value), *others])
        case Mapping(), "update", others:
            for other in [*others, Mapping((text(key), value) for key, value in arguments.named.items())]:
                entries = other.entries if isinstance(other, Mapping) else {Unknown("key"): Unknown("value")}
                for key, value in list(entries.items()):
                    put(trace, container, key, value)
        case _, "copy", []:
            return container
        case _:
            return Unknown(name, sources=[container, *arguments.values()])
    return NONE
