"""Operations on paths that have blanks in them."""
import itertools
import re

from . import searches
from .values import Items, Kind, Unknown, as_text, derive, has_open_depth, label_of, literal, text

# Stands for the folder's own absolute path. No real path has a zero byte.
TOP = "/\0"

ABSOLUTE = re.compile(r"/|~|[A-Za-z]+:/")
WILDCARD = re.compile(r"(\*\*/?|\*|\?|\[[^\]/]+\])")


def as_path(value):
    """Scripts from Windows separate folders with backslashes."""
    return text(*(part.replace("\\", "/") if isinstance(part, str) else part for part in as_text(value).parts))


def split(whole, separator):
    """Splits a Text wherever its fixed parts have the separator."""
    sections = [[]]
    for part in whole.parts:
        first, *rest = part.split(separator) if isinstance(part, str) else [part]
        sections[-1].append(first)
        sections.extend([each] for each in rest)
    return [text(*section) for section in sections]


def joined_by(separator, sections):
    return text(*[piece for section in sections for piece in (separator, section)][1:])


def is_absolute(path):
    return bool(path.parts) and isinstance(path.parts[0], str) and ABSOLUTE.match(path.parts[0]) is not None


def is_folders(part):
    return not isinstance(part, str) and part.kind is Kind.FOLDERS


def other_folders(value, operation):
    """A blank for folders that are made from others. They're different text, so they mustn't be the same blank."""
    return derive(value, operation, label_of(value), Kind.FOLDERS)


def join(*values):
    whole = text()
    for path in map(as_path, values):
        if is_absolute(path) or not whole.parts:
            whole = path
        else:
            has_slash = isinstance(whole.parts[-1], str) and whole.parts[-1].endswith("/")
            whole = text(whole, "" if has_slash else "/", path)
    return whole


def normalize(path):
    """Removes . and doubled slashes, and each .. along with the folder before it."""
    if path.fixed and "://" in path.fixed[0]:
        return path
    kept = []
    for at, name in enumerate(split(path, "/")):
        if literal(name) == "." or (literal(name) == "" and at > 0):
            continue
        if literal(name) != ".." or not kept or literal(kept[-1]) in ("", "\0", ".."):
            kept.append(name)
        elif has_open_depth(kept[-1]):
            kept = split(parent(joined_by("/", kept)), "/")
        else:
            kept.pop()
    return joined_by("/", kept)


def starts_at_top(path):
    return [literal(name) for name in split(path, "/")[:2]] == ["", "\0"]


def from_top(path):
    """Makes an absolute path relative to the folder's top, if it starts there. Also says whether it's outside."""
    names = split(path, "/")
    if [literal(name) for name in names[:2]] != ["", "\0"]:
        return path, True
    return joined_by("/", names[2:]), climbs_out(path)


def under_old_path(path, places):
    """The longest of the old paths that an absolute path is under, or None, and the path's name inside."""
    if starts_at_top(path):
        return None, path
    # A doubled slash after a drive, as in "D:/" + "/cores", has been taken for a URL's.
    names = split(normalize(joined_by(":/", split(path, "://"))), "/")
    fixed = list(itertools.takewhile(lambda name: name is not None, map(literal, names)))
    for size in range(len(fixed), 0, -1):
        if (old := "/".join(fixed[:size]) or "/") in places:
            return old, normalize(joined_by("/", [TOP, places[old], *names[size:]]))
    return None, path


def starts_with_slash(parts):
    return bool(parts) and isinstance(parts[0], str) and parts[0].startswith("/")


def absorb_slashes(parts):
    """In Stet a blank for folders includes the slash after it, so that it can stand for no folder at all."""
    rest, done = list(parts), []
    while rest:
        part = rest.pop(0)
        if is_folders(part) and starts_with_slash(rest):
            rest[0] = rest[0][1:]
        elif is_folders(part):
            done.append(other_folders(part, "all but the last"))
            part = derive(part, "last", part.label, Kind.WILDCARD if part.search or part.made_from else Kind.TEXT)
        done.append(part)
    return text(*done).parts


def at_walks_top(path):
    """A name such as root + ".txt" isn't inside the walked folder while root is that folder. Gives any such name."""
    for at, part in enumerate(path.parts):
        if is_folders(part) and path.parts[at + 1:] and not starts_with_slash(path.parts[at + 1:]):
            while not part.search and part.made_from and has_open_depth(part.made_from[0]):
                part = part.made_from[0].blanks[-1]
            top = parent(text(*path.parts[:at]))
            if part.search and base_name(top) in split(part.search.paths[0], "/"):
                yield text(top, *path.parts[at + 1:])


def below(path, start):
    """A walked folder's path from a folder above it, or None if it isn't one. Both are absolute."""
    names, above = split(as_text(path), "/"), split(as_text(start), "/")
    is_below = has_open_depth(names[-1]) and names[:-1][:len(above)] == above
    return joined_by("/", names[len(above):]) if is_below else None


def climbs_out(path):
    """Whether an absolute path starts at the folder's top, and leaves it."""
    return [literal(name) for name in split(path, "/")[:3]] == ["", "\0", ".."]


def wildcard():
    return Unknown("*", Kind.WILDCARD)


def globbed(pattern, skipped=()):
    """Puts a blank in place of each of a glob's wildcards. One that starts a name passes over the `skipped` shapes."""
    pattern, pieces = as_path(pattern), []
    for part in pattern.parts:
        for token in WILDCARD.split(part) if isinstance(part, str) else [part]:
            if not isinstance(token, str) or not WILDCARD.fullmatch(token):
                pieces.append(token)
            elif token == "**/":
                pieces += [Unknown("**", Kind.FOLDERS), "/"]
            elif token == "**":
                pieces += [Unknown("**", Kind.FOLDERS), "/", wildcard()]
            elif token == "*":
                pieces.append(wildcard())
            else:
                pieces.append(Unknown("?", Kind.CHARACTER))
    match pieces:
        case [*_, Unknown(kind=Kind.WILDCARD), ".", Unknown(kind=Kind.WILDCARD) as last, ""]:
            last.kind = Kind.EXTENSION  # *.* finds the same names if its dot is taken to be the last one.
    for name in split(text(*pieces), "/"):
        for blank in set(text(*name.parts[:1]).blanks) - set(pattern.blanks):
            blank.skipped = skipped
    return text(*pieces)


def is_bare(path):
    """Whether nothing is known of a path, as when it's from the command line."""
    return len(path.parts) == 1 and isinstance(path.parts[0], Unknown) and path.parts[0].kind is Kind.TEXT


def base_name(value):
    last = split(as_path(value), "/")[-1]
    if literal(last) == "\0":
        return text(Unknown("folder"))
    if has_open_depth(last):
        return text(derive(last, "name", label_of(last)))
    return last


def parent(value):
    path = as_path(value)
    *before, last = split(path, "/")
    if is_bare(path):
        return text(derive(path, "parent", f"{label_of(path)}.parent"))
    if literal(last) in ("\0", ".."):
        return join(path, text(".."))
    if has_open_depth(last):
        above = joined_by("/", before)
        return join(above if above == text(TOP) else parent(above), other_folders(last, "parent"))
    return text("/") if before == [text()] else joined_by("/", before)


def split_extension(value):
    path = as_path(value)
    *folders, name = split(path, "/")
    *before, after = split(name, ".")
    if before and before != [text()]:
        stem, extension = joined_by(".", before), text(".", after)
    elif name.parts and is_folders(name.parts[-1]):
        stem = text(other_folders(name, "stem"))
        extension = text(derive(name, "extension", "extension", Kind.WILDCARD))
    elif found := searches.split_ending(name, f"{label_of(name)}.stem"):
        stem, extension = found
    elif name.blanks:
        stem = text(derive(name, "stem", f"{label_of(name)}.stem"))
        extension = text(derive(name, "extension", "extension", Kind.WILDCARD))
    else:
        stem, extension = name, text()
    return joined_by("/", [*folders, stem]), extension


def as_pathlib(path):
    """A pathlib.Path has no slash at its end, and is a dot if it would be empty."""
    *names, last = split(path, "/")
    is_root = names == [text()]
    return text(".") if not path.parts else path if last.parts or is_root else joined_by("/", names)


def attribute(path, name):
    """An attribute of a pathlib.Path, or None."""
    match name:
        case "parent":
            return as_pathlib(parent(path))
        case "parents":
            parents = [parent(path)]
            while len(parents) < len(split(path, "/")) + 2:
                parents.append(parent(parents[-1]))
            return Items(parents)
        case "path":  # os.scandir's entries have this.
            return path
        case "name":
            return base_name(path)
        case "stem":
            return split_extension(base_name(path))[0]
        case "suffix":
            return split_extension(path)[1]
    return None


def renamed(path, method, new):
    """path.with_suffix(new), path.with_name(new) or path.with_stem(new)"""
    stem, extension = split_extension(path)
    if method == "with_suffix":
        return text(stem, as_text(new))
    return join(parent(path), new if method == "with_name" else text(as_text(new), extension))
