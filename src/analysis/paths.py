"""Operations on paths that have blanks in them."""
import re

from .values import Kind, as_text, literal, text

# Stands for the folder's own absolute path. No real path has a zero byte.
TOP = "/\0"

ABSOLUTE = re.compile(r"/|~|[A-Za-z]+:/")


def as_path(value):
    """Scripts from Windows separate folders with backslashes."""
    return text(*(part.replace("\\", "/") if isinstance(part, str) else part for part in as_text(value).parts))


def split(whole, separator):
    """Splits a Text wherever its fixed parts have the separator."""
    sections = [[]]
    for part in whole.parts:
        first, *rest = part.split(separator) if isinstance(part, str) else [part]
        sections[-1].append(first)
        sections.extend([each] for each in rest)
    return [text(*section) for section in sections]


def joined_by(separator, sections):
    return text(*[piece for section in sections for piece in (separator, section)][1:])


def is_absolute(path):
    return bool(path.parts) and isinstance(path.parts[0], str) and ABSOLUTE.match(path.parts[0]) is not None


def is_folders(part):
    return not isinstance(part, str) and part.kind is Kind.FOLDERS


def join(*values):
    whole = text()
    for path in map(as_path, values):
        if is_absolute(path) or not whole.parts:
            whole = path
        else:
            has_slash = isinstance(whole.parts[-1], str) and whole.parts[-1].endswith("/")
            whole = text(whole, "" if has_slash else "/", path)
    return whole


def normalize(path):
    """Removes . and doubled slashes, and each .. along with the folder before it."""
    if path.fixed and "://" in path.fixed[0]:
        return path
    kept = []
    for at, name in enumerate(split(path, "/")):
        if literal(name) == "." or (literal(name) == "" and at > 0):
            continue
        can_leave = kept and literal(kept[-1]) not in ("", "\0", "..") and not any(map(is_folders, kept[-1].parts))
        if literal(name) == ".." and can_leave:
            kept.pop()
        else:
            kept.append(name)
    return joined_by("/", kept)


def from_top(path):
    """Makes an absolute path relative to the folder's top, if it starts there. Also says whether it's outside."""
    names = split(path, "/")
    if [literal(name) for name in names[:2]] != ["", "\0"]:
        return path, True
    return joined_by("/", names[2:]), len(names) > 2 and literal(names[2]) == ".."
