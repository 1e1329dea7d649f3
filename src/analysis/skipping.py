"""Works out which of a path's names are passed over, by a script's tests or by its searches."""
import functools

from . import heads, paths, searches, sieves
from .sieves import EVERYTHING, IS_FOLDER, Shape
from .values import Kind, Unknown, has_open_depth, symbols, text

ANY_FOLDERS = Unknown("**", Kind.FOLDERS)


def is_about_start(question, *followers):
    """Whether it asks how a name starts, and has the same answer whichever of these follows the name's first part."""
    match question:
        case Shape([str() as word, Kind.WILDCARD]):
            return not any(heads.may_run_on(word, after) for after in followers)
    return False


def tests_of(name, known, sought):
    """The tests that one name in a path has passed. If it only ends or starts like a found name, they're of that."""
    own = symbols(name.parts)
    for search, [path, *_] in sought.items():
        if not search.kinds:
            continue
        found, sieve = symbols(paths.split(path, "/")[-1].parts), known.get(search, EVERYTHING)
        if own == found:
            return sieves.only(sieve, lambda question: question != IS_FOLDER)
        if own[-len(found):] == found:
            return sieves.only(sieve, searches.is_about_ending)
        size = next((at for at, pair in enumerate(zip(own, found)) if pair[0] != pair[1]), min(len(own), len(found)))
        if text(*own[:size]).blanks:
            rests = own[size:], found[size:]
            return sieves.refusing(shape for shape in sieves.refused(sieve) if is_about_start(shape, *rests))
    return EVERYTHING


def without_skipped(name, sieve):
    return sieves.both(sieve, sieves.refusing(getattr(name.parts[0], "skipped", ()))) if name.parts else sieve


def asked_of_folder(sieve, before, after):
    """A sieve for the name of one of a path's folders, as a sieve for the whole path."""
    def whole(shape):
        name = text(*(part if isinstance(part, str) else Unknown("part", part) for part in shape.parts))
        parts = paths.absorb_slashes(paths.joined_by("/", [*before, name, *after]).parts)
        return searches.shape(parts, shape.ignores_case)._replace(has_folders=True)

    return frozenset(frozenset((whole(shape), holds) for shape, holds in way) for way in sieves.in_shapes(sieve))


def folder_sieves(path, known, sought):
    *folders, _ = paths.split(paths.from_top(path)[0], "/")
    deep = [blank for blank in path.blanks if paths.is_folders(blank)]

    # Between two blanks for folders, there's no telling which folder is which.
    if len(deep) > 1 and len({blank.skipped or blank for blank in deep}) > 1:
        return
    for at, name in enumerate(folders):
        around = [ANY_FOLDERS] * (len(name.parts) == 1 and paths.is_folders(name.parts[0]))
        sieve = without_skipped(name, tests_of(name, known, sought))
        yield asked_of_folder(sieve, folders[:at] + around, [*around, *folders[at + 1:], paths.wildcard()])


def sieve_for(path, sieve, known, sought):
    """What a whole path has to get through, given the tests that its last name has passed."""
    name = paths.split(path, "/")[-1]
    own = sieve if has_open_depth(name) else without_skipped(name, sieve)
    others = [each for each in folder_sieves(path, known, sought) if each != EVERYTHING]
    return functools.reduce(sieves.both, others, own)


def unwritten(access, ranges):
    """The names that a write would have had for the numbers that it skips, if they leave it no blank."""
    path, _ = paths.from_top(access.path)

    def names(blanks, rows):
        columns = dict(zip(blanks, zip(*rows)))
        return set(map("".join, zip(*(columns.get(part, [part] * len(rows)) for part in path.parts))))

    match ranges:
        case [only] if access.is_write and only.skipped and set(only.blanks) == set(path.blanks):
            return names(only.blanks, only.skipped) - names(only.blanks, only.reached)
    return set()


def own_sieve(access, sought, ranges):
    if names := unwritten(access, ranges):
        return sieves.refusing(Shape((name,), has_folders=True) for name in names)
    tests = tests_of(paths.split(access.path, "/")[-1], access.tests.known, sought)
    return sieve_for(access.path, tests, access.tests.known, sought)
