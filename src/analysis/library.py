"""What calls to Python's own functions and to libraries give."""
import functools
import inspect
import re

from . import conditions, containers, files, paths, ranges, searches, strings
from .searches import FILES, FOLDERS
from .values import (
    NONE, Arguments, Choice, Constant, External, Items, Kind, Mapping, OpenFile, Text, Unknown, any_of, as_text,
    derive, for_each, has_folders, integer, known_of, label_of, literal, spread, tested, text,
)

CONSTANTS = {"os.sep": "/", "os.path.sep": "/", "os.curdir": ".", "os.pardir": "..", "os.extsep": "."}
PATH_OPTION = re.compile("dir|folder|path|file|out")
REMOVERS = {"os.remove", "os.unlink", "shutil.rmtree"}
MOVERS = {"os.rename", "os.renames", "os.replace", "shutil.move"}
STORING_METHODS = {"add", "append", "appendleft", "extend", "insert", "put", "setdefault", "update"}

# Each function's model, by its full name. A model takes the Trace and the call's positional arguments.
# It returns None if it can't tell the result.
MODELS = {}

# The names by which a call may be given those arguments.
KEYWORDS = {
    **dict.fromkeys(["os.listdir", "os.scandir"], ["path"]),
    **dict.fromkeys(["glob.glob", "glob.iglob"], ["pathname", "root_dir"]),
    "os.walk": ["top"],
    "os.path.relpath": ["path", "start"],
}

signature = functools.cache(inspect.signature)


def models(*names):
    def register(model):
        MODELS.update(dict.fromkeys(names, model))
        return model
    return register


@models("str", "os.fspath", "os.path.expanduser")
def unchanged(trace, value):
    return as_text(value)


@models("format")
def formatted(trace, value, spec=text()):
    return strings.formatted(value, literal(spec))


@models("int")
def to_integer(trace, value):
    if integer(value) is not None:
        return value
    return ranges.computed(derive(value, "int", label_of(value), Kind.NUMBER), int, value)


@models("float", "round", "abs")
def to_number(trace, value, *rest):
    return Unknown(label_of(value), Kind.NUMBER, sources=[] if isinstance(value, Items) else [value])


@models("len")
def length(trace, value):
    return to_number(trace, value) if literal(value) is None else Constant(len(literal(value)))


@models("os.path.join", "posixpath.join")
def join(trace, *names):
    return paths.join(*names)


@models("pathlib.Path", "pathlib.PurePath")
def make_path(trace, *names):
    return paths.as_pathlib(paths.join(*names))


@models("os.path.normpath")
def normalize(trace, path):
    return paths.normalize(paths.as_path(path))


@models("os.path.abspath", "os.path.realpath", "os.getcwd", "pathlib.Path.cwd")
def absolute(trace, path=text()):
    return trace.locator.absolute(path)


@models("os.path.relpath")
def relative(trace, path, start=None):
    return start and paths.below(trace.locator.absolute(path), trace.locator.absolute(start))


@models("pathlib.Path.home")
def home(trace):
    return text("~")


@models("os.path.basename")
def base_name(trace, path):
    return paths.base_name(path)


@models("os.path.dirname")
def parent(trace, path):
    return paths.parent(path)


@models("os.path.split")
def split(trace, path):
    return Items([paths.parent(path), paths.base_name(path)])


@models("os.path.splitext")
def split_extension(trace, path):
    return Items(paths.split_extension(path))


@models("os.path.isdir")
def is_folder(trace, path):
    return for_each(conditions.is_folder, trace.locator.inside(path))


@models("os.path.isfile")
def is_file(trace, path):
    return conditions.is_file(trace, path)


@models("os.path.lexists")
def has_entry(trace, path):
    return conditions.exists(trace, path, unless=())


@models("os.path.exists")
def exists(trace, path):
    return conditions.exists(trace, path)


@models("any")
def any_holds(trace, values):
    items = conditions.exact_items(values)
    return conditions.any_holds(items) if items else Unknown("any")


@models("range", "xrange", "numpy.arange", "itertools.count")
def numbers(trace, *bounds):
    return containers.many(lambda: Unknown("number", Kind.NUMBER))


def search(trace, make_name, folder=text(), kinds=(FILES, FOLDERS), call=None):
    """What a search or a listing gives. Its names start at the folder."""
    found = containers.many(make_name, containers.Found)
    name = found.items[0]
    kinds = [FOLDERS] if name.parts and str(name.parts[-1]).endswith("/") else kinds
    path = trace.locate(for_each(paths.join, folder, name), "lists a folder")
    trace.searches.append(searches.note(path, found.born, kinds, trace.distrusts_cuts, call or object()))
    return found


@models("glob.glob", "glob.iglob")
def glob(trace, pattern, root_dir=text(), *, skipped=(searches.IS_HIDDEN,)):
    # Nobody writes ** without meaning it, so the `recursive` argument isn't looked at.
    return search(trace, lambda: paths.globbed(pattern, skipped), root_dir)


@models("fnmatch.filter")
def filtered(trace, names, pattern):
    match containers.elements(names)[0]:
        case [Text([Unknown(cut=None) as name])] if searches.ends_name(name):
            folder = tested(any_of(map(paths.parent, name.search.paths)), name.search.known)
            trace.set_aside(names)
            make_name = functools.partial(paths.globbed, pattern, name.skipped)
            found = search(trace, make_name, folder, name.search.kinds, name.search.call)
            for sieve in known_of(text(name)).values():
                found.items[0] = tested(found.items[0], {blank.search: sieve for blank in found.items[0].blanks})
            return found
    kept = containers.many(lambda: paths.globbed(pattern))
    for blank in kept.items[0].blanks:
        if blank.serial > kept.born:
            blank.sources.append(names)
    return kept


@models("os.listdir")
def list_folder(trace, folder=text()):
    found = search(trace, lambda: text(paths.wildcard()), folder)
    found.folder = trace.locator.absolute(folder)
    return found


@models("os.scandir")
def scan_folder(trace, folder=text()):
    return search(trace, lambda: paths.join(folder, paths.wildcard()))


@models("os.walk")
def walk(trace, top):
    call = object()

    def visit(folder):
        names = [search(trace, lambda: text(paths.wildcard()), folder, [kind], call) for kind in (FOLDERS, FILES)]
        return Items([folder, *names])

    def any_step():
        folders = search(trace, lambda: paths.join(top, Unknown("**", Kind.FOLDERS)), kinds=[], call=call)
        return visit(folders.items[0])

    steps = containers.many(any_step)
    steps.first = lambda: visit(paths.as_path(top))
    return steps


def with_all_of(values, copy):
    """The copy, which a test by `in` can't tell from the list that it was made of."""
    if isinstance(values, Items):
        copy.numbers, copy.folder = ranges.numbers_in(values), values.folder
    return copy


@models("list", "tuple", "iter", "tqdm.tqdm")
def listed(trace, values=None):
    return with_all_of(values, containers.concatenated([values] if values else []))


@models("sorted", "reversed", "set", "frozenset", "natsort.natsorted")
def reordered(trace, values=None):
    return with_all_of(values, containers.reordered(values) if values else Items([]))


@models("min", "max", "random.choice")
def one_of(trace, values):
    return any_of(containers.some_of(values))


@models("next")
def first_of(trace, values):
    """next(os.walk(top)) lists the top folder alone."""
    return values.first() if hasattr(values, "first") else one_of(trace, values)


@models("enumerate")
def enumerated(trace, values, start=None):
    return containers.mapped(values, lambda item: Items([Unknown("index", Kind.NUMBER), item]))


@models("zip")
def zipped(trace, *values):
    return containers.zipped(values)


def fits(model, arguments):
    """Whether a model takes these arguments. A call that it doesn't take is treated as unknown."""
    try:
        signature(model).bind(None, *arguments.positional)
    except TypeError:
        return False
    return True


def unbound(name, star_imports):
    """A name that the script never assigns is built in, or came from `from module import *`."""
    full_names = [f"{module}.{name}" for module in star_imports]
    known = (each for each in full_names if each in MODELS or each == "os.chdir" or files.is_listed(each))
    return External(next(known, name))


def attribute(owner, name):
    full_name = f"{owner.name}.{name}"
    if full_name in ("sys.stdin", "sys.stdout", "sys.stderr"):
        return OpenFile()
    if full_name in ("sys.argv", "os.environ"):
        return Unknown(name)
    return text(CONSTANTS[full_name]) if full_name in CONSTANTS else External(full_name)


def call_function(trace, name, arguments):
    trace.precautions += name.rpartition(".")[2] in ranges.PRECAUTIONS
    if name in REMOVERS:
        trace.set_aside(arguments.get(0, "path"))
    if name in REMOVERS | MOVERS:
        trace.remove(arguments.get(0, "path", "src") or Unknown("file"))
    if name in ranges.FUNCTIONS and (fixed := ranges.fixed(arguments)) is not None:
        result = containers.many(lambda: ranges.number_in(fixed))
        result.numbers = fixed
        return result
    if name == "os.chdir":
        trace.locator.working_folder = trace.locator.new_working_folder(arguments.get(0, "path") or Unknown("folder"))
        return NONE
    if name == "dict" and not arguments.positional:
        return Mapping((text(key), value) for key, value in arguments.named.items())
    return with_each_option(trace, arguments, lambda chosen: call_with_options_chosen(trace, name, chosen))


def with_each_option(trace, arguments, call):
    """If there are several, no one of the calls is sure to be made."""
    if not any(isinstance(value, Choice) for value in arguments.values()):
        return call(arguments)
    with trace.branch(), trace.choosing(arguments.values()):
        return arguments.for_each(call)


def call_with_options_chosen(trace, name, arguments):
    if name in KEYWORDS:
        given = [arguments.get(at, keyword) for at, keyword in enumerate(KEYWORDS[name])]
        arguments = Arguments([value for value in given if value not in (None, NONE)], arguments.named)
    if name in MODELS and fits(MODELS[name], arguments):
        if MODELS[name] is glob and arguments.get(2, "include_hidden", None) not in (None, NONE, Constant(False)):
            return glob(trace, *arguments.positional, skipped=())
        if result := MODELS[name](trace, *arguments.positional):
            return result
    return files.call(trace, name, arguments) or unknown_result(name.rpartition(".")[2], arguments)


def unknown_result(name, arguments, *receiver):
    """A function that's given a path, as re.sub may be, may well return one."""
    sources = [*receiver, *arguments.values()]
    return Unknown(name, may_have_folders=any(map(has_folders, arguments.positional)), sources=sources)


def add_argument(parser, arguments):
    """An option whose default is a file or a folder is taken to have that value. Any other is a blank."""
    flags = [literal(flag) or "" for flag in arguments.positional]
    flag = next((flag for flag in flags if flag.startswith("--")), flags[0] if flags else "")
    name = literal(arguments.named.get("dest")) or flag.lstrip("-").replace("-", "_")
    default = arguments.named.get("default")
    if isinstance(default, Text) and (PATH_OPTION.search(name) or re.search(r"/|\.[A-Za-z]", "".join(default.fixed))):
        parsed = derive(parser, "options", "options")
        parsed.derived[parsed, ("attribute", name)] = default
    return NONE


def search_below(trace, path, pattern):
    """path.glob(pattern)"""
    found = search(trace, lambda: paths.join(path, paths.globbed(pattern)))
    found.items[0] = paths.as_pathlib(found.items[0])
    return found


def call_path_method(trace, path, name, arguments):
    match name, arguments.positional:
        case "joinpath", names:
            return make_path(trace, path, *names)
        case "with_suffix" | "with_name" | "with_stem", [new]:
            return paths.renamed(path, name, new)
        case "resolve" | "absolute", []:
            return trace.locator.absolute(path)
        case "relative_to", [start]:
            return relative(trace, path, start)
        case "glob", [pattern]:
            return search_below(trace, path, pattern)
        case "rglob", [pattern]:
            return search_below(trace, path, text("**/", as_text(pattern)))
        case "iterdir", []:
            return search(trace, lambda: paths.join(path, paths.wildcard()))
        case "walk", _ if isinstance(path, Text):
            return walk(trace, path)
        case "expanduser" | "as_posix", []:
            return as_text(path)
    return files.call_path_method(trace, path, name, arguments)


def call_method(trace, receiver, name, arguments):
    trace.precautions += name in ranges.PRECAUTIONS
    if name in files.LOOKING_METHODS:
        files.look_in(trace, receiver)
    if name == "unlink":
        trace.set_aside(receiver)
    if name in ("unlink", "rename") and isinstance(receiver, Text):
        trace.remove(receiver)
    # A sum such as table + " m" is taken for text, but no text or list has such a method.
    if isinstance(receiver, (Text, Items)) and files.is_file_method(name):
        receiver = Unknown("value", sources=[receiver])
    if isinstance(receiver, (Items, Mapping)):
        return containers.call_method(trace, receiver, name, arguments)
    if name == "join":
        arguments = Arguments([spread(value) for value in arguments.positional], arguments.named)
    return with_each_option(trace, arguments, functools.partial(call_method_with_options_chosen, trace, receiver, name))


def call_method_with_options_chosen(trace, receiver, name, arguments):
    if isinstance(receiver, files.Archive) and (result := files.call_archive_method(trace, name, arguments)):
        return result
    if isinstance(receiver, (Text, Unknown)):
        if result := (
            conditions.call_method(trace, receiver, name, arguments)
            or call_path_method(trace, receiver, name, arguments)
            or strings.call_method(receiver, name, arguments)
        ):
            return result
    if isinstance(receiver, Unknown):
        if name == "add_argument":
            return add_argument(receiver, arguments)
        if name == "parse_args":
            return derive(receiver, "options", "options")
        if name in STORING_METHODS:
            containers.store(receiver, None, Items(arguments.values()))
        return files.call(trace, f".{name}", arguments) or unknown_result(name, arguments, receiver)
    return Unknown(name, may_have_folders=has_folders(receiver), sources=[receiver, *arguments.values()])
