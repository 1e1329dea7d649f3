"""Which calls read and write files."""
import re

from . import paths, searches
from .values import NONE, OpenFile, Text, Unknown, any_of, as_text, literal, options, text

NAME_KEYWORDS = (
    "file", "fname", "filename", "file_name", "name", "path", "fp", "io", "filepath_or_buffer", "path_or_buf",
    "excel_writer", "file_ref", "uri",
)

# Functions that take a name and a mode, with the mode that they have by default.
OPENERS = {
    **dict.fromkeys(
        [
            "open", "file", "io.open", "codecs.open", "gzip.open", "gzip.GzipFile", "bz2.open", "lzma.open",
            "tarfile.open", "zipfile.ZipFile", "h5py.File", "netCDF4.Dataset", "rasterio.open", "segyio.open",
            "pandas.ExcelFile",
        ],
        "r",
    ),
    **dict.fromkeys(["pandas.ExcelWriter", "xlsxwriter.Workbook", "matplotlib.backends.backend_pdf.PdfPages"], "w"),
}

# What follows the name in these isn't a mode.
MODE_BY_NAME_ONLY = {
    "pandas.ExcelFile", "pandas.ExcelWriter", "xlsxwriter.Workbook", "matplotlib.backends.backend_pdf.PdfPages",
}

# What these open has methods that use other files.
ARCHIVES = {"tarfile.open", "zipfile.ZipFile"}
LOADERS = {"PIL.Image.open", "Image.open", "lasio.read", "lasio.LASFile"}

# These go by the last part of their name, since the same function is in several libraries, or is a method.
READERS = {
    "read_csv", "read_table", "read_fwf", "read_excel", "read_json", "read_parquet", "read_pickle", "read_hdf",
    "read_feather", "read_file", "loadtxt", "genfromtxt", "fromfile", "load", "loadmat", "imread", "load_workbook",
    "open_workbook", "open_dataset",
}
WRITERS = {
    "to_csv", "to_excel", "to_json", "to_parquet", "to_pickle", "to_hdf", "to_feather", "to_html", "to_latex",
    "to_netcdf", "to_file", "tofile", "savetxt", "save", "savez", "savez_compressed", "savemat", "savefig", "imsave",
    "imwrite",
}
LOOKING_METHODS = {"seek", "read", "readline", "readlines", "get", "keys", "values", "items", "visit", "visititems"}
COPIERS = {"shutil.copy", "shutil.copy2", "shutil.move"}
RENAMERS = {"shutil.copyfile", "os.rename", "os.renames", "os.replace", "os.link"}
LOGGERS = re.compile(r"logging\.(basicConfig|(handlers\.)?\w*FileHandler)")

# These add their extension to a name that lacks it.
ADDED_EXTENSIONS = {"numpy.save": ".npy", "numpy.savez": ".npz", "numpy.savez_compressed": ".npz"}

# These only take files that are open already.
STREAM_LIBRARIES = {"json", "pickle", "cPickle", "marshal", "yaml", "tomllib", "csv"}

RUNS_CODE = re.compile(
    r"subprocess\.(run|call|check_call|check_output|Popen)|(subprocess|commands)\.get(status)?output"
    r"|(os|popen2)\.popen\d?|os\.(system|startfile|exec[lv]\w*|(posix_)?spawn\w*)|runpy\.run_\w+|imp\.load_\w+"
    r"|exec|execfile|eval|globals|__import__|importlib\.import_module"
)

# These are sure to use a file, but which one or how isn't followed.
UNFOLLOWED = {"os.open", "os.symlink", "os.truncate", ".symlink_to", ".hardlink_to", "argparse.FileType", "click.File"}
COPIES_FOLDERS = {"copytree", "extractall", "unpack_archive", "make_archive"}

# Calls that are often given a file's name, and don't use what's in the file.
HARMLESS = re.compile(
    r"(os|sys|re|fnmatch|logging|warnings|argparse)\..*|(.*\.)?("
    r"print|isinstance|repr|exit|debug|info|warning|error|exception|get|endswith|startswith|find|index"
    r"|match|search|append|remove|rmtree|title|suptitle|[xy]label|set_\w+|writerow|\w*Error|Exception)"
)

# With * for each blank, a name has an extension, or else it ends with a blank that's an extension or is in a folder.
FILE_NAME = re.compile(r".*[^\s.]\.([A-Za-z]\w{0,7}|7z)|\S*\w(\*?\.|/\S*)\*")


class Archive(Unknown):
    """An open zip or tar file."""


def open_file(trace, name, mode, is_always_readable=False):
    """A mode's letters may be in any order, and an archive's are followed by its compression, as in r:xz."""
    letters = set("r+" if literal(mode) is None else re.split("[:|]", literal(mode))[0])
    if not letters & set("wxa"):
        trace.read(name)
    if letters & set("wxa+"):
        trace.write(name, replaces=bool(letters & set("wx")), appends="a" in letters, is_exclusive="x" in letters)
    is_readable = "a" in letters and ("+" in letters or is_always_readable) and not isinstance(name, OpenFile)
    return OpenFile(trace.locator.absolute(name) if is_readable else None)


def look_in(trace, value):
    """Many a log is opened with a+, so that's only a read once the script looks at what's in the file."""
    for option in options(value):
        if isinstance(option, OpenFile) and option.readable:
            trace.read(option.readable)


def may_append(mode):
    return literal(mode) is None or "a" in literal(mode)


def has_extension(name):
    return "." in "".join(paths.base_name(name).fixed)


def is_word(name):
    return not name.blanks and not has_extension(name)


def names_of_copy(source, target):
    """The target may be the copy's own name, or the folder that it goes in."""
    name, last = paths.base_name(source), paths.base_name(target)
    inside = paths.join(target, name)
    if last.parts[-len(name.parts):] == name.parts or FILE_NAME.fullmatch(searches.outline(last)):
        return [target]
    is_folder = literal(last) in ("", ".", "..") or not (last.blanks or has_extension(last) or is_word(name))
    return [inside] if is_folder else [target, inside]


def copy_file(trace, source, target, may_be_folder):
    trace.read(source)
    trace.write(any_of(names_of_copy(source, target)) if may_be_folder else target)
    return target


def written_name(function, name, arguments):
    if not isinstance(name, Text):
        return name
    if function in ADDED_EXTENSIONS and paths.split_extension(name)[1] != text(ADDED_EXTENSIONS[function]):
        longer = text(name, ADDED_EXTENSIONS[function])
    elif function.endswith("savefig") and not has_extension(name) and "format" not in arguments.named:
        longer = text(name, ".png")
    else:
        return name
    # A found name may have the extension already.
    return any_of([name, longer]) if searches.open_end(name) else longer


def is_reader(function):
    library, short_name = function.partition(".")[0], function.rpartition(".")[2]
    return function in LOADERS or (short_name in READERS and library not in STREAM_LIBRARIES)


def uses_files(function):
    return is_reader(function) or function in OPENERS or function.rpartition(".")[2] in WRITERS


def is_file_method(name):
    return name in READERS or name in WRITERS or f".{name}" in UNFOLLOWED


def is_listed(function):
    """Whether a function is known here by its full name."""
    tables = [OPENERS, LOADERS, COPIERS, RENAMERS, ADDED_EXTENSIONS]
    return any(function in table for table in tables) or RUNS_CODE.fullmatch(function) is not None


def call(trace, function, arguments):
    """Records a call to a library's function, or to a method of something unknown, whose name starts with a dot."""
    short_name = function.rpartition(".")[2]
    name = arguments.get(0, *NAME_KEYWORDS, None)
    if function in OPENERS:
        mode = arguments.named.get("mode") if function in MODE_BY_NAME_ONLY else arguments.get(1, "mode")
        opened = open_file(trace, name or Unknown("file"), mode or text(OPENERS[function]), function == "h5py.File")
        return Archive("archive") if function in ARCHIVES else opened
    if LOGGERS.fullmatch(function):
        trace.write(name or NONE, replaces=False, appends=may_append(arguments.get(1, "mode", "filemode")))
        return NONE
    if function in COPIERS | RENAMERS:
        source, target = arguments.get(0, "src") or Unknown("file"), arguments.get(1, "dst") or Unknown("file")
        return copy_file(trace, source, target, may_be_folder=function in COPIERS)
    if function in ("io.StringIO", "io.BytesIO", "StringIO.StringIO", "tempfile.TemporaryFile"):
        return OpenFile()

    is_well_log = isinstance(name, Text) and (literal(paths.split_extension(name)[1]) or "").lower() == ".las"
    if is_reader(function) and name:
        trace.read(name)
    elif (short_name in WRITERS and name) or (function == ".write" and is_well_log):
        mode = arguments.named.get("mode")
        trace.write(written_name(function, name, arguments), replaces=not mode, appends=bool(mode) and may_append(mode))
    elif RUNS_CODE.fullmatch(function):
        trace.doubt(f"calls {function}, which may run code that isn't followed")
    elif function in UNFOLLOWED:
        trace.doubt(f"calls {function.lstrip('.')}, which may read or write a file")
    elif short_name in COPIES_FOLDERS:
        trace.doubt(f"calls {short_name}, which may write many files")
    else:
        if not HARMLESS.fullmatch(function):
            doubt_file_names(trace, function.lstrip("."), arguments)
        return None
    return Unknown(short_name)


def is_file_name(value):
    shown = searches.outline(value)
    match value.parts:
        case [*_, Unknown() as last] if "/" in shown and searches.ends_name(last):
            return True
    return FILE_NAME.fullmatch(shown) is not None


def doubt_file_names(trace, function, arguments):
    for value in arguments.contents():
        if isinstance(value, Text) and is_file_name(value):
            path = trace.locate(value)
            is_moved = trace.locator.home or trace.locator.old_paths_of(value)
            for name in options(path) if is_moved else [value]:
                shown = searches.outline(as_text(name)).removeprefix(paths.TOP + "/")
                trace.doubt(f"passes {shown} to {function}, which may read or write it")


def call_archive_method(trace, name, arguments):
    """Returns None if it isn't a method that puts files in the archive."""
    if name == "write":
        trace.read(arguments.get(0, "filename") or Unknown("file"))
    elif name == "add":
        trace.doubt("calls add, which may read many files")
    else:
        return None
    return NONE


def call_path_method(trace, path, name, arguments):
    """Records a call to one of pathlib's methods. Returns None if it isn't one that uses the file."""
    match name, arguments.positional:
        case "open", _:
            return open_file(trace, path, arguments.get(0, "mode") or text("r"))
        case "read_text" | "read_bytes", _:
            trace.read(path)
            return Unknown("contents")
        case "write_text" | "write_bytes", _:
            trace.write(path)
            return NONE
        case "touch", _ if isinstance(path, Text):
            trace.write(path, replaces=False, appends=True)
            return NONE
        case "rename" | "replace", [target] if isinstance(path, Text):
            return copy_file(trace, path, target, may_be_folder=False)
    return None
