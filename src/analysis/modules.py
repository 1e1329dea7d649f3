"""Parses the folder's scripts, and finds those that another imports."""
import ast
import posixpath
import sys
import warnings

from . import paths, python2
from .definitions import Scope
from .values import text

LIBRARIES = sys.stdlib_module_names | {"numpy", "pandas", "scipy", "matplotlib"}


def parse(code):
    try:
        return parse_python3(code)
    except SyntaxError as error:
        try:
            return parse_python3(python2.modernized(code))
        except SyntaxError:
            raise error from None


def parse_python3(code):
    with warnings.catch_warnings():
        warnings.simplefilter("ignore")
        try:
            return ast.parse(code)
        except ValueError as error:
            raise SyntaxError(str(error)) from error


class Module(Scope):
    """A script or a package in the folder. `stem` is its path, with no .py."""

    def __init__(self, stem, script, name):
        super().__init__(None, {"__file__": text(paths.TOP, "/", script or stem), "__name__": text(name)})
        self.stem = stem
        self.folder = posixpath.dirname(script) if script else stem
        self.star_imports = []


class Sources:
    def __init__(self, codes):
        self.codes = codes
        self.imported_trees = {}
        self.packages = {script[:at] for script in codes for at, char in enumerate(script) if char == "/"}
        self.stems_by_name = {}
        for script in codes:
            stem = script.removesuffix(".py").removesuffix("/__init__")
            self.stems_by_name.setdefault(posixpath.basename(stem), []).append(stem)

    def script_of(self, stem):
        return next((script for script in (f"{stem}.py", f"{stem}/__init__.py") if script in self.codes), None)

    def has(self, stem):
        return self.script_of(stem) is not None or stem in self.packages

    def package_of(self, script):
        """The __init__.py of the outermost package that a script is in, or None. The folder's top comes last."""
        marks = [script[:at] + "/__init__.py" for at, char in enumerate(script) if char == "/"]
        return next((mark for mark in [*marks, "__init__.py"] if mark in self.codes), None)

    def imported_tree(self, script):
        if script not in self.imported_trees:
            self.imported_trees[script] = parse(self.codes[script])
        return self.imported_trees[script]

    def find(self, name, folders):
        """The stem of a top-level module, or None if it's a library's."""
        for stem in (posixpath.join(folder, name) for folder in folders):
            if self.script_of(stem):
                return stem
        # A plain folder that happens to be called csv or numpy doesn't hide the library.
        for stem in (posixpath.join(folder, name) for folder in folders):
            if stem in self.packages and name not in LIBRARIES:
                return stem
        # Scripts add to sys.path in too many ways to follow, so a name that's unique is found wherever it is.
        stems = self.namesakes(name)
        return stems[0] if len(stems) == 1 else None

    def namesakes(self, name):
        """The stems of the modules that have this name, anywhere in the folder."""
        return [] if name in LIBRARIES else self.stems_by_name.get(name, [])
