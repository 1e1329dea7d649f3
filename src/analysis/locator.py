"""Turns the names that a script uses into absolute paths."""
from . import paths
from .values import as_text, for_each, options, text


class Locator:
    def __init__(self, places, home):
        self.places = places  # The folder that each old path stands for.
        self.home = home  # The folder that the script is run from, which is empty for the top.
        self.working_folder = paths.normalize(text(paths.TOP, "/", home))
        self.expects = set()  # The old paths that it uses.
        self.climbs_out = False  # Whether it uses a name that leaves the folder by way of ..

    def absolute(self, name):
        return for_each(lambda folder, path: paths.normalize(paths.join(folder, path)), self.working_folder, name)

    def inside(self, name):
        """The absolute path that a name has now. Until it's used, the script only knows it by its old one."""
        path = self.absolute(name)
        return for_each(lambda each: paths.under_old_path(as_text(each), self.places)[1], path) if self.places else path

    def old_paths_of(self, name):
        absolutes = options(self.absolute(name)) if self.places else []
        return {paths.under_old_path(as_text(each), self.places)[0] for each in absolutes} - {None}

    def new_working_folder(self, name):
        self.expects |= self.old_paths_of(name)
        return self.absolute(name)

    def use(self, name):
        """Like `inside`, for something that the script opens or looks for. Also gives each option as a Text."""
        path = self.inside(name)
        self.expects |= self.old_paths_of(name)
        texts = list(map(as_text, options(path)))
        self.climbs_out |= any(map(paths.climbs_out, texts))
        return path, texts
