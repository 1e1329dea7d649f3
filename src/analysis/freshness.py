"""The files that a script has just written. To read one of those back isn't a read at all.

presence.py's Replaced also says that a file is sure to have been written, but the two answer different questions:
- A fresh file's read is dropped. So `scan` doesn't show it, and no other script is its producer. That takes the very
  same path, opened to be emptied, in this branch or one around it.
- Replaced is for the reads that are left. It lets Stet tell whether a file that one of them fits is the script's own
  result or an original. It outlasts a branch or a loop, as when both sides of an if write a file, and it's given by
  every write but an append.

Either one in the other's place would change which reads are reported.
"""
from collections import Counter
from contextlib import contextmanager

from .searches import outline


class FreshCall:
    """A function that may return early only makes fresh what it had written by its first return."""

    def __init__(self, paths):
        self.paths = paths  # This is the set of the branch that the call is in, and not a copy.
        self.by_first_return = None

    def note_return(self):
        if self.by_first_return is None:
            self.by_first_return = set(self.paths)

    def end(self):
        if self.by_first_return is not None:
            self.paths &= self.by_first_return


class Freshness:
    def __init__(self):
        self.branches = [set()]  # The fresh paths of each branch that the script is inside.
        self.write_counts = Counter()
        self.parting = {}  # The paths that it has only written on its way to an exit, by outline.

    def has(self, path):
        return any(path in fresh for fresh in self.branches)

    def add(self, path):
        self.branches[-1].add(path)

    @contextmanager
    def branch(self):
        """Surrounds code that may not run."""
        self.branches.append(set())
        yield
        self.branches.pop()

    def begin_call(self):
        return FreshCall(self.branches[-1])

    def count_write(self, path):
        self.write_counts[path] += 1

    def note_exit(self):
        self.parting |= {outline(path): path for path in self.branches[-1] if self.write_counts[path] == 1}

    def take_parting(self, path):
        """A path like this one that has only been written on the way to an exit, or None. Each is given once."""
        return self.parting.pop(outline(path), None)
