"""Limits the work on one script. Loops or calls, one inside another, could otherwise be followed for hours.

It counts steps and not seconds, so that a folder gets the same report on every machine.
"""
import math
import threading
from contextlib import contextmanager

MAX_STEPS = 2_000_000

# The scripts of a copied library lead to one another, so each would spend its steps on the same code.
PACKAGE_STEPS = 3_000_000
MIN_STEPS = 20_000


class TooLong(Exception):
    pass


class Account(threading.local):
    left = math.inf


account = Account()


class Allowance:
    """The steps that a package's scripts may waste, beyond MIN_STEPS each. One that's understood wastes none."""

    def __init__(self):
        self.left = PACKAGE_STEPS
        self.last_spent = 0

    @contextmanager
    def limited(self):
        account.left = limit = min(MAX_STEPS, MIN_STEPS + self.left)
        try:
            yield
        finally:
            self.last_spent, account.left = min(limit - account.left, limit), math.inf

    def waste_last(self):
        self.left -= max(self.last_spent - MIN_STEPS, 0)


def spend(steps):
    account.left -= steps
    if account.left < 0:
        raise TooLong()
