"""Limits the work on one script. Loops or calls, one inside another, could otherwise be followed for hours.

It counts steps and not seconds, so that a folder gets the same report on every machine.
"""
import math
import threading
from contextlib import contextmanager

MAX_STEPS = 2_000_000


class TooLong(Exception):
    pass


class Account(threading.local):
    left = math.inf


account = Account()


@contextmanager
def limited():
    account.left = MAX_STEPS
    try:
        yield
    finally:
        account.left = math.inf


def spend(steps):
    account.left -= steps
    if account.left < 0:
        raise TooLong()
