"""Plays trucks past trade ports, with the default thresholds."""
import contextlib
import os
import re

import rig
from rig import Port, load

LISTENERS = ["printer:ticket:trade", "stock:stock:trade", "yard:stock:request"]
WEIGHINGS = "records/weighings.csv"


@contextlib.contextmanager
def adapter(log=None):
    """Gives the process, and the printer's, stock's and yard's ports."""
    with rig.adapter(listeners=LISTENERS, settle=3, log=log) as process:
        # By the time that it answers, it has opened the scale.
        yard = Port("yard")
        yard.ask(b"SI\r\n")
        yield process, Port("printer"), Port("stock"), yard


def filed():
    """The lines of weighings.csv, without their times."""
    if not os.path.exists(WEIGHINGS):
        return []
    with open(WEIGHINGS) as file:
        header, *lines = file.read().splitlines()
    assert header == "weighing,crossing,time,listener,weight_kg", header
    pattern = r"(\d+,\d+),\d{4}-\d\d-\d\dT\d\d:\d\d:\d\dZ(,.*)"
    return ["".join(re.fullmatch(pattern, text).groups()) for text in lines]


def drive(scale, kg, seconds):
    """The load then stays, so that the scale isn't silent while the test waits for an answer."""
    scale.kg = None
    scale.play(load(kg, seconds))
    scale.kg = kg
