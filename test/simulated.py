#!/usr/bin/env python3
"""The adapter weighs the trucks of the program's own simulated scale."""
import os
import subprocess

from rig import PROGRAM, Port, adapter, records, wait_for

EVENTS = ["stop:32480", "silence", "roll:18000"]

with adapter(scale="ports/scale"):
    gate = Port("gate", b"\r")
    simulator = subprocess.Popen([PROGRAM, "simulate", "--ports", "ports", "--speed", "2", *EVENTS])
    try:
        wait_for(lambda: gate.read().startswith(b"\x02S"))
        ticket = Port("printer").ask(b"P\r")
        gate.read_until(b"\x02U--------")
        wait_for(lambda: len(records()) == 2)
    finally:
        simulator.terminate()
    assert simulator.wait(20) == 0 and not os.path.lexists("ports/scale")

(number, weight, flags), rolled = records()
assert (number, flags) == ("1", "") and abs(int(weight) - 32480) <= 20
assert ticket == b"GROSS  %9.3f t" % (int(weight) / 1000), (ticket, weight)
assert rolled == ("2", "", "UNSETTLED")
