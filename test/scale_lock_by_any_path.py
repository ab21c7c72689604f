#!/usr/bin/env python3
"""However several adapters name the scale, just one at a time reads it or sets its modes."""
import contextlib
import os
import termios
import time

from rig import Port, Scale, adapter, first_answer, line, logged, records, stopped, wait_for

scale = Scale(None)
device = os.readlink("scale")
os.symlink(device, "twin")
os.symlink("scale", "chain")
os.symlink("/dev/pts", "terminals")
os.symlink(f"/proc/{os.getpid()}/fd/{scale.far_side}", "fd")
number = os.path.basename(device)
paths = ["scale", os.path.abspath("scale"), "twin", "chain", f"terminals/{number}", device, "fd"]


def connected():
    return [process for process, log in rivals.items() if logged("the scale is connected", log)]


with contextlib.ExitStack() as stack:
    owner = stack.enter_context(adapter("--clear", "0s"))
    assert first_answer() == b"WU,????????"

    # An adapter that connected would turn this mode off, and take these trucks.
    modes = termios.tcgetattr(scale.far_side)
    modes[0] |= termios.BRKINT
    termios.tcsetattr(scale.far_side, termios.TCSANOW, modes)
    rivals = {}
    with stopped(owner):
        scale.play([(line(30000) + line(0)) * 20])
        for index, path in enumerate(paths):
            log = stack.enter_context(open(f"log{index}", "w"))
            rivals[stack.enter_context(adapter(scale=path, log=log, folder=f"rival{index}"))] = log
            assert Port("stock", folder=f"rival{index}").ask(b"SI\r\n") == b"WU,????????"
        time.sleep(1)

    assert termios.tcgetattr(scale.far_side) == modes
    wait_for(lambda: len(records()) == 20)

    # Each time that the one with the scale stops, the rest race for it.
    while rivals:
        assert all(len(logged("the scale is in use", log)) == 1 for log in rivals.values())
        owner.terminate()
        assert owner.wait(20) == 0
        wait_for(connected, 1)
        time.sleep(0.5)
        [owner] = connected()
        del rivals[owner]
