#!/usr/bin/env python3
"""Three programs follow a truck at once, each in its own format."""
import os
import subprocess
import time

from rig import SETTLE, Port, Scale, adapter, command

scale = Scale()
with adapter("--patience", "4s"):
    printer, gate, stock = Port("printer"), Port("gate", b"\r"), Port("stock")
    gate.read_until(b"\x02E       0")
    assert printer.ask(b"P\r") == b"NO TRUCK          "
    assert stock.ask(b"what\r\n") == b"W?,????????"

    # The scale itself says that this is stable.
    scale.wobble, scale.kg = 40, 32480
    gate.read_until(b"\x02M   32520", b"\x02M   32440")
    assert printer.ask(b"P\r") == b"NOT SETTLED       "

    printer.send(b"P\r")
    stock.send(b"S\r\n")
    assert not printer.has_input(0.3)
    stopped = time.monotonic()
    scale.wobble = 0
    assert printer.read() == b"GROSS     32.480 t"
    assert time.monotonic() - stopped >= SETTLE
    assert stock.read() == b"WS,+0032480"
    gate.read_until(b"\x02S   32480")

    scale.kg = None
    gate.read_until(b"\x02U--------")
    assert printer.ask(b"P\r") == b"SCALE UNAVAILABLE "
    assert stock.ask(b"SI\r\n") == b"WU,????????"

    second = subprocess.run(command(), capture_output=True, timeout=20)
    assert second.returncode == 1 and b"another copy" in second.stderr, second
    scale.kg = 0
    Port("stock").ask_until(b"SI\r\n", b"WE,+0000000")

assert os.listdir("ports") == [".ports.lock"]

# A file that's in a link's way is left alone.
with open("ports/gate", "w") as file:
    file.write("mine")
assert subprocess.run(command(), timeout=20).returncode == 1
assert sorted(os.listdir("ports")) == [".ports.lock", "gate"]
assert open("ports/gate").read() == "mine"
