#!/usr/bin/env python3
"""The listeners keep their ports while the scale comes and goes."""
import os
import time

from rig import SETTLE, Port, Scale, adapter

with adapter():
    gate, stock = Port("gate", b"\r"), Port("stock")
    assert gate.read() == b"\x02U--------"
    for _ in range(2):
        plugged = time.monotonic()
        scale = Scale(30000)
        stock.ask_until(b"S\r\n", b"WS,+0030000")
        assert time.monotonic() - plugged >= SETTLE
        scale.unplug()
        stock.ask_until(b"S\r\n", b"WU,????????")

    # If the adapter took this for the scale, it would eat the answer.
    os.symlink(os.readlink("ports/stock"), "scale")
    time.sleep(1)
    stock.send(b"SI\r\n")
    time.sleep(0.2)
    assert stock.read() == b"WU,????????"

# A truck that crossed before the adapter started is still in the scale's terminal.
scale = Scale(30000)
time.sleep(0.5)
scale.kg = None
time.sleep(0.5)
with adapter():
    gate = Port("gate", b"\r")
    for _ in range(3):
        assert gate.read() == b"\x02U--------"
    scale.kg = 0
    gate.read_until(b"\x02E       0")
