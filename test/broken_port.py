#!/usr/bin/env python3
"""A program that breaks its own port takes nobody else's with it, and can open its own again."""
import contextlib
import fcntl
import os
import struct
import termios

from rig import Port, Scale, adapter, records, skip, wait_for

TIOCVHANGUP = 0x5437
N_NULL = struct.pack("i", 27)  # a line discipline that passes nothing on

scale = Scale()
with adapter() as process:
    stock = Port("stock")
    stock.ask_until(b"SI\r\n", b"WE,+0000000")
    scale.kg = 30000
    stock.ask_until(b"SI\r\n", b"WS,+0030000")

    breaks = 0
    for control, argument in [(termios.TIOCSETD, N_NULL), (TIOCVHANGUP, 0)]:
        device = os.readlink("ports/printer")
        try:
            fcntl.ioctl(Port("printer").fd, control, argument)
        except OSError:
            continue  # Some kernels lack N_NULL, and only root may hang up.
        breaks += 1

        def is_replaced():
            assert process.poll() is None, "the adapter has exited"
            with contextlib.suppress(FileNotFoundError):
                return os.readlink("ports/printer") != device

        wait_for(is_replaced)
        assert stock.ask(b"S\r\n") == b"WS,+0030000"
        assert Port("printer").ask(b"P\r") == b"GROSS     30.000 t"

    scale.kg = 0
    assert wait_for(records) == [("1", "30000", "")]

assert os.listdir("ports") == [".ports.lock"]
if not breaks:
    skip("this machine allows no way to break a terminal")
