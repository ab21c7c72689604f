#!/usr/bin/env python3
"""Listeners that stall, flood or start late delay nobody, and get no old or torn messages."""
import contextlib
import fcntl
import termios
import threading
import time

from rig import LISTENERS, Port, Scale, adapter, wait_for

LONGER_THAN_KEPT = 3
TIOCGEXCL = 0x80045440
TROUBLE = ["flood:stock:request", "late:stock:stream", "cooked:stock:stream", "polled:stock:stream"]


def flood(port, stop):
    while not stop.wait(0.005):
        with contextlib.suppress(BlockingIOError):
            port.send(b"x\r" * 100)


def set_modes(port, input_flags=0, local_flags=0, min_bytes=1):
    modes = termios.tcgetattr(port.fd)
    modes[0] |= input_flags
    modes[3] |= local_flags
    modes[6][termios.VMIN] = min_bytes
    termios.tcsetattr(port.fd, termios.TCSANOW, modes)


# Nothing is withdrawn in this run, so the flooder's terminal fills up.
scale = Scale(30000)
with adapter("--keep", "1h", "--interval", "20ms", listeners=TROUBLE + LISTENERS):
    flooder, printer, gate = Port("flood"), Port("printer"), Port("gate", b"\r")
    stop = threading.Event()
    threading.Thread(target=flood, args=(flooder, stop), daemon=True).start()
    for kg in range(30100, 38000, 100):
        scale.kg, changed = kg, time.monotonic()
        gate.read_until(b"\x02M%8d" % kg)
        assert printer.ask(b"W\r") == b"MOTION %9.3f t" % (kg / 1000)
        assert time.monotonic() - changed < 1
    stop.set()
    for _ in range(3000):  # This is more than the terminal holds.
        assert flooder.read() == b"W?,????????"

    # Exclusive mode ends without waiting for --keep.
    fcntl.ioctl(printer.fd, termios.TIOCEXCL)
    wait_for(lambda: fcntl.ioctl(printer.fd, TIOCGEXCL, bytes(4)) == bytes(4))

scale.kg = 30000
with adapter(listeners=TROUBLE + ["bare:display:stream"] + LISTENERS):
    printer, gate, stock = Port("printer"), Port("gate", b"\r"), Port("stock")
    cooked, polled, bare = Port("cooked", b"\n"), Port("polled"), Port("bare", b"\x02")
    set_modes(cooked, termios.IGNCR, termios.ICANON)
    set_modes(bare, termios.IGNCR)
    set_modes(polled, min_bytes=0)
    fcntl.ioctl(polled.fd, termios.TIOCEXCL)
    stock.ask_until(b"SI\r\n", b"WS,+0030000")

    # The printer never reads this truck's weight, and mustn't find it when it next asks.
    printer.send(b"P\r")
    assert printer.has_input(20)
    scale.kg = None
    stock.ask_until(b"SI\r\n", b"WU,????????")
    time.sleep(LONGER_THAN_KEPT)
    assert printer.ask(b"P\r") == b"SCALE UNAVAILABLE "
    assert gate.read() == b"\x02U--------"
    assert Port("late").read() == b"WU,????????"
    assert polled.read() == b"WU,????????"
    assert cooked.read() == b"WU,????????"
    assert [bare.read() for _ in range(4)] == [b""] + [b"U--------"] * 3

    # A program that dies in exclusive mode can open its port again.
    assert fcntl.ioctl(polled.fd, TIOCGEXCL, bytes(4)) == bytes(4)
