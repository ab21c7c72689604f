#!/usr/bin/env python3
"""A scale that sends as fast as it can, with noise at first, is shared among 100 listeners."""
import contextlib
import os
import random
import select
import threading
import time

from rig import LISTENERS, Port, Scale, adapter, first_answer


def pour(scale, data):
    while data:
        select.select([], [scale.master], [])
        with contextlib.suppress(BlockingIOError):
            data = data[os.write(scale.master, data) :]


def pour_readings(scale):
    while True:
        pour(scale, b"ST,GS,+9999999kg\r\n" * 200)


scale = Scale(None)
unread = [f"idle{number}:stock:stream" for number in range(97)]
with adapter("--interval", "20ms", listeners=unread + LISTENERS):
    assert first_answer("printer", "ticket") == b"SCALE UNAVAILABLE "
    printer = Port("printer")
    pour(scale, random.Random(1).randbytes(2_000_000))
    assert printer.ask(b"W\r") == b"SCALE UNAVAILABLE "

    threading.Thread(target=pour_readings, args=(scale,), daemon=True).start()
    printer.ask_until(b"W\r", b"GROSS   9999.999 t")
    started = time.monotonic()
    while (asked := time.monotonic()) < started + 3:
        assert printer.ask(b"P\r") == b"GROSS   9999.999 t"
        assert time.monotonic() - asked < 1
