#!/usr/bin/env python3
"""However much is queued ahead of a request, it doesn't get the next truck's weight."""
import contextlib
import os
import threading
import time

from rig import Port, Scale, adapter, run_cases, stopped, summaries, wait_for
from trade_rig import drive, filed

LISTENERS = ["printer:ticket:trade", "yard:stock:request"]
W, P = b"W\r", b"P\r"
FIRST, SECOND, NO_TRUCK = b"GROSS     30.000 t", b"GROSS     18.000 t", b"NO TRUCK          "


class Printer(Port):
    """Reads every answer as it comes."""

    def __init__(self):
        super().__init__("printer")
        self.asked, self.received = 0, b""
        threading.Thread(target=self.receive, daemon=True).start()

    def receive(self):
        with contextlib.suppress(OSError):
            while self.has_input(60):
                with contextlib.suppress(BlockingIOError):
                    if not (data := os.read(self.fd, 4096)):
                        return
                    self.received += data

    def send(self, requests):
        self.asked += requests.count(b"\r")
        assert os.write(self.fd, requests) == len(requests)

    def last_answer(self):
        wait_for(lambda: self.received.count(b"\n") == self.asked)
        return self.received.splitlines()[-1]


@contextlib.contextmanager
def site(*options, first=30000):
    """Gives the process, the scale and the printer, once the first load has stood for 4 s."""
    scale = Scale()
    with adapter(*options, listeners=LISTENERS, settle=3) as process:
        drive(scale, 0, 2)
        drive(scale, first, 4)
        yield process, scale, Printer()
        drive(scale, 0, 2)


def held_up(ahead):
    with site() as (process, scale, printer):
        with stopped(process):
            printer.send(W * ahead + P)
            for kg, seconds in [(30000, 0.1), (0, 0.6), (18000, 0.1)]:
                drive(scale, kg, seconds)
        drive(scale, 18000, 4)
        assert printer.last_answer() == NO_TRUCK
    assert filed() == [] and summaries() == ["30000,30000,MISSED INTERRUPTED"]


def long_queue(stay, expected):
    with site() as (_, scale, printer):
        printer.send(W * 4000 + P)
        for kg, seconds in [(30000, stay), (0, 1), (18000, 5)]:
            drive(scale, kg, seconds)
        assert printer.last_answer() == expected
        printer.send(P)
        assert printer.last_answer() == SECOND
    both = ["1,1,printer,30000", "2,2,printer,18000"]
    assert filed() == (both if expected == FIRST else ["1,2,printer,18000"])


def own_grace():
    with site("--grace", "15s") as (_, scale, printer):
        printer.send(W * 4000 + P)
        scale.kg = 0
        assert printer.last_answer() == FIRST
    assert filed() == ["1,1,printer,30000"]


def sent_in_a_grace():
    with site("--grace", "5s") as (_, scale, printer):
        drive(scale, 0, 1)
        printer.send(W * 4000 + P)
        drive(scale, 0, 0.5)
        drive(scale, 18000, 4)
        assert printer.last_answer() == NO_TRUCK
    assert filed() == []


def sent_about_an_unseen_truck():
    with site(first=0) as (_, scale, printer):
        scale.kg = None
        time.sleep(2)
        printer.send(W * 4000 + P)
        time.sleep(0.3)
        drive(scale, 0, 0.5)
        drive(scale, 18000, 4)
        assert printer.last_answer() == NO_TRUCK
    assert filed() == []


run_cases([
    (held_up, 32),
    (held_up, 500),
    (long_queue, 0.5, NO_TRUCK),
    (long_queue, 6, FIRST),
    (own_grace,),
    (sent_in_a_grace,),
    (sent_about_an_unseen_truck,),
])
