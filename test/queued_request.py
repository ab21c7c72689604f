#!/usr/bin/env python3
"""However much is queued ahead of a request, it doesn't get the next truck's weight."""
import contextlib
import os
import threading
import time

from rig import Port, open_site, run_cases, stopped, summaries, wait_for, weighings

W, P = b"W\r", b"P\r"
FIRST, SECOND, NO_TRUCK = b"GROSS     30.000 t", b"GROSS     18.000 t", b"NO TRUCK          "


class Printer(Port):
    """Reads every answer as it comes."""

    def __init__(self):
        super().__init__("printer")
        self.asked, self.received = 0, b""
        threading.Thread(target=self.receive, daemon=True).start()

    def receive(self):
        with contextlib.suppress(OSError):
            while self.has_input(60):
                with contextlib.suppress(BlockingIOError):
                    if not (data := os.read(self.fd, 4096)):
                        return
                    self.received += data

    def send(self, requests):
        self.asked += requests.count(b"\r")
        assert os.write(self.fd, requests) == len(requests)

    def last_answer(self):
        wait_for(lambda: self.received.count(b"\n") == self.asked)
        return self.received.splitlines()[-1]


def held_up(ahead):
    with open_site((0, 2), (30000, 4)) as site:
        printer = Printer()
        with stopped(site.process):
            printer.send(W * ahead + P)
            for kg, seconds in [(30000, 0.1), (0, 0.6), (18000, 0.1)]:
                site.drive(kg, seconds)
        site.drive(18000, 4)
        assert printer.last_answer() == NO_TRUCK
        site.drive(0, 2)
    assert weighings() == [] and summaries() == ["30000,30000,MISSED INTERRUPTED"]


def long_queue(stay, expected):
    with open_site((0, 2), (30000, 4)) as site:
        printer = Printer()
        printer.send(W * 4000 + P)
        for kg, seconds in [(30000, stay), (0, 1), (18000, 5)]:
            site.drive(kg, seconds)
        assert printer.last_answer() == expected
        printer.send(P)
        assert printer.last_answer() == SECOND
        site.drive(0, 2)
    both = ["1,1,printer,30000", "2,2,printer,18000"]
    assert weighings() == (both if expected == FIRST else ["1,2,printer,18000"])


def own_grace():
    with open_site((0, 2), (30000, 4), options=["--grace", "15s"]) as site:
        printer = Printer()
        printer.send(W * 4000 + P)
        site.scale.kg = 0
        assert printer.last_answer() == FIRST
        site.drive(0, 2)
    assert weighings() == ["1,1,printer,30000"]


def sent_in_a_grace():
    with open_site((0, 2), (30000, 4), options=["--grace", "5s"]) as site:
        printer = Printer()
        site.drive(0, 1)
        printer.send(W * 4000 + P)
        site.drive(0, 0.5)
        site.drive(18000, 4)
        assert printer.last_answer() == NO_TRUCK
        site.drive(0, 2)
    assert weighings() == []


def sent_about_an_unseen_truck():
    with open_site((0, 6)) as site:
        printer = Printer()
        site.scale.kg = None
        time.sleep(2)
        printer.send(W * 4000 + P)
        time.sleep(0.3)
        site.drive(0, 0.5)
        site.drive(18000, 4)
        assert printer.last_answer() == NO_TRUCK
        site.drive(0, 2)
    assert weighings() == []


run_cases([
    (held_up, 32),
    (held_up, 500),
    (long_queue, 0.5, NO_TRUCK),
    (long_queue, 6, FIRST),
    (own_grace,),
    (sent_in_a_grace,),
    (sent_about_an_unseen_truck,),
])
