#!/usr/bin/env python3
"""With --grace, a request that's a moment late gets its truck's recorded weight."""
import contextlib
import os
import subprocess
import time

from rig import Port, Scale, adapter, command, run_cases, summaries
from trade_rig import WEIGHINGS, drive, filed

LISTENERS = ["printer:ticket:trade", "yard:stock:request"]
P, S, SI = b"P\r", b"S\r\n", b"SI\r\n"
NO_TRUCK = b"WN,????????"


@contextlib.contextmanager
def site(*loads, has_grace=True, grace="5s", listeners=LISTENERS):
    """Plays 1 s of zeros and the loads, and gives the scale, and the printer's and yard's ports."""
    scale = Scale()
    with adapter(*(["--grace", grace] if has_grace else []), listeners=listeners, settle=3):
        # By the time that it answers, it has opened the scale.
        yard = Port("yard")
        yard.ask(SI)
        for kg, seconds in [(0, 1), *loads]:
            drive(scale, kg, seconds)
        yield scale, Port("printer"), yard


def late_requests(has_grace):
    with site((32480, 5), (0, 1), has_grace=has_grace) as (scale, _, yard):
        assert yard.ask(SI) == b"WM,+0000000"
        weight = b"WS,+0032480" if has_grace else NO_TRUCK
        for seconds, answer in [(1, weight), (2, weight), (3, NO_TRUCK)]:
            drive(scale, 0, seconds)
            assert yard.ask(S) == answer
    assert summaries() == ["32480,32480,MISSED"] and filed() == []


def paper_jam():
    with site((32480, 4)) as (scale, printer, _):
        assert printer.ask(P) == b"GROSS     32.480 t"
        drive(scale, 32480, 1)
        drive(scale, 0, 2)
        assert printer.ask(P) == b"GROSS     32.480 t"
    assert summaries() == ["32480,32480,"] and filed() == ["1,1,printer,32480"]


def waiting_request(has_grace):
    with site((30000, 5), (15000, 0.5), has_grace=has_grace) as (scale, _, yard):
        yard.send(S)
        drive(scale, 15000, 0.5)
        assert not yard.has_input()
        drive(scale, 0, 1)
        assert yard.read() == (b"WS,+0030000" if has_grace else NO_TRUCK)


def next_truck():
    with site((30000, 5), (0, 1), (18000, 0.5)) as (scale, _, yard):
        yard.send(S)
        drive(scale, 18000, 0.5)
        drive(scale, 0, 1)
        assert yard.read() == yard.ask(S) == NO_TRUCK
    assert summaries() == ["30000,30000,MISSED", ",18000,UNSETTLED"]


def late_by_two_seconds(loads, answer, record):
    with site(*loads, (0, 2)) as (_, _, yard):
        assert yard.ask(S) == answer
    assert summaries() == [record]


def negative_grace():
    words = command("--grace", "-1s", listeners=LISTENERS)
    ended = subprocess.run(words, capture_output=True, timeout=20)
    assert ended.returncode == 2 and b"--grace" in ended.stderr and not os.path.exists("ports")


def late_weighing():
    with site((32480, 5), (0, 1)) as (scale, printer, yard):
        yard.send(S)
        assert printer.ask(P) == b"GROSS     32.480 t" and filed() == ["1,1,printer,32480"]
        assert printer.ask(P) == b"GROSS     32.480 t" and yard.read() == b"WS,+0032480"

        # The next truck weighs the same, and Print is pressed as it drives off.
        drive(scale, 32480, 4)
        drive(scale, 15000, 0.5)
        printer.send(P)
        drive(scale, 0, 0.5)
        assert printer.read() == b"GROSS     32.480 t"
        assert filed() == ["1,1,printer,32480", "2,2,printer,32480"]
    assert summaries() == ["32480,32480,MISSED"] * 2


def blocked_file():
    with site((32480, 5), (0, 1)) as (scale, printer, yard):
        os.mkdir(WEIGHINGS)
        printer.send(P)
        assert yard.ask(S) == b"WS,+0032480" and not printer.has_input()
        assert printer.read() == b"NOT RECORDED      "

        # The next truck comes while a second press is waiting for the disk.
        printer.send(P)
        assert not printer.has_input(0.2)
        drive(scale, 18000, 0.5)
        os.rmdir(WEIGHINGS)
        assert printer.read() == b"NO TRUCK          "
    assert summaries() == ["32480,32480,MISSED"] and filed() == ["1,1,printer,32480"]


def silence():
    with site((32480, 5), (0, 1)) as (scale, _, yard):
        scale.kg = None
        time.sleep(1.5)
        assert yard.ask(S) == b"WU,????????"
        drive(scale, 0, 0.5)
        assert yard.ask(S) == NO_TRUCK


def silence_in_a_long_grace():
    with site((0, 1), (30000, 4), (0, 1), grace="15s") as (scale, printer, _):
        assert printer.ask(P) == b"GROSS     30.000 t"
        drive(scale, 0, 1)
        scale.kg = None
        time.sleep(3)
        assert printer.ask(P) == b"SCALE UNAVAILABLE "
        time.sleep(3)
        drive(scale, 0, 1)
        assert printer.ask(P) == b"NO TRUCK          "
        for kg, seconds in [(0, 1), (18000, 4), (0, 1)]:
            drive(scale, kg, seconds)
        assert printer.ask(P) == b"GROSS     18.000 t"
    assert filed() == ["1,1,printer,30000", "2,2,printer,18000"]


def tailgater():
    with site((0, 1), (30000, 3.5)) as (scale, printer, yard):
        assert printer.ask(P) == b"GROSS     30.000 t"
        for kg, seconds in [(30000, 0.5), (0, 0.3), (18000, 1)]:
            drive(scale, kg, seconds)
        printer.send(P)
        drive(scale, 18000, 1)
        drive(scale, 0, 1.5)
        assert printer.read() == b"NO TRUCK          " and yard.ask(S) == NO_TRUCK
    assert summaries() == ["30000,30000,"] and filed() == ["1,1,printer,30000"]


def stream():
    with site((32480, 5), (0, 1), listeners=[*LISTENERS, "gate:stock:stream"]) as (_, _, yard):
        gate = Port("gate")
        gate.read_until(b"WM,+0000000")
        while (message := gate.read()) != b"WE,+0000000":
            assert message == b"WM,+0000000", message
        assert yard.ask(S) == b"WS,+0032480"


GUST = [(30020, 5), (30100, 0.2)]
BOUNCES = [(0, 1), (30000, 4), (0, 0.3), (30000, 4), (15000, 1), (0, 0.2), (600, 0.2)]
CASES = [
    (late_requests, True),
    (paper_jam,),
    (waiting_request, True),
    (next_truck,),
    (late_by_two_seconds, [(45000, 5), (43900, 5)], NO_TRUCK, "45000,45000,MISSED"),
    (late_by_two_seconds, [*GUST, (30000, 5)], b"WS,+0030020", "30020,30100,MISSED"),
    (late_by_two_seconds, [*GUST, (29999, 5)], NO_TRUCK, "30020,30100,MISSED"),
    (late_by_two_seconds, [(20000, 5), (30000, 1)], NO_TRUCK, "20000,30000,PARTIAL MISSED"),
    (late_requests, False),
    (waiting_request, False),
    (negative_grace,),
    (late_weighing,),
    (blocked_file,),
    (silence,),
    (silence_in_a_long_grace,),
    (tailgater,),
    (late_by_two_seconds, BOUNCES, b"WS,+0030000", "30000,30000,MISSED"),
    (stream,),
]
run_cases(CASES)
