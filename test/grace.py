#!/usr/bin/env python3
"""With --grace, a request that's a moment late gets its truck's recorded weight."""
import os
import subprocess
import time

from rig import ONE_TRADE_PORT, WEIGHINGS, command, open_site, run_cases, summaries, weighings

P, S, SI = b"P\r", b"S\r\n", b"SI\r\n"
GRACE, NO_GRACE = ["--grace", "5s"], []
NO_TRUCK = b"WN,????????"


def late_requests(options):
    with open_site((0, 1), (32480, 5), (0, 1), options=options) as site:
        assert site.yard.ask(SI) == b"WM,+0000000"
        weight = b"WS,+0032480" if options == GRACE else NO_TRUCK
        for seconds, answer in [(1, weight), (2, weight), (3, NO_TRUCK)]:
            site.drive(0, seconds)
            assert site.yard.ask(S) == answer
    assert summaries() == ["32480,32480,MISSED"] and weighings() == []


def paper_jam():
    with open_site((0, 1), (32480, 4), options=GRACE) as site:
        assert site.printer.ask(P) == b"GROSS     32.480 t"
        site.drive(32480, 1)
        site.drive(0, 2)
        assert site.printer.ask(P) == b"GROSS     32.480 t"
    assert summaries() == ["32480,32480,"] and weighings() == ["1,1,printer,32480"]


def waiting_request(options):
    with open_site((0, 1), (30000, 5), (15000, 0.5), options=options) as site:
        site.yard.send(S)
        site.drive(15000, 0.5)
        assert not site.yard.has_input()
        site.drive(0, 1)
        assert site.yard.read() == (b"WS,+0030000" if options == GRACE else NO_TRUCK)


def next_truck():
    with open_site((0, 1), (30000, 5), (0, 1), (18000, 0.5), options=GRACE) as site:
        site.yard.send(S)
        site.drive(18000, 0.5)
        site.drive(0, 1)
        assert site.yard.read() == site.yard.ask(S) == NO_TRUCK
    assert summaries() == ["30000,30000,MISSED", ",18000,UNSETTLED"]


def late_by_two_seconds(loads, answer, record):
    with open_site((0, 1), *loads, (0, 2), options=GRACE) as site:
        assert site.yard.ask(S) == answer
    assert summaries() == [record]


def negative_grace():
    words = command("--grace", "-1s", listeners=ONE_TRADE_PORT)
    ended = subprocess.run(words, capture_output=True, timeout=20)
    assert ended.returncode == 2 and b"--grace" in ended.stderr and not os.path.exists("ports")


def late_weighing():
    with open_site((0, 1), (32480, 5), (0, 1), options=GRACE) as site:
        site.yard.send(S)
        assert site.printer.ask(P) == b"GROSS     32.480 t" and weighings() == ["1,1,printer,32480"]
        assert site.printer.ask(P) == b"GROSS     32.480 t" and site.yard.read() == b"WS,+0032480"

        # The next truck weighs the same, and Print is pressed as it drives off.
        site.drive(32480, 4)
        site.drive(15000, 0.5)
        site.printer.send(P)
        site.drive(0, 0.5)
        assert site.printer.read() == b"GROSS     32.480 t"
        assert weighings() == ["1,1,printer,32480", "2,2,printer,32480"]
    assert summaries() == ["32480,32480,MISSED"] * 2


def blocked_file():
    with open_site((0, 1), (32480, 5), (0, 1), options=GRACE) as site:
        os.mkdir(WEIGHINGS)
        site.printer.send(P)
        assert site.yard.ask(S) == b"WS,+0032480" and not site.printer.has_input()
        assert site.printer.read() == b"NOT RECORDED      "

        # The next truck comes while a second press is waiting for the disk.
        site.printer.send(P)
        assert not site.printer.has_input(0.2)
        site.drive(18000, 0.5)
        os.rmdir(WEIGHINGS)
        assert site.printer.read() == b"NO TRUCK          "
    assert summaries() == ["32480,32480,MISSED"] and weighings() == ["1,1,printer,32480"]


def silence():
    with open_site((0, 1), (32480, 5), (0, 1), options=GRACE) as site:
        site.scale.kg = None
        time.sleep(1.5)
        assert site.yard.ask(S) == b"WU,????????"
        site.drive(0, 0.5)
        assert site.yard.ask(S) == NO_TRUCK


def silence_in_a_long_grace():
    with open_site((0, 2), (30000, 4), (0, 1), options=["--grace", "15s"]) as site:
        assert site.printer.ask(P) == b"GROSS     30.000 t"
        site.drive(0, 1)
        site.scale.kg = None
        time.sleep(3)
        assert site.printer.ask(P) == b"SCALE UNAVAILABLE "
        time.sleep(3)
        site.drive(0, 1)
        assert site.printer.ask(P) == b"NO TRUCK          "
        for kg, seconds in [(0, 1), (18000, 4), (0, 1)]:
            site.drive(kg, seconds)
        assert site.printer.ask(P) == b"GROSS     18.000 t"
    assert weighings() == ["1,1,printer,30000", "2,2,printer,18000"]


def restart():
    options = ["--grace", "60s"]
    with open_site((0, 2), (30000, 4), (0, 1), options=options) as site:
        assert site.printer.ask(P) == b"GROSS     30.000 t"
        site.drive(0, 1)
    with open_site((0, 1), options=options, scale=site.scale) as site:
        assert site.printer.ask(P) == b"NO TRUCK          " and site.yard.ask(S) == NO_TRUCK
        site.drive(0, 2)
    assert summaries() == ["30000,30000,MISSED"] and weighings() == ["1,1,printer,30000"]


def deck_that_settles_before_it_clears():
    with open_site((0, 2), (30000, 4), (0, 1), options=["--clear", "4s", *GRACE]) as site:
        site.yard.send(S)
        site.drive(0, 1.5)
        assert not site.yard.has_input()
        assert site.yard.has_input(1.2) and site.yard.read() == NO_TRUCK
        site.drive(0, 2)
        assert site.yard.ask(S) == b"WS,+0030000"
        site.drive(0, 4)
    assert summaries() == ["30000,30000,MISSED"]


def tailgater():
    with open_site((0, 2), (30000, 3.5), options=GRACE) as site:
        assert site.printer.ask(P) == b"GROSS     30.000 t"
        for kg, seconds in [(30000, 0.5), (0, 0.3), (18000, 1)]:
            site.drive(kg, seconds)
        site.printer.send(P)
        site.drive(18000, 1)
        site.drive(0, 1.5)
        assert site.printer.read() == b"NO TRUCK          " and site.yard.ask(S) == NO_TRUCK
    assert summaries() == ["30000,30000,"] and weighings() == ["1,1,printer,30000"]


def stream():
    listeners = [*ONE_TRADE_PORT, "gate:stock:stream"]
    with open_site((0, 1), (32480, 5), (0, 1), listeners=listeners, options=GRACE) as site:
        site.gate.read_until(b"WM,+0000000")
        while (message := site.gate.read()) != b"WE,+0000000":
            assert message == b"WM,+0000000", message
        assert site.yard.ask(S) == b"WS,+0032480"


GUST = [(30020, 5), (30100, 0.2)]
BOUNCES = [(0, 1), (30000, 4), (0, 0.3), (30000, 4), (15000, 1), (0, 0.2), (600, 0.2)]
CASES = [
    (late_requests, GRACE),
    (paper_jam,),
    (waiting_request, GRACE),
    (next_truck,),
    (late_by_two_seconds, [(45000, 5), (43900, 5)], NO_TRUCK, "45000,45000,MISSED"),
    (late_by_two_seconds, [*GUST, (30000, 5)], b"WS,+0030020", "30020,30100,MISSED"),
    (late_by_two_seconds, [*GUST, (29999, 5)], NO_TRUCK, "30020,30100,MISSED"),
    (late_by_two_seconds, [(20000, 5), (30000, 1)], NO_TRUCK, "20000,30000,PARTIAL MISSED"),
    (late_requests, NO_GRACE),
    (waiting_request, NO_GRACE),
    (negative_grace,),
    (late_weighing,),
    (blocked_file,),
    (silence,),
    (silence_in_a_long_grace,),
    (restart,),
    (deck_that_settles_before_it_clears,),
    (tailgater,),
    (late_by_two_seconds, BOUNCES, b"WS,+0030000", "30000,30000,MISSED"),
    (stream,),
]
run_cases(CASES)
