#!/usr/bin/env python3
"""A request port waits for the truck, a trade port for the disk too, and a stream takes no
requests."""
import os
import time

from rig import WEIGHINGS, open_site, run_cases, summaries, weighings

TICKET = b"GROSS     30.000 t"


def no_patience():
    with open_site((0, 2), (30000, 1), options=["--patience", "0s"]) as site:
        asked = time.monotonic()
        assert site.printer.ask(b"P\r") == b"NOT SETTLED       "
        assert site.yard.ask(b"S\r\n") == b"WT,????????"
        assert time.monotonic() - asked < 0.5
        site.drive(30000, 3)
        assert site.printer.ask(b"P\r") == TICKET
        site.drive(30000, 1)
        site.drive(0, 2)
    assert weighings() == ["1,1,printer,30000"] and summaries() == ["30000,30000,"]


def two_ports_waiting_for_the_disk():
    with open_site((0, 2), listeners=["gate:display:trade", "stock:stock:trade"]) as site:
        os.mkdir(WEIGHINGS)
        site.drive(30000, 1)
        site.gate.send(b"S")
        site.stock.send(b"S\r\n")
        assert not site.gate.has_input(3.3) and not site.stock.has_input()
        assert site.gate.has_input(1.7) and site.gate.read() == b"\x02R--------"
        assert site.stock.read() == b"WR,????????"

        site.drive(30000, 1)
        os.rmdir(WEIGHINGS)
        site.drive(30000, 1)
        assert site.gate.ask(b"S") == b"\x02S   30000"
        assert site.stock.ask(b"S\r\n") == b"WS,+0030000"
        site.drive(30000, 1)
        site.drive(0, 2)
    assert weighings() == ["1,1,gate,30000", "2,1,stock,30000"] and summaries() == ["30000,30000,"]


def requests_to_a_stream():
    with open_site((0, 2), listeners=["board:ticket:stream"]) as site:

        def read_for(seconds):
            messages, end = [], time.monotonic() + seconds
            while time.monotonic() < end:
                messages.append(site.board.read())
            return messages

        site.scale.kg = 30000
        read_for(4)
        site.board.send(b"P\rW\rX\r" * 20)
        messages = read_for(2)
        assert set(messages) == {TICKET} and 9 <= len(messages) <= 11, messages
        site.scale.kg = 0
        read_for(2)
    assert not os.path.exists(WEIGHINGS) and summaries() == ["30000,30000,"]


run_cases([(no_patience,), (two_ports_waiting_for_the_disk,), (requests_to_a_stream,)])
