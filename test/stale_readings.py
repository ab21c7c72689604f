#!/usr/bin/env python3
"""What queued up while the adapter was suspended isn't taken for what the scale shows now."""
import contextlib
import termios
import time

from rig import LISTENERS, Port, Scale, adapter, line, records, stopped, wait_for

LONGER_THAN_SILENCE = 1.5


@contextlib.contextmanager
def suspended(process):
    with stopped(process):
        scale.kg = None
        time.sleep(0.2)
        yield
        time.sleep(LONGER_THAN_SILENCE)


def suspended_in_mid_round(process):
    scale.kg = 30000
    printer.ask_until(b"W\r", b"GROSS     30.000 t")
    termios.tcflush(first.fd, termios.TCIFLUSH)
    assert first.has_input(20)
    return suspended(process)


scale = Scale()
with adapter() as process:
    stock = Port("stock")
    stock.ask_until(b"SI\r\n", b"WE,+0000000")

    # One truck crosses and another comes, in more lines than a round reads. Then there's silence.
    with suspended(process):
        scale.play([line(0) * 10, line(20000) * 100, line(0) * 100, line(30000) * 200])
    assert stock.ask(b"SI\r\n") == b"WU,????????"

    scale.kg = 30000
    stock.ask_until(b"SI\r\n", b"WS,+0030000")
    scale.kg = 0
    wait_for(records)

    # A truck that came and went in that time still gets a record.
    with suspended(process):
        scale.play([line(0) * 10, line(18000) * 50, line(0) * 50])
    scale.kg = 0
    wait_for(lambda: len(records()) == 2)

assert records() == [("1", "30000", "INTERRUPTED"), ("2", "", "UNSETTLED INTERRUPTED")], records()

# With this many listeners, it's still in a round when the first of them has been served.
streams = [f"stream{number}:stock:stream" for number in range(100)]
with adapter(listeners=streams + LISTENERS) as process:
    first, printer = Port("stream0"), Port("printer")
    for _ in range(3):
        with suspended_in_mid_round(process):
            scale.play([line(0)] * 20 + [line(20000)] * 5)
            printer.send(b"P\r")
        answer = printer.read()
        assert answer == b"SCALE UNAVAILABLE ", answer

    # What comes after that round has read the scale is as old as the round, and not as its end.
    for _ in range(5):
        with suspended_in_mid_round(process):
            scale.play([line(20000)] * 5)
        time.sleep(0.2)
        answer = printer.ask(b"W\r")
        assert answer == b"SCALE UNAVAILABLE ", answer
