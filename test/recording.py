#!/usr/bin/env python3
"""The clerk gets one record for each crossing, even if the adapter is killed during one."""
import fcntl
import json

from rig import Port, Scale, adapter, first_answer, kill, line, load, records, summaries, wait_for


def settle(kg):
    scale.wobble, scale.kg = 0, kg
    Port("stock").ask_until(b"SI\r\n", b"W%c,+%07d" % (b"S" if kg else b"E", kg))


def saved_weight():
    with open("records/state.json") as file:
        return json.load(file)["deck"].get("current", {}).get("weight")


scale = Scale()
with adapter() as process:
    for kg in [0, 32480, 0]:
        settle(kg)
    wait_for(records)

    # A program that holds the clerk's file delays the record, and none of the listeners.
    with open("records/crossings.csv") as held:
        fcntl.flock(held, fcntl.LOCK_EX)
        scale.wobble, scale.kg = 100, 18000
        Port("gate", b"\r").read_until(b"\x02M   18100", b"\x02M   17900")
        settle(0)
        assert len(records()) == 1

    settle(25000)
    wait_for(lambda: saved_weight() == 25000)
    kill(process)

# The same truck stays on the deck through a kill, and then through a clean stop.
with adapter():
    settle(25000)
with adapter():
    for kg in [25000, 0, 14000, 0]:
        settle(kg)

assert records() == [
    ("1", "32480", ""),
    ("2", "", "UNSETTLED"),
    ("3", "25000", "INTERRUPTED"),
    ("4", "14000", ""),
], records()

# A crossing that begins and ends between two saves doesn't wait for another truck, or for a stop.
scale.kg = None
with adapter("--clear", "0s", settle=3):
    assert first_answer() == b"WU,????????"
    scale.play(load(0, 1) + load(30000, 1) + load(0, 1) + [line(18000) + line(0)] + load(0, 2))
    assert summaries()[4:] == [",30000,UNSETTLED", ",18000,UNSETTLED"], summaries()
