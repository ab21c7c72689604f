#!/usr/bin/env python3
"""A signal stops the adapter cleanly, and the next one takes up state.json unless it's damaged."""
import os
import signal
import subprocess
from pathlib import Path

from rig import ONE_TRADE_PORT, WEIGHINGS, command, open_site, run_cases, summaries

STATE, CROSSINGS = Path("records/state.json"), Path("records/crossings.csv")
EARLIER_VERSIONS_STATE = (
    '{"deck":{"count":1,"current":{"number":1,"arrived":"2027-01-08T06:28:21.398092Z",'
    '"peak":30000,"weight":30000,"interrupted":false,"off_zero":false,'
    '"billed":{"printer":30000},"rebilled":false}},"unfiled":[],"weighings":1,'
    '"unfiled_weighings":[{"number":1,"crossing":1,"time":"2027-01-08T06:28:25.398414Z",'
    '"listener":"printer","kg":30000}]}'
)


def stop_by(stop_signal):
    with open_site((0, 2), (30000, 4), (0, 1)) as site:
        site.process.send_signal(stop_signal)
        assert site.process.wait(20) == 0
    assert os.listdir("ports") == [".ports.lock"] and summaries() == ["30000,30000,MISSED"]


def link_that_has_lost_its_mark():
    with open_site():
        device = os.readlink("ports/printer")
        os.remove("ports/printer")
        os.symlink(device, "ports/printer")
    assert os.listdir("ports") == [".ports.lock"]


def damaged_state():
    stop_by(signal.SIGINT)
    crossings = CROSSINGS.read_bytes()
    STATE.write_text('{"deck":')
    ended = subprocess.run(command(listeners=ONE_TRADE_PORT), capture_output=True, timeout=20)
    assert ended.returncode == 1 and b'state.json" is damaged' in ended.stderr, ended
    assert os.listdir("ports") == [".ports.lock"]
    assert STATE.read_text() == '{"deck":' and CROSSINGS.read_bytes() == crossings


def state_with_an_unfiled_weighing():
    os.mkdir("records")
    STATE.write_text(EARLIER_VERSIONS_STATE)
    with open_site() as site:
        site.drive(0, 4)
    _, *lines = Path(WEIGHINGS).read_text().splitlines()
    assert lines == ["1,1,2027-01-08T06:28:25Z,printer,30000"]
    assert summaries() == ["30000,30000,INTERRUPTED"]


# A shell ignores these in a background job or under nohup, and the adapter would inherit that.
for inherited in [signal.SIGINT, signal.SIGHUP]:
    signal.signal(inherited, signal.SIG_DFL)

run_cases([
    (stop_by, signal.SIGINT),
    (stop_by, signal.SIGHUP),
    (link_that_has_lost_its_mark,),
    (damaged_state,),
    (state_with_an_unfiled_weighing,),
])
