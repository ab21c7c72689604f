#!/usr/bin/env python3
"""Listeners are served and trucks are filed, whether or not standard error can be written."""
import contextlib
import os
import select
import socket
import termios
import time

from rig import (
    ONE_TRADE_PORT, WEIGHINGS, Port, Scale, adapter, logged, run_cases, summaries, wait_for,
    weighings,
)


def filled(reader, writer):
    os.set_blocking(writer, False)
    with contextlib.suppress(BlockingIOError):
        while True:
            os.write(writer, b"\n" * 4096)
    os.set_blocking(writer, True)
    return reader, writer


def full_pipe():
    return filled(*os.pipe())


def full_socket():
    return filled(*(end.detach() for end in socket.socketpair()))


def paused_terminal():
    screen, terminal = os.openpty()
    termios.tcflow(terminal, termios.TCOOFF)
    return screen, terminal


def broken_pipe():
    reader, writer = os.pipe()
    os.close(reader)
    return None, writer


def read_log(reader, ending):
    log = b""
    while not log.endswith(ending):
        assert select.select([reader], [], [], 20)[0], log.strip()
        log += os.read(reader, 4096)
    return log.strip().splitlines()


def off_zero_and_unplugged(make_log):
    scale = Scale()
    with adapter(listeners=ONE_TRADE_PORT, settle=3, log=make_log()[1]):
        printer, yard = Port("printer"), Port("yard")
        for kg, seconds in [(0, 2), (250, 4), (30250, 4)]:
            scale.drive(kg, seconds)
        assert printer.ask(b"P\r") == b"GROSS     30.250 t"
        scale.drive(30250, 1)
        scale.drive(0, 2)
        assert wait_for(summaries) == ["30250,30250,OFF_ZERO"]
        scale.drive(30000, 4)
        scale.unplug()
        time.sleep(2)
        assert yard.ask(b"SI\r\n") == b"WU,????????"


def blocked_file_and_late_reader():
    scale = Scale(30000)
    reader, writer = full_pipe()
    with adapter(listeners=ONE_TRADE_PORT, log=writer):
        printer = Port("printer")
        os.mkdir(WEIGHINGS)
        printer.ask_until(b"P\r", b"NOT RECORDED      ")
        os.rmdir(WEIGHINGS)
        assert printer.ask(b"P\r") == b"GROSS     30.000 t" and weighings() == ["1,1,printer,30000"]
        assert os.get_blocking(writer), "other programs may share it"

        assert read_log(reader, b"up to date\n") == [
            b"the scale is connected",
            b"can't write the records: \"./records/weighings.csv\": it's a folder",
            b"the records are up to date",
        ]


def unplugged_behind_a_link():
    """A dangling link out of the ports folder is against the limits, which the runtime reports."""
    scale = Scale(30000)
    os.mkdir("ports")
    os.symlink("../scale", "ports/scale")
    reader, writer = os.pipe()
    with adapter(listeners=ONE_TRADE_PORT, scale="ports/scale", log=writer):
        yard = Port("yard")
        yard.ask_until(b"SI\r\n", b"WS,+0030000")
        filled(reader, writer)
        scale.unplug()
        time.sleep(2)
        assert yard.ask(b"SI\r\n") == b"WU,????????"


def returning_reader():
    scale = Scale()
    os.mkfifo("log")
    reader, writer = os.open("log", os.O_RDWR), os.open("log", os.O_WRONLY)
    with adapter(log=writer):
        assert read_log(reader, b"\n") == [b"the scale is connected"]
        os.close(reader)
        scale.unplug()
        Port("stock").ask_until(b"SI\r\n", b"WU,????????")
        time.sleep(1)
        reader = os.open("log", os.O_RDWR)
        Scale()
        assert read_log(reader, b"connected\n") == [
            b"(2 lines weren't written: standard error failed, or wasn't read in time)",
            b"the scale is connected",
        ]


def warning_during_a_stop():
    with open("log", "w") as log, adapter(listeners=ONE_TRADE_PORT, log=log):
        os.remove("ports/yard")
        os.mkdir("ports/yard")
    assert len(logged("can't remove a link", log)) == 1


LOGS = [full_pipe, full_socket, paused_terminal, broken_pipe]
run_cases([
    *((off_zero_and_unplugged, log) for log in LOGS),
    (blocked_file_and_late_reader,),
    (unplugged_behind_a_link,),
    (returning_reader,),
    *[(warning_during_a_stop,)] * 5,  # It races with the end of the log's thread.
])
