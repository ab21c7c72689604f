"""Runs the built adapter against a scale and listeners that the test plays."""
import contextlib
import csv
import multiprocessing
import os
import re
import select
import signal
import subprocess
import sys
import threading
import time
import tty

PROGRAM = os.environ["PROGRAM"]
SETTLE = 1.0
LISTENERS = ["printer:ticket:request", "gate:display:stream", "stock:stock:request"]
ONE_TRADE_PORT = ["printer:ticket:trade", "yard:stock:request"]
TWO_TRADE_PORTS = ["printer:ticket:trade", "stock:stock:trade", "yard:stock:request"]
WEIGHINGS = "records/weighings.csv"


def wait_for(condition, seconds=20):
    deadline = time.monotonic() + seconds
    while not (found := condition()):
        assert time.monotonic() < deadline, "timed out"
        time.sleep(0.01)
    return found


def skip(reason):
    with open(os.environ["SKIP_FILE"], "w") as file:
        file.write(reason)
    sys.exit(0)


def line(kg):
    return b"ST,GS,%+08dkg\r\n" % kg


def load(kg, seconds):
    return [line(kg)] * round(20 * seconds)


class Scale:
    """Sends `kg` twenty times a second, or nothing while it's None."""

    def __init__(self, kg=0):
        self.kg = kg
        self.wobble = 0
        self.master, self.far_side = os.openpty()
        tty.setraw(self.far_side)
        os.set_blocking(self.master, False)
        with contextlib.suppress(FileNotFoundError):
            os.remove("scale")
        os.symlink(os.ttyname(self.far_side), "scale")
        self.unplugged = threading.Event()
        self.thread = threading.Thread(target=self.send, daemon=True)
        self.thread.start()

    def send(self):
        sign = 1
        while not self.unplugged.wait(0.05):
            kg, sign = self.kg, -sign
            if kg is not None:
                with contextlib.suppress(BlockingIOError):
                    os.write(self.master, line(kg + sign * self.wobble))

    def play(self, lines):
        """Sends exactly these, twenty times a second."""
        assert self.kg is None
        for sent in lines:
            os.write(self.master, sent)
            time.sleep(0.05)

    def drive(self, kg, seconds):
        """The load then stays, so that the scale isn't silent while a test waits for an answer."""
        self.kg = None
        self.play(load(kg, seconds))
        self.kg = kg

    def unplug(self):
        self.unplugged.set()
        self.thread.join()
        os.close(self.master)
        os.close(self.far_side)
        os.remove("scale")


class Port:
    """A program's end of its serial port."""

    def __init__(self, name, ending=b"\r\n", folder="."):
        self.fd = os.open(f"{folder}/ports/{name}", os.O_RDWR | os.O_NOCTTY | os.O_NONBLOCK)
        self.ending = ending

    def send(self, request):
        os.write(self.fd, request)

    def has_input(self, seconds=0):
        return bool(select.select([self.fd], [], [], seconds)[0])

    def read(self):
        message = b""
        while not message.endswith(self.ending):
            assert self.has_input(20), f"nothing came after {message}"
            with contextlib.suppress(BlockingIOError):
                message += os.read(self.fd, 1)
        return message[: -len(self.ending)]

    def ask(self, request):
        self.send(request)
        return self.read()

    def read_until(self, *messages):
        wait_for(lambda: self.read() in messages)

    def ask_until(self, request, answer):
        wait_for(lambda: self.ask(request) == answer)


def first_answer(name="stock", format="stock"):
    """An adapter ignores what the scale sent before it was opened. By the time that it answers, it
    has tried to open the scale, so call this before playing any lines that have to count."""
    return Port(name).ask({"stock": b"SI\r\n", "ticket": b"W\r"}[format])


def command(*options, listeners=LISTENERS, scale="scale", folder="."):
    places = ["--scale", scale, "--ports", f"{folder}/ports", "--records", f"{folder}/records"]
    return [PROGRAM, "serve", *places, *options, *listeners]


def records(columns=("crossing", "weight_kg", "flags")):
    if not os.path.exists("records/crossings.csv"):
        return []
    with open("records/crossings.csv") as file:
        lines = file.read().splitlines()
    return [tuple(row[column] for column in columns) for row in csv.DictReader(lines)]


def summaries():
    """The weight, the peak and the flags of each record."""
    return [",".join(cells) for cells in records(("weight_kg", "peak_kg", "flags"))]


def weighings():
    """The lines of weighings.csv, without their times."""
    if not os.path.exists(WEIGHINGS):
        return []
    with open(WEIGHINGS) as file:
        header, *lines = file.read().splitlines()
    assert header == "weighing,crossing,time,listener,weight_kg", header
    pattern = r"(\d+,\d+),\d{4}-\d\d-\d\dT\d\d:\d\d:\d\dZ(,.*)"
    return ["".join(re.fullmatch(pattern, text).groups()) for text in lines]


def logged(words, log):
    with open(log.name) as file:
        return [text for text in file if words in text]


@contextlib.contextmanager
def adapter(*options, listeners=LISTENERS, scale="scale", settle=SETTLE, log=None, folder="."):
    last_link = f"{folder}/ports/" + listeners[-1].split(":")[0]
    old_link = os.lstat(last_link).st_mtime_ns if os.path.islink(last_link) else None
    if old_link:
        time.sleep(0.02)  # A link's time is only as fine as the kernel's tick.

    def is_ready():
        assert process.poll() is None, "the adapter has exited"
        with contextlib.suppress(FileNotFoundError):
            return os.lstat(last_link).st_mtime_ns != old_link

    # In a session of its own, as under a service manager.
    options = ["--settle", f"{settle:g}s", *options]
    words = command(*options, listeners=listeners, scale=scale, folder=folder)
    process = subprocess.Popen(words, start_new_session=True, stderr=log)
    try:
        wait_for(is_ready)
        yield process
        if process.returncode is None:
            process.terminate()
            assert process.wait(20) == 0
    finally:
        kill(process)


class Site:
    """A running adapter and its scale. Each listener's port is an attribute, as in `site.yard`."""

    def __init__(self, process, scale, listeners):
        self.process, self.scale = process, scale
        for listener in listeners:
            name, format, _ = listener.split(":")
            setattr(self, name, Port(name, b"\r" if format == "display" else b"\r\n"))

    def drive(self, kg, seconds):
        self.scale.drive(kg, seconds)


@contextlib.contextmanager
def open_site(*loads, options=(), listeners=ONE_TRADE_PORT, scale=None, log=None):
    """Starts an adapter with the default thresholds, and plays `loads`, each a weight and its
    seconds. To restart one, pass the last site's scale."""
    scale = scale or Scale()
    with adapter(*options, listeners=listeners, settle=3, log=log) as process:
        site = Site(process, scale, listeners)
        name, format, _ = listeners[-1].split(":")
        first_answer(name, format)
        for kg, seconds in loads:
            site.drive(kg, seconds)
        yield site


def kill(process):
    process.kill()
    process.wait()


@contextlib.contextmanager
def stopped(process):
    process.send_signal(signal.SIGSTOP)
    os.waitpid(process.pid, os.WUNTRACED)
    yield
    process.send_signal(signal.SIGCONT)


def run_cases(cases):
    """Each is a function and its arguments. They mostly wait, so they all run at once, each in a
    folder of its own."""

    def run(folder, case, *arguments):
        os.mkdir(folder)
        os.chdir(folder)
        case(*arguments)

    process = multiprocessing.get_context("fork").Process
    runs = [process(target=run, args=(f"case{index}", *case)) for index, case in enumerate(cases)]
    for each in runs:
        each.start()
    for each in runs:
        each.join()
    failed = [case for case, each in zip(cases, runs) if each.exitcode != 0]
    assert not failed, failed
