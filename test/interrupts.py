#!/usr/bin/env python3
"""Interrupts the built program, $PROGRAM, with real signals."""
import os
import subprocess
import sys
import time
from signal import SIG_DFL, SIGCONT, SIGHUP, SIGINT, SIGSTOP, SIGTERM, signal

sys.dont_write_bytecode = True
import sea_ice

SIGNALS = [SIGINT, SIGTERM, SIGHUP]

# The program would inherit any that this script was started to ignore.
for number in SIGNALS:
    signal(number, SIG_DFL)


def save(name, patch, width, height):
    with open(name, "wb") as out:
        sea_ice.write_pgm(out, patch, width, height)


def start(arguments, **streams):
    streams = {"stdout": subprocess.DEVNULL, "stderr": subprocess.PIPE, **streams}
    return subprocess.Popen([os.environ["PROGRAM"], *arguments.split()], **streams)


def hidden_files():
    return [name for name in os.listdir() if name.startswith(".")]


def is_saving(name):
    return any(hidden.startswith(f".{name}.") for hidden in hidden_files())


def pause_while_saving(name, arguments):
    """Returns a run that's stopped while that output has a hidden file."""
    for _ in range(20):  # On a busy machine, a run may end before this script sees it.
        process = start(arguments)
        while process.poll() is None:
            if is_saving(name):
                os.kill(process.pid, SIGSTOP)
                os.waitid(os.P_PID, process.pid, os.WSTOPPED | os.WEXITED | os.WNOWAIT)
                if is_saving(name):
                    return process
                process.send_signal(SIGCONT)
            time.sleep(0.0005)
    raise AssertionError(f"{name} never had a hidden file")


def interrupt(process, number):
    """It has to end by that signal, promptly and quietly, and leave nothing hidden."""
    try:
        process.send_signal(number)
        process.send_signal(SIGCONT)
        outcome = (process.wait(timeout=2), process.stderr.read(), hidden_files())
        assert outcome == (-number, b"", []), (process.args[1:], outcome)
    finally:
        process.kill()


def ctrl_c_leaves_no_hidden_labels():
    interrupt(pause_while_saving("labels", "sea.pgm --labels labels"), SIGINT)


save("sea.pgm", sea_ice.make_patch(), 4000, 3000)
ctrl_c_leaves_no_hidden_labels()
