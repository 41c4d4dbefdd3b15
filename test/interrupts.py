#!/usr/bin/env python3
"""Interrupts the built program, $PROGRAM, with real signals."""
import itertools
import os
import subprocess
import sys
import time
from signal import SIG_DFL, SIG_IGN, SIGCONT, SIGHUP, SIGINT, SIGSTOP, SIGTERM, signal

sys.dont_write_bytecode = True
import sea_ice
from helpers import PROGRAM, contents, save, save_picture

SIGNALS = [SIGINT, SIGTERM, SIGHUP]
OUTPUTS = ["labels", "preview", "landscape"]
EVERY_OUTPUT = "sea.pgm --labels labels --preview preview --landscape landscape"

# These keep a run busy until its signal comes. The program enlarges such tiles until there are at most
# 100,000, so this asks for the smallest that it allows. Small tiles make small batches, and with a slope
# each batch lowers a wide margin of its own, so the run takes several times as long.
SLOWLY = "--threads 1 --tile 1"

# The program would inherit any that this script was started to ignore.
for number in SIGNALS:
    signal(number, SIG_DFL)


def start(arguments, **options):
    options = {"stdout": subprocess.DEVNULL, "stderr": subprocess.PIPE, **options}
    return subprocess.Popen([PROGRAM, *arguments.split()], **options)


def contents_if_any(name):
    return contents(name) if os.path.exists(name) else None


def reset_outputs(old):
    for name in OUTPUTS:
        save(name, old or b"")
        if old is None:
            os.remove(name)


def hidden_files():
    return [name for name in os.listdir() if name.startswith(".")]


def is_saving(name):
    return any(hidden.startswith(f".{name}.") for hidden in hidden_files())


def pause_while_saving(name, arguments, **options):
    """Returns a run that's stopped while that output has a hidden file."""
    for _ in range(20):  # On a busy machine, a run may end before this script sees it.
        process = start(arguments, **options)
        while process.poll() is None:
            if is_saving(name):
                os.kill(process.pid, SIGSTOP)
                os.waitid(os.P_PID, process.pid, os.WSTOPPED | os.WEXITED | os.WNOWAIT)
                if is_saving(name):
                    return process
                process.send_signal(SIGCONT)
            time.sleep(0.0005)
    raise AssertionError(f"{name} never had a hidden file")


def interrupt(process, number):
    """It has to end by that signal, promptly and quietly, and leave nothing hidden."""
    try:
        process.send_signal(number)
        process.send_signal(SIGCONT)
        outcome = (process.wait(timeout=2), process.stderr.read(), hidden_files())
        assert outcome == (-number, b"", []), (process.args[1:], outcome)
    finally:
        process.kill()


def ctrl_c_leaves_no_hidden_labels():
    interrupt(pause_while_saving("labels", "sea.pgm --labels labels"), SIGINT)


def any_save_can_be_interrupted():
    """Each output is left as it was, or else whole and new. A long save isn't finished first."""
    for name, ending, number, old in itertools.product(OUTPUTS, ["", ".link"], SIGNALS, [None, b"old"]):
        reset_outputs(old)
        arguments = f"sea.pgm --labels labels{ending} --preview preview{ending} --landscape landscape{ending}"
        process = pause_while_saving(name, arguments)
        has_far_to_go = os.path.getsize(hidden_files()[0]) < len(WHOLE[name]) // 2
        interrupt(process, number)
        assert contents_if_any(name) == old or not has_far_to_go, arguments
        assert all(contents_if_any(output) in [old, WHOLE[output]] for output in OUTPUTS), arguments


def a_pgm_of_labels_can_be_interrupted():
    assert start("sea.pgm --labels labels --label-format pgm").wait() == 0
    whole = contents("labels")
    for name, number, old in itertools.product(["labels", "labels.link"], SIGNALS, [None, b"old"]):
        reset_outputs(old)
        process = pause_while_saving("labels", f"sea.pgm --labels {name} --label-format pgm")
        has_far_to_go = os.path.getsize(hidden_files()[0]) < len(whole) // 2
        interrupt(process, number)
        assert contents_if_any("labels") in ([old] if has_far_to_go else [old, whole]), name


def a_run_can_be_interrupted_at_any_moment():
    """The table is too long for its pipe, so the run can't end before its signal."""
    for threads, step in itertools.product([1, 4], range(25)):
        reset_outputs(b"old")
        process = start(f"{EVERY_OUTPUT} --threads {threads}", stdout=subprocess.PIPE)
        time.sleep(0.012 * step)
        interrupt(process, SIGNALS[step % 3])
        assert all(contents(output) in [b"old", WHOLE[output]] for output in OUTPUTS)


def long_work_is_cut_short():
    """Each of these has seconds of work ahead of it, in which it reads and writes nothing."""
    side = 12001
    turns = [b"\0" * (side - 1) + b"\xc8", b"\xc8" + b"\0" * (side - 1)]
    maze = [turns[y // 2 % 2] if y % 2 else b"\xc8" * side for y in range(side)]
    maze[0] = b"\xff" + maze[0][1:]
    plateau = [b"\xff\xff" + b"\xc8\xc8" * 40_000]
    for picture, options, wait in [
        (([b"\xff\xc8"], 80_000_000, 1), "", 0.2),  # dividing tiles
        ((plateau, 40_000, 3000, 65535), "--slope 33", 0.5),  # finding plateaus
        ((maze, side, side), "", 1.5),  # exchanging borders
    ]:
        process = start(f"- --labels labels {SLOWLY} {options}", stdin=subprocess.PIPE)
        with process.stdin as pipe:
            sea_ice.write_pgm(pipe, *picture)
        time.sleep(wait)
        interrupt(process, SIGINT)


def the_gentlest_slope_is_cut_short():
    """Each part of this landscape is worked out from far more of the picture around it."""
    save_picture("deep.pgm", [b"\xff\xff"], 30_000, 3000, 65535)
    process = start(f"deep.pgm --slope 33 --labels labels {SLOWLY}")
    time.sleep(0.3)
    interrupt(process, SIGINT)


def a_wait_on_any_pipe_is_cut_short():
    """Nobody opens the pipe `unopened`, and nobody reads or writes the others."""
    os.mkfifo("unopened")
    os.mkfifo("idle")
    idle = os.open("idle", os.O_RDWR)
    waits = [f"{picture} --labels labels" for picture in ["-", "unopened", "idle", "sea.pgm"]]
    for pipe in ["unopened", "idle", "/dev/stdout"]:
        waits += [f"sea.pgm --labels {pipe}", f"sea.pgm --labels labels --preview {pipe}", f"sea.pgm --landscape {pipe}"]
        waits += [f"sea.pgm --labels {pipe} --label-format pgm"]
    for arguments, number in zip(waits, itertools.cycle(SIGNALS)):
        process = start(arguments, stdin=subprocess.PIPE, stdout=subprocess.PIPE)
        time.sleep(0.7)
        interrupt(process, number)
    os.close(idle)


def a_signal_that_was_ignored_still_is():
    """As it is under nohup, or after a script's &."""
    for name, number in itertools.product(OUTPUTS, SIGNALS):
        reset_outputs(None)
        process = pause_while_saving(name, EVERY_OUTPUT, preexec_fn=lambda: signal(number, SIG_IGN))
        process.send_signal(number)
        process.send_signal(SIGCONT)
        assert process.wait() == 0 and all(contents(output) == WHOLE[output] for output in OUTPUTS)


save_picture("sea.pgm", sea_ice.make_patch(), 4000, 3000)
assert start(EVERY_OUTPUT).wait() == 0
WHOLE = {name: contents(name) for name in OUTPUTS}
for name in OUTPUTS:
    os.symlink(name, f"{name}.link")

ctrl_c_leaves_no_hidden_labels()
any_save_can_be_interrupted()
a_pgm_of_labels_can_be_interrupted()
a_run_can_be_interrupted_at_any_moment()
long_work_is_cut_short()
the_gentlest_slope_is_cut_short()
a_wait_on_any_pipe_is_cut_short()
a_signal_that_was_ignored_still_is()
