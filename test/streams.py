#!/usr/bin/env python3
"""Runs the built program, $PROGRAM, with its standard streams on real files, pipes and devices."""
import contextlib
import itertools
import os
import socket
import subprocess
import sys
import termios

sys.dont_write_bytecode = True
import sea_ice
from helpers import OUTPUT_OPTIONS, PROGRAM, contents, files_in, run, save, save_picture, shell

PICTURE = b"P5 4 2 126\n~ ~~  ~ "
HEADING = b"floe,pixels,area,diameter,center_x,center_y,left,top,width,height,clipped\n"
TABLE = HEADING + b"1,1,1.0000,1.1284,0.00,0.00,0,0,1,1,1\n2,3,3.0000,1.9544,2.33,0.33,2,0,2,2,1\n"
LABELS = b"P5\n4 2\n2\n" + bytes([1, 0, 2, 2, 0, 0, 2, 0])
TWO_JOBS = (2, b"", b"floes: the picture and each output need a file of their own\n")

# These are for PICTURE with --water 126.
NO_LABELS = b"P5\n4 2\n1\n" + bytes(8)
WARNING = b"floes: no ice was found above water level 126, so try setting both --water and --crack-limit\n"


def a_refusal_is_not_added_to_the_picture():
    for script in ["floes sea.pgm &>> sea.pgm", "floes - --labels nodir/x < sea.pgm 2>> sea.pgm"]:
        assert (shell(script), contents("sea.pgm")) == ((2, b"", b""), PICTURE), script


def no_stream_changes_the_picture():
    """However the run would have ended, it's refused, and says why only where that does no harm."""
    save("one", b"")
    os.link("one", "one.hard")
    os.symlink("one", "one.soft")
    endings = [
        (PICTURE, ""),
        (PICTURE, "--labels new --preview /dev/stdout --landscape /dev/stderr"),
        (PICTURE, "--water 126"),
        (PICTURE, "--labels new --preview new"),
        (PICTURE, "--labels new/"),
        (PICTURE, "--labels nodir/new"),
        (PICTURE[:-1], ""),
        (b"", ""),
        (b"P5 1 1 65535\n~~", "--slope 1"),
        (b"P5 131072 1 126\n" + b"~ " * 65536, "--labels new --label-format pgm"),
    ]
    pictures = ["one", "one.soft", "- < one", "- <> one", "/dev/stdin < one", "/dev/fd/3 3< one"]
    streams = ["2>> one", "2<> one.hard", "&>> one.soft", ">> one", "1<> one.hard"]
    for data, options in endings:
        save("one", data)
        before = files_in(".")
        for picture, stream in itertools.product(pictures, streams):
            script = f"floes {picture} {options} {stream}"
            code, printed, errors = shell(script)
            assert files_in(".") == before, script
            if stream.startswith(("2", "&")):
                assert (code, printed, errors) == (2, b"", b""), script
            else:
                assert code == (3 if options.endswith("/") else 2) and errors.startswith(b"floes: "), script


def a_command_line_that_is_not_understood_is_reported_anywhere():
    _, _, message = shell("floes sea.pgm --tile 0")
    assert shell("cp sea.pgm copy; floes copy --tile 0 2>> copy") == (2, b"", b"")
    assert message and contents("copy") == PICTURE + message


def standard_error_may_be_any_other_file():
    assert shell("floes sea.pgm 2> log") == shell("floes sea.pgm 2>&-") == (0, TABLE, b"")
    assert shell("floes sea.pgm < log 2>> log") == (0, TABLE, b"")
    assert shell("floes sea.pgm &> log") == (0, b"", b"") and contents("log") == TABLE
    os.symlink("loop", "loop")
    for picture in ["missing", "loop"]:
        assert shell(f"floes {picture} 2> log") == (3, b"", b"") and picture.encode() in contents("log")


def the_warning_follows_the_table():
    no_ice = "floes sea.pgm --water 126"
    assert shell(no_ice) == (0, HEADING, WARNING)
    for streams in ["&> both", "2>&1 | cat > both", "> both 2>> both", "> both 2> both"]:
        assert (shell(f"{no_ice} {streams}"), contents("both")) == ((0, b"", b""), HEADING + WARNING), streams


def a_warning_that_is_lost_changes_nothing():
    """Standard error is closed, full, read-only, as large as it may be, or a pipe with no reader."""
    save("large", b"." * 1024)
    for setup in ["2>&-", "2> /dev/full", "2< large", "2>> large; ulimit -f 1", "2> >(:); wait $!"]:
        script = f"rm -f lost; exec {setup}; floes sea.pgm --water 126 --labels lost --label-format pgm"
        assert (shell(script), contents("lost")) == ((0, HEADING, b""), NO_LABELS), setup

    filler = b"." * (1024 - len(HEADING))
    save("large", filler)
    assert shell("ulimit -f 1; floes sea.pgm --water 126 &>> large") == (0, b"", b"")
    assert contents("large") == filler + HEADING


def the_warning_damages_no_saved_file():
    """It still follows an output that's only sent to a pipe, or printed ahead of the table."""
    for option in OUTPUT_OPTIONS:
        no_ice = f"floes sea.pgm --water 126 --label-format pgm {option}"
        assert shell(f"{no_ice} whole") == (0, HEADING, WARNING)
        whole = contents("whole")
        for name in ["saved", "/dev/stderr", "/dev/fd/2", "/dev/fd/3 3> saved"]:
            script = f"{no_ice} {name} 2> saved"
            assert (shell(script), contents("saved")) == ((0, HEADING, b""), whole), script
        assert shell(f"{no_ice} /dev/stderr") == (0, HEADING, whole + WARNING)
        assert shell(f"{no_ice} /dev/stdout &> both") == (0, b"", b"")
        assert contents("both") == whole + HEADING + WARNING


def labels_are_not_sent_back_into_standard_input():
    """The labels of the large picture don't fit in a pipe, so there the mistake is a hang."""
    save("wide.pgm", b"P5 300 300 126\n" + b"~" * 300 * 300)
    os.mkfifo("fed")
    for script in [
        "cat sea.pgm | floes - --labels /dev/stdin",
        "cat wide.pgm | floes - --labels /dev/stdin",
        "echo | floes wide.pgm --labels /dev/stdin",
        "cat wide.pgm > fed & floes - --labels fed < fed",
    ]:
        assert shell(script) == TWO_JOBS, script


def nothing_is_written_to_a_pipe_that_the_run_reads():
    """That's standard input's pipe for an output, and the picture's for the table too."""
    os.mkfifo("pipe")
    os.link("pipe", "pipe.hard")
    os.symlink("pipe", "pipe.soft")
    named = ["pipe", "pipe.hard", "pipe.soft"]
    as_input = ["/dev/stdin", "/dev/fd/0", "/dev/fd/3 3<&0"]
    options = [*OUTPUT_OPTIONS, "--label-format pgm --labels", "--labels new --landscape"]

    # Each kind is what the shell does first, and then the pipe's names.
    kinds = [("exec < <(cat sea.pgm);", as_input), ("exec <> pipe;", as_input + named)]
    scripts = [f"floes pipe 1<> {name}" for name in named]
    for setup, names in kinds:
        for picture, option, name in itertools.product(["-", "/dev/stdin", "sea.pgm"], options, names):
            scripts.append(f"{setup} floes {picture} {option} {name}")
        scripts += [f"{setup} floes {picture} --labels new > /dev/stdin" for picture in ["-", "/dev/stdin"]]
        scripts.append(f"{setup} floes sea.pgm --labels /dev/stdout > /dev/stdin")

    before = files_in(".")
    for script in scripts:
        assert (shell(script), files_in(".")) == (TWO_JOBS, before), script


def any_other_pipe_may_be_written():
    for option in OUTPUT_OPTIONS:
        _, both, _ = shell(f"floes sea.pgm {option} /dev/stdout")
        for script, expected in [
            (f"cat sea.pgm | floes - {option} /dev/stdout | cat", both),
            (f"cat sea.pgm | floes - {option} /dev/stderr 2>&1 | cat", both),
            (f"cat sea.pgm | floes - {option} /dev/null", TABLE),
            (f"floes sea.pgm {option} /dev/null < /dev/null", TABLE),
            (f": > unread; floes sea.pgm {option} unread < unread", TABLE),
        ]:
            assert shell(script) == (0, expected, b""), script

    # The picture doesn't come from this one, so its reader gets the table.
    assert shell("mkfifo loop.pipe; exec <> loop.pipe; floes sea.pgm >&0 && head -n 3") == (0, TABLE, b"")


def run_on(stream, *options):
    """Returns the exit code of a run that has that descriptor for all three streams, and closes it."""
    command = [PROGRAM, "-", *options]
    code = subprocess.run(command, stdin=stream, stdout=stream, stderr=stream, timeout=30).returncode
    os.close(stream)
    return code


def a_socket_may_be_every_stream(expected, *options):
    ours, its = socket.socketpair()
    with ours, ours.makefile("rb") as answer:
        ours.sendall(PICTURE)
        ours.shutdown(socket.SHUT_WR)
        assert (run_on(its.detach(), *options), answer.read()) == (0, expected), options


def a_terminal_may_be_every_stream(expected, *options):
    ours, its = os.openpty()
    modes = termios.tcgetattr(its)
    modes[1] &= ~termios.OPOST
    modes[3] &= ~termios.ECHO
    termios.tcsetattr(its, termios.TCSANOW, modes)
    os.write(ours, PICTURE + b"\x04" * 4)  # Ctrl-D ends the line, and then each later read.
    code, answer = run_on(its, *options), b""
    with contextlib.suppress(OSError):  # That's how a terminal's output ends.
        while piece := os.read(ours, 4096):
            answer += piece
    os.close(ours)
    assert (code, answer) == (0, expected), options


def streams_get_what_files_do():
    save_picture("ice.pgm", sea_ice.make_patch(), 901, 603)
    table = run("ice.pgm", "--labels", "labels.tif")
    with open("ice.pgm", "rb") as picture, open("labels.tif", "rb") as labels:
        expected = (labels.read() + table, b"")
        command = [PROGRAM, "-", "--labels", "/dev/stdout"]
        for source in [{"stdin": picture}, {"input": contents("ice.pgm")}]:
            done = subprocess.run(command, capture_output=True, check=True, **source)
            assert (done.stdout, done.stderr) == expected
    assert run("ice.pgm", "--labels", "/dev/null") == table
    assert shell("floes - --labels /dev/stdout < ice.pgm > both").code == 0
    assert contents("both") == expected[0]
    assert shell("floes ice.pgm --labels /dev/null > /dev/null").code == 0


save("sea.pgm", PICTURE)
a_refusal_is_not_added_to_the_picture()
no_stream_changes_the_picture()
a_command_line_that_is_not_understood_is_reported_anywhere()
standard_error_may_be_any_other_file()
the_warning_follows_the_table()
a_warning_that_is_lost_changes_nothing()
the_warning_damages_no_saved_file()
labels_are_not_sent_back_into_standard_input()
nothing_is_written_to_a_pipe_that_the_run_reads()
any_other_pipe_may_be_written()
a_socket_may_be_every_stream(TABLE)
a_socket_may_be_every_stream(LABELS + TABLE, "--label-format", "pgm", "--labels", "/dev/stdout")
a_terminal_may_be_every_stream(TABLE)
a_terminal_may_be_every_stream(LABELS + TABLE, "--label-format", "pgm", "--labels", "/dev/stdin")
streams_get_what_files_do()
