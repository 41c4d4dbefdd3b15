#!/usr/bin/env python3
"""Runs the built program, $PROGRAM, with its standard streams on real files, pipes and devices."""
import subprocess

PICTURE = b"P5 4 2 126\n~ ~~  ~ "


def save(name, data):
    with open(name, "wb") as file:
        file.write(data)


def contents(name):
    with open(name, "rb") as file:
        return file.read()


def shell(script):
    """Runs a line of bash, in which `floes` is the program, and gives 124 if that hangs."""
    command = ["bash", "-c", 'floes() { timeout 30 "$PROGRAM" "$@"; }; ' + script]
    done = subprocess.run(command, stdin=subprocess.DEVNULL, capture_output=True)
    return done.returncode, done.stdout, done.stderr


def a_refusal_is_not_added_to_the_picture():
    for script in ["floes sea.pgm &>> sea.pgm", "floes - --labels nodir/x < sea.pgm 2>> sea.pgm"]:
        assert (shell(script), contents("sea.pgm")) == ((2, b"", b""), PICTURE), script


save("sea.pgm", PICTURE)
a_refusal_is_not_added_to_the_picture()
