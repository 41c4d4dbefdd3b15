"""What the scripts share: making and reading files, and running the built program, $PROGRAM."""
import collections
import os
import subprocess

import sea_ice

PROGRAM = os.environ["PROGRAM"]
OUTPUT_OPTIONS = ["--labels", "--preview", "--landscape"]

Outcome = collections.namedtuple("Outcome", "code stdout stderr")


def save(name, data):
    with open(name, "wb") as file:
        file.write(data)


def save_picture(name, patch, width, height, white=255):
    """Saves a PGM that repeats the patch, which is a list of rows."""
    with open(name, "wb") as file:
        sea_ice.write_pgm(file, patch, width, height, white)


def contents(name):
    with open(name, "rb") as file:
        return file.read()


def files_in(folder):
    """Returns the contents of each regular file there, hidden or not."""
    return {entry.name: contents(entry.path) for entry in os.scandir(folder) if entry.is_file(follow_symlinks=False)}


def run(*args, **options):
    """Returns what a run prints. It has to succeed."""
    return subprocess.run([PROGRAM, *map(str, args)], stdout=subprocess.PIPE, check=True, **options).stdout


def shell(script):
    """Runs a line of bash, in which `floes` is the program, and gives the code 124 if that hangs."""
    command = ["bash", "-c", 'floes() { timeout 30 "$PROGRAM" "$@"; }; ' + script]
    done = subprocess.run(command, stdin=subprocess.DEVNULL, capture_output=True)
    return Outcome(done.returncode, done.stdout, done.stderr)
