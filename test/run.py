#!/usr/bin/env python3
"""Checks the answers and the speed of the built program, $PROGRAM, on real threads and large pictures."""
import array
import collections
import csv
import hashlib
import os
import sys

sys.dont_write_bytecode = True
import sea_ice
from helpers import contents, files_in, run, save_picture, shell

PATCH = sea_ice.make_patch()


def last_bytes(name, count):
    return contents(name)[-count:]


def sizes(table):
    return {int(row["floe"]): int(row["pixels"]) for row in csv.DictReader(table.decode().split())}


def outputs_agree():
    """The picture is large enough that each output is written in several bands."""
    pixels = 1901 * 1303
    save_picture("sea.pgm", PATCH, 1901, 1303)
    table = run("sea.pgm", "--labels", "labels.tif", "--preview", "preview.ppm")
    labels = array.array("I", last_bytes("labels.tif", 4 * pixels))
    assert [label > 0 for label in labels] == [level > 127 for level in last_bytes("sea.pgm", pixels)]
    assert collections.Counter(label for label in labels if label) == sizes(table)

    preview = last_bytes("preview.ppm", 3 * pixels)
    colored = set(zip(labels, preview[0::3], preview[1::3], preview[2::3]))
    assert len(colored) == len(sizes(table)) + 1


def tiles_and_threads_change_nothing(patch, *options, white=255):
    save_picture("sea.pgm", patch, 1500, 1100, white)
    results = set()
    for tile, threads in [(32768, 1), (256, 1), (256, 4), (7, 4), (61, 2), (333, 3)]:
        table = run("sea.pgm", "--labels", "labels.tif", "--tile", tile, "--threads", threads, *options)
        results.add((table, hashlib.sha256(last_bytes("labels.tif", 4 * 1500 * 1100)).digest()))
    assert len(results) == 1, options


def a_run_on_the_landscape_gives_the_same_floes(patch, white, slope):
    """So does any tile size or thread count, from a file or a pipe."""
    save_picture("sea.pgm", patch, 4500, 300, white)
    options = ["--labels", "labels.tif", "--crack-limit", white // 16]
    results = set()
    for picture, tile, threads in [("sea.pgm", 252, 4), ("sea.pgm", 17, 3), ("-", 61, 1)]:
        piped = contents("sea.pgm") if picture == "-" else None
        sloped = ["--slope", slope, "--landscape", "land.pgm", "--tile", tile, "--threads", threads]
        table = run(picture, *options, *sloped, input=piped)
        results.add((table, contents("labels.tif"), contents("land.pgm")))
    table = run("land.pgm", *options)
    assert results == {(table, contents("labels.tif"), contents("land.pgm"))}, slope
    assert table != run("sea.pgm", *options)


def a_pgm_has_the_tiffs_labels(patch, width, height, depth, *options, white=255):
    """It has `depth` bytes a pixel, at any tile size or thread count, and the other outputs are the same."""
    save_picture("sea.pgm", patch, width, height, white)
    others = ["preview.ppm", "land.pgm"]
    table = run("sea.pgm", "--labels", "labels.tif", "--preview", others[0], "--landscape", others[1], *options)
    expected = [contents(name) for name in others]
    labels = array.array("I", last_bytes("labels.tif", 4 * width * height))
    pgm = b"P5\n%d %d\n%d\n" % (width, height, len(sizes(table)))
    pgm += b"".join(label.to_bytes(depth, "big") for label in labels)

    as_pgm = ["sea.pgm", "--label-format", "pgm", *options, "--labels"]
    for tile, threads in [(32768, 1), (256, 4), (7, 4), (61, 2)]:
        assert run(*as_pgm, "/dev/stdout", "--tile", tile, "--threads", threads) == pgm + table, options
    assert run(*as_pgm, "labels.pgm", "--preview", "second.ppm", "--landscape", "second.pgm") == table
    assert [contents(name) for name in ["labels.pgm", "second.ppm", "second.pgm"]] == [pgm, *expected]


def a_pgm_numbers_65535_floes_and_no_more():
    """One more is refused wherever the labels were to go, though not if there are none to save."""
    os.mkdir("most")
    save_picture("most.pgm", [b"\xff\0"], 2 * 65535, 1)
    save_picture("more.pgm", [b"\xff\0"], 2 * 65536, 1)
    pgm = b"P5\n131070 1\n65535\n" + b"".join(label.to_bytes(2, "big") + b"\0\0" for label in range(1, 65536))
    run("most.pgm", "--labels", "most/old", "--label-format", "pgm")
    for name in ["most/old", "most/new", "/dev/stdout", ">(cat)"]:
        done = shell(f"floes more.pgm --labels {name} --label-format pgm --preview most/preview")
        assert (done.code, done.stdout, files_in("most")) == (2, b"", {"old": pgm}), name
    assert len(sizes(run("more.pgm", "--label-format", "pgm"))) == 65536


def one_dark_pixel_makes_a_pit_as_wide_as_any_can_be():
    side, middle = 2011, 1005
    rows = [(2000).to_bytes(2, "big") * side] * side
    rows[middle] = rows[middle][: 2 * middle] + b"\0\0" + rows[middle][2 * middle + 2 :]
    save_picture("pit.pgm", rows, side, side, 2000)
    assert sizes(run("pit.pgm", "--water", 0, "--slope", 2, "--landscape", "land.pgm")) == {1: side**2 - 1}
    away = [abs(i - middle) for i in range(side)]
    pit = array.array("H", (min(2 * max(x, y) + min(x, y), 2000) for y in away for x in away))
    if sys.byteorder == "little":
        pit.byteswap()
    assert contents("land.pgm") == b"P5\n2011 2011\n2000\n" + pit.tobytes()


def winding_plateau_is_split_in_the_middle():
    """Its path crosses a tile's edge thousands of times, and has a peak at each end."""
    side = 2001
    turns = [b"\0" * (side - 1) + b"\xc8", b"\xc8" + b"\0" * (side - 1)]
    rows = [bytearray(turns[y // 2 % 2] if y % 2 else b"\xc8" * side) for y in range(side)]
    rows[0][0] = rows[-1][-1] = 255
    save_picture("winding.pgm", rows, side, side)
    length = 1001 * side + 1000
    assert sizes(run("winding.pgm")) == {1: length // 2 + 1, 2: length // 2}


def tiles_hold_the_most_pieces_that_they_can():
    """Every other pixel is a peak, with cracks between them that are all deep or all faint."""
    for dark, floes in [(b"\x80", 600 * 600 // 2), (b"\xf0", 1)]:
        save_picture("board.pgm", [b"\xff" + dark, dark + b"\xff"], 600, 600)
        found = sizes(run("board.pgm"))
        assert (len(found), sum(found.values())) == (floes, 600 * 600)


def floes_in_a_long_sheet_of_gray_ice_are_quick():
    """Each crack is deep for its floe but faint for the sheet, which joins the first of them."""
    count = 400_000
    crack = [150, 135, 135, 135, 150]
    save_picture("sheet.pgm", [bytes(row) for row in [[150], crack, [150, 135, 230, 135, 150], crack]], 5, 4 * count)
    found = sizes(run("sheet.pgm", timeout=30))  # It takes under a second.
    assert list(found.values()) == [15 * count + 5] + [5] * (count - 1)


def tiny_tiles_are_quick_on_large_flat_floes():
    """As 24 million tiles of one pixel, this picture would take a minute and 8 GB."""
    save_picture("flat.pgm", [b"\xfe" * 990 + b"\0" * 10] * 990 + [b"\0"] * 10, 6000, 4000)
    table = run("flat.pgm", "--tile", 1, timeout=15)  # It takes under a second.
    assert table == run("flat.pgm", "--tile", 16) and list(sizes(table).values()) == [990 * 990] * 24


def large_picture_loses_no_ice():
    copies = 15
    save_picture("large.pgm", PATCH, copies * sea_ice.PATCH, copies * sea_ice.PATCH)
    found = sizes(run("large.pgm"))
    assert sum(found.values()) == copies**2 * sum(level > 127 for row in PATCH for level in row)
    assert len(found) > 65535

    sloped = sizes(run("large.pgm", "--slope", 6, "--landscape", "land.pgm"))
    assert sum(sloped.values()) == sum(found.values())
    assert sizes(run("land.pgm", "--crack-limit", 18)) == sloped


outputs_agree()
tiles_and_threads_change_nothing(PATCH)
tiles_and_threads_change_nothing(PATCH, "--crack-limit", 4)
tiles_and_threads_change_nothing([bytes(v & 0xE0 for v in row) for row in PATCH], "--water", 0)
tiles_and_threads_change_nothing(sea_ice.make_patch("16-bit"), white=65535)
tiles_and_threads_change_nothing(sea_ice.make_patch("overexposed"))
a_run_on_the_landscape_gives_the_same_floes(PATCH, 255, 6)
a_run_on_the_landscape_gives_the_same_floes(PATCH, 255, 1)
a_run_on_the_landscape_gives_the_same_floes(sea_ice.make_patch("16-bit"), 65535, 1542)
a_pgm_has_the_tiffs_labels(PATCH, 1101, 703, 2)
a_pgm_has_the_tiffs_labels(PATCH, 1101, 703, 2, "--slope", 6, "--water", 100)
a_pgm_has_the_tiffs_labels(sea_ice.make_patch("16-bit"), 401, 303, 1, white=65535)
a_pgm_numbers_65535_floes_and_no_more()
one_dark_pixel_makes_a_pit_as_wide_as_any_can_be()
winding_plateau_is_split_in_the_middle()
tiles_hold_the_most_pieces_that_they_can()
floes_in_a_long_sheet_of_gray_ice_are_quick()
tiny_tiles_are_quick_on_large_flat_floes()
large_picture_loses_no_ice()
