#!/usr/bin/env python3
"""Runs the built program, $PROGRAM, on real threads and on large pictures."""
import array
import collections
import csv
import hashlib
import itertools
import os
import subprocess
import sys

sys.dont_write_bytecode = True
import sea_ice
from helpers import OUTPUT_OPTIONS, PROGRAM, contents, files_in, run, save, save_picture, shell

PATCH = sea_ice.make_patch()


def last_bytes(name, count):
    return contents(name)[-count:]


def sizes(table):
    return {int(row["floe"]): int(row["pixels"]) for row in csv.DictReader(table.decode().split())}


def outputs_agree():
    """The picture is large enough that each output is written in several bands."""
    pixels = 1901 * 1303
    save_picture("sea.pgm", PATCH, 1901, 1303)
    table = run("sea.pgm", "--labels", "labels.tif", "--preview", "preview.ppm")
    labels = array.array("I", last_bytes("labels.tif", 4 * pixels))
    assert [label > 0 for label in labels] == [level > 127 for level in last_bytes("sea.pgm", pixels)]
    assert collections.Counter(label for label in labels if label) == sizes(table)

    preview = last_bytes("preview.ppm", 3 * pixels)
    colored = set(zip(labels, preview[0::3], preview[1::3], preview[2::3]))
    assert len(colored) == len(sizes(table)) + 1


def tiles_and_threads_change_nothing(patch, *options, white=255):
    save_picture("sea.pgm", patch, 1500, 1100, white)
    results = set()
    for tile, threads in [(32768, 1), (256, 1), (256, 4), (7, 4), (61, 2), (333, 3)]:
        table = run("sea.pgm", "--labels", "labels.tif", "--tile", tile, "--threads", threads, *options)
        results.add((table, hashlib.sha256(last_bytes("labels.tif", 4 * 1500 * 1100)).digest()))
    assert len(results) == 1, options


def a_run_on_the_landscape_gives_the_same_floes(patch, white, slope):
    """So does any tile size or thread count, from a file or a pipe."""
    save_picture("sea.pgm", patch, 4500, 300, white)
    options = ["--labels", "labels.tif", "--crack-limit", white // 16]
    results = set()
    for picture, tile, threads in [("sea.pgm", 252, 4), ("sea.pgm", 17, 3), ("-", 61, 1)]:
        piped = contents("sea.pgm") if picture == "-" else None
        sloped = ["--slope", slope, "--landscape", "land.pgm", "--tile", tile, "--threads", threads]
        table = run(picture, *options, *sloped, input=piped)
        results.add((table, contents("labels.tif"), contents("land.pgm")))
    table = run("land.pgm", *options)
    assert results == {(table, contents("labels.tif"), contents("land.pgm"))}, slope
    assert table != run("sea.pgm", *options)


def a_pgm_has_the_tiffs_labels(patch, width, height, depth, *options, white=255):
    """It has `depth` bytes a pixel, at any tile size or thread count, and the other outputs are the same."""
    save_picture("sea.pgm", patch, width, height, white)
    others = ["preview.ppm", "land.pgm"]
    table = run("sea.pgm", "--labels", "labels.tif", "--preview", others[0], "--landscape", others[1], *options)
    expected = [contents(name) for name in others]
    labels = array.array("I", last_bytes("labels.tif", 4 * width * height))
    pgm = b"P5\n%d %d\n%d\n" % (width, height, len(sizes(table)))
    pgm += b"".join(label.to_bytes(depth, "big") for label in labels)

    as_pgm = ["sea.pgm", "--label-format", "pgm", *options, "--labels"]
    for tile, threads in [(32768, 1), (256, 4), (7, 4), (61, 2)]:
        assert run(*as_pgm, "/dev/stdout", "--tile", tile, "--threads", threads) == pgm + table, options
    assert run(*as_pgm, "labels.pgm", "--preview", "second.ppm", "--landscape", "second.pgm") == table
    assert [contents(name) for name in ["labels.pgm", "second.ppm", "second.pgm"]] == [pgm, *expected]


def a_pgm_numbers_65535_floes_and_no_more():
    """One more is refused wherever the labels were to go, though not if there are none to save."""
    os.mkdir("most")
    save_picture("most.pgm", [b"\xff\0"], 2 * 65535, 1)
    save_picture("more.pgm", [b"\xff\0"], 2 * 65536, 1)
    pgm = b"P5\n131070 1\n65535\n" + b"".join(label.to_bytes(2, "big") + b"\0\0" for label in range(1, 65536))
    run("most.pgm", "--labels", "most/old", "--label-format", "pgm")
    for name in ["most/old", "most/new", "/dev/stdout", ">(cat)"]:
        done = shell(f"floes more.pgm --labels {name} --label-format pgm --preview most/preview")
        assert (done.code, done.stdout, files_in("most")) == (2, b"", {"old": pgm}), name
    assert len(sizes(run("more.pgm", "--label-format", "pgm"))) == 65536


def a_pgm_goes_wherever_a_tiff_can():
    save_picture("small.pgm", PATCH, 200, 200)
    table = run("small.pgm", "--labels", "labels.pgm", "--label-format", "pgm")
    pgm = contents("labels.pgm")
    as_pgm = "floes small.pgm --label-format pgm --labels"
    for script, expected in [
        (f"ln -s sent sent.link; {as_pgm} sent.link", (0, table, pgm)),
        (f"{as_pgm} >(cat > sent); wait $!", (0, table, pgm)),
        (f"mkfifo sent.pipe; timeout 60 cat sent.pipe > sent & {as_pgm} sent.pipe; wait $!", (0, table, pgm)),
        (f"{as_pgm} /dev/stdout > sent", (0, b"", pgm + table)),
        (f"{as_pgm} sent.link --preview sent", (2, b"", pgm)),
    ]:
        done = shell(script)
        assert (done.code, done.stdout, contents("sent")) == expected, script
        os.remove("sent")


def one_dark_pixel_makes_a_pit_as_wide_as_any_can_be():
    side, middle = 2011, 1005
    rows = [(2000).to_bytes(2, "big") * side] * side
    rows[middle] = rows[middle][: 2 * middle] + b"\0\0" + rows[middle][2 * middle + 2 :]
    save_picture("pit.pgm", rows, side, side, 2000)
    assert sizes(run("pit.pgm", "--water", 0, "--slope", 2, "--landscape", "land.pgm")) == {1: side**2 - 1}
    away = [abs(i - middle) for i in range(side)]
    pit = array.array("H", (min(2 * max(x, y) + min(x, y), 2000) for y in away for x in away))
    if sys.byteorder == "little":
        pit.byteswap()
    assert contents("land.pgm") == b"P5\n2011 2011\n2000\n" + pit.tobytes()


def winding_plateau_is_split_in_the_middle():
    """Its path crosses a tile's edge thousands of times, and has a peak at each end."""
    side = 2001
    turns = [b"\0" * (side - 1) + b"\xc8", b"\xc8" + b"\0" * (side - 1)]
    rows = [bytearray(turns[y // 2 % 2] if y % 2 else b"\xc8" * side) for y in range(side)]
    rows[0][0] = rows[-1][-1] = 255
    save_picture("winding.pgm", rows, side, side)
    length = 1001 * side + 1000
    assert sizes(run("winding.pgm")) == {1: length // 2 + 1, 2: length // 2}


def no_output_replaces_an_earlier_one_through_a_link():
    save_picture("small.pgm", PATCH, 20, 20)
    os.symlink("new", "link")
    for (first, second), (a, b) in itertools.product(
        itertools.combinations(OUTPUT_OPTIONS, 2), itertools.permutations(["new", "link"])
    ):
        script = f"floes small.pgm {first} {a} {second} {b}"
        assert shell(script).code == 2, script
        assert contents("new")[:2] == {"--labels": b"II", "--preview": b"P6"}[first], script
        os.remove("new")


def outputs_never_replace_the_picture_under_another_name():
    save_picture("named.pgm", PATCH, 20, 20)
    picture = contents("named.pgm")
    os.link("named.pgm", "hard")
    os.symlink("named.pgm", "soft")
    for option in OUTPUT_OPTIONS:
        for name in ["hard", "soft"]:
            command = [PROGRAM, "named.pgm", option, name]
            assert subprocess.run(command, capture_output=True).returncode == 2
            assert contents(name) == picture


def labels_never_replace_a_picture_on_standard_input():
    save_picture("small.pgm", PATCH, 20, 20)
    picture = contents("small.pgm")
    assert shell("floes - --labels small.pgm < small.pgm").code == 2
    assert contents("small.pgm") == picture


def no_file_is_given_two_jobs():
    """Whichever two jobs they are, and under whichever names, it's refused and left as it was."""
    save_picture("one", PATCH, 20, 20)
    save_picture("small.pgm", PATCH, 20, 20)
    os.link("one", "one.hard")
    os.symlink("one", "one.soft")
    before = contents("one")
    pictures, outputs = ["", "- <", "- <>", "/dev/stdin <"], [*OUTPUT_OPTIONS, ">>"]
    pairs = [*itertools.product(pictures, outputs)]
    pairs += [(f"small.pgm {first}", second) for first, second in itertools.combinations(outputs, 2)]
    for (first, second), name in itertools.product(pairs, ["one", "one.hard", "one.soft"]):
        script = f"floes {first} one {second} {name}"
        assert shell(script).code == 2, script
        assert contents("one") == contents(name) == before, script


def no_spelling_of_an_output_takes_another_jobs_file():
    """The run is refused, and no file is made or changed, whether or not that one exists yet."""
    os.makedirs("spelled/sub")
    save_picture("small.pgm", PATCH, 20, 20)
    save_picture("spelled/old", PATCH, 20, 20)
    os.link("spelled/old", "spelled/old.hard")
    os.symlink("old", "spelled/old.soft")
    os.symlink(".", "spelled/here")
    before = files_in("spelled")

    def spellings(*names):
        starts = ["", "./", ".//", "sub/../", "here/", '"$PWD"/']
        return map("".join, itertools.product(starts, names, ["", "/", "//", "/./", "/.//"]))

    for option, other in zip(OUTPUT_OPTIONS, ["--preview", "--labels", "--preview"]):
        jobs = ["old", "- < old", "../small.pgm >> old", f"../small.pgm {other} old"]
        cases = [*itertools.product(jobs, spellings("old", "old.hard", "old.soft"))]
        cases += [(f"../small.pgm {other} new", name) for name in spellings("new")]
        for job, name in cases:
            script = f"floes {job} {option} {name}"
            done = shell(f"cd spelled; {script}")
            assert files_in("spelled") == before, script
            assert (done.code, done.stdout) == (3 if name.endswith("/") else 2, b""), script


def streams_get_what_files_do():
    save_picture("sea.pgm", PATCH, 901, 603)
    table = run("sea.pgm", "--labels", "labels.tif")
    with open("sea.pgm", "rb") as picture, open("labels.tif", "rb") as labels:
        expected = (labels.read() + table, b"")
        command = [PROGRAM, "-", "--labels", "/dev/stdout"]
        for source in [{"stdin": picture}, {"input": contents("sea.pgm")}]:
            done = subprocess.run(command, capture_output=True, check=True, **source)
            assert (done.stdout, done.stderr) == expected
    assert run("sea.pgm", "--labels", "/dev/null") == table
    assert shell("floes - --labels /dev/stdout < sea.pgm > both").code == 0
    assert contents("both") == expected[0]
    assert shell("floes sea.pgm --labels /dev/null > /dev/null").code == 0


def a_picture_from_another_command_can_be_labeled():
    save_picture("small.pgm", PATCH, 20, 20)
    done = shell("floes <(cat small.pgm) --labels piped.tif")
    assert (done.stdout, done.stderr) == (run("small.pgm", "--labels", "labels.tif"), b"")
    assert contents("piped.tif") == contents("labels.tif")


def any_kinds_of_separate_files_work_together():
    save_picture("small.pgm", PATCH, 20, 20)
    table = run("small.pgm", "--labels", "labels.tif", "--preview", "preview.ppm")
    expected = [contents(name) for name in ["labels.tif", "preview.ppm"]]

    # Each kind is what the shell does first, and then the argument.
    pictures = [
        ("", "small.pgm"),
        ("ln -s ../small.pgm in;", "in"),
        ("", "- < small.pgm"),
        ("exec < <(cat small.pgm);", "-"),
        ("", "<(cat small.pgm)"),
        ("mkfifo in; timeout 60 cp small.pgm in &", "in"),
    ]
    outputs = [
        ("", "NAME"),
        ("echo old > NAME;", "NAME"),
        ("ln -s NAME NAME.link;", "NAME.link"),
        ("", ">(cat > NAME)"),
        ("mkfifo NAME.pipe; timeout 60 cat NAME.pipe > NAME &", "NAME.pipe"),
    ]

    def named(name):
        return [[text.replace("NAME", name) for text in kind] for kind in outputs]

    for number, kinds in enumerate(itertools.product(pictures, named("a"), named("b"))):
        setups, (picture, labels, preview) = zip(*kinds)
        script = f"{' '.join(setups)} floes {picture} --labels {labels} --preview {preview}"
        done = shell(f"mkdir kinds{number}; cd kinds{number}; cp ../small.pgm .; {script}")
        assert (done.stdout, done.stderr) == (table, b""), (script, done.stderr)
        assert [contents(f"kinds{number}/{name}") for name in "ab"] == expected, script


def labels_replace_a_file_as_any_save_does():
    save_picture("small.pgm", PATCH, 20, 20)
    os.mkdir("out")
    save("out/labels.tif", b"old" * 1000)
    os.chmod("out/labels.tif", 0o640)
    os.symlink("labels.tif", "out/link")
    for name in ["out/labels.tif", "out/link"]:
        run("small.pgm", "--labels", name)
        status = os.stat("out/labels.tif")
        assert (status.st_mode & 0o777, status.st_size) == (0o640, 256 + 4 * 20 * 20)
        assert sorted(os.listdir("out")) == ["labels.tif", "link"] and os.path.islink("out/link")


def tiles_hold_the_most_pieces_that_they_can():
    """Every other pixel is a peak, with cracks between them that are all deep or all faint."""
    for dark, floes in [(b"\x80", 600 * 600 // 2), (b"\xf0", 1)]:
        save_picture("board.pgm", [b"\xff" + dark, dark + b"\xff"], 600, 600)
        found = sizes(run("board.pgm"))
        assert (len(found), sum(found.values())) == (floes, 600 * 600)


def floes_in_a_long_sheet_of_gray_ice_are_quick():
    """Each crack is deep for its floe but faint for the sheet, which joins the first of them."""
    count = 400_000
    crack = [150, 135, 135, 135, 150]
    save_picture("sheet.pgm", [bytes(row) for row in [[150], crack, [150, 135, 230, 135, 150], crack]], 5, 4 * count)
    found = sizes(run("sheet.pgm", timeout=30))  # It takes under a second.
    assert list(found.values()) == [15 * count + 5] + [5] * (count - 1)


def tiny_tiles_are_quick_on_large_flat_floes():
    """As 24 million tiles of one pixel, this picture would take a minute and 8 GB."""
    save_picture("flat.pgm", [b"\xfe" * 990 + b"\0" * 10] * 990 + [b"\0"] * 10, 6000, 4000)
    table = run("flat.pgm", "--tile", 1, timeout=15)  # It takes under a second.
    assert table == run("flat.pgm", "--tile", 16) and list(sizes(table).values()) == [990 * 990] * 24


def large_picture_loses_no_ice():
    copies = 15
    save_picture("large.pgm", PATCH, copies * sea_ice.PATCH, copies * sea_ice.PATCH)
    found = sizes(run("large.pgm"))
    assert sum(found.values()) == copies**2 * sum(level > 127 for row in PATCH for level in row)
    assert len(found) > 65535

    sloped = sizes(run("large.pgm", "--slope", 6, "--landscape", "land.pgm"))
    assert sum(sloped.values()) == sum(found.values())
    assert sizes(run("land.pgm", "--crack-limit", 18)) == sloped


outputs_agree()
tiles_and_threads_change_nothing(PATCH)
tiles_and_threads_change_nothing(PATCH, "--crack-limit", 4)
tiles_and_threads_change_nothing([bytes(v & 0xE0 for v in row) for row in PATCH], "--water", 0)
tiles_and_threads_change_nothing(sea_ice.make_patch("16-bit"), white=65535)
tiles_and_threads_change_nothing(sea_ice.make_patch("overexposed"))
a_run_on_the_landscape_gives_the_same_floes(PATCH, 255, 6)
a_run_on_the_landscape_gives_the_same_floes(PATCH, 255, 1)
a_run_on_the_landscape_gives_the_same_floes(sea_ice.make_patch("16-bit"), 65535, 1542)
a_pgm_has_the_tiffs_labels(PATCH, 1101, 703, 2)
a_pgm_has_the_tiffs_labels(PATCH, 1101, 703, 2, "--slope", 6, "--water", 100)
a_pgm_has_the_tiffs_labels(sea_ice.make_patch("16-bit"), 401, 303, 1, white=65535)
a_pgm_numbers_65535_floes_and_no_more()
a_pgm_goes_wherever_a_tiff_can()
one_dark_pixel_makes_a_pit_as_wide_as_any_can_be()
winding_plateau_is_split_in_the_middle()
no_output_replaces_an_earlier_one_through_a_link()
outputs_never_replace_the_picture_under_another_name()
labels_never_replace_a_picture_on_standard_input()
no_file_is_given_two_jobs()
no_spelling_of_an_output_takes_another_jobs_file()
streams_get_what_files_do()
a_picture_from_another_command_can_be_labeled()
any_kinds_of_separate_files_work_together()
labels_replace_a_file_as_any_save_does()
tiles_hold_the_most_pieces_that_they_can()
floes_in_a_long_sheet_of_gray_ice_are_quick()
tiny_tiles_are_quick_on_large_flat_floes()
large_picture_loses_no_ice()
