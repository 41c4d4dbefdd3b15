#!/usr/bin/env python3
"""Runs the built program, $PROGRAM, on files of each kind, and on one file under several names."""
import itertools
import os
import sys

sys.dont_write_bytecode = True
import sea_ice
from helpers import OUTPUT_OPTIONS, contents, files_in, run, save, save_picture, shell

PATCH = sea_ice.make_patch()


def no_file_is_given_two_jobs():
    """Whichever two jobs they are, and under whichever names, it's refused and left as it was."""
    save_picture("one", PATCH, 20, 20)
    os.link("one", "one.hard")
    os.symlink("one", "one.soft")
    before = contents("one")
    pictures, outputs = ["", "- <", "- <>", "/dev/stdin <"], [*OUTPUT_OPTIONS, ">>"]
    pairs = [*itertools.product(pictures, outputs)]
    pairs += [(f"small.pgm {first}", second) for first, second in itertools.combinations(outputs, 2)]
    for (first, second), name in itertools.product(pairs, ["one", "one.hard", "one.soft"]):
        script = f"floes {first} one {second} {name}"
        assert shell(script).code == 2, script
        assert contents("one") == contents(name) == before, script


def no_spelling_of_an_output_takes_another_jobs_file():
    """The run is refused, and no file is made or changed, whether or not that one exists yet."""
    os.makedirs("spelled/sub")
    save_picture("spelled/old", PATCH, 20, 20)
    os.link("spelled/old", "spelled/old.hard")
    os.symlink("old", "spelled/old.soft")
    os.symlink(".", "spelled/here")
    before = files_in("spelled")

    def spellings(*names):
        starts = ["", "./", ".//", "sub/../", "here/", '"$PWD"/']
        return map("".join, itertools.product(starts, names, ["", "/", "//", "/./", "/.//"]))

    for option, other in zip(OUTPUT_OPTIONS, ["--preview", "--labels", "--preview"]):
        jobs = ["old", "- < old", "../small.pgm >> old", f"../small.pgm {other} old"]
        cases = [*itertools.product(jobs, spellings("old", "old.hard", "old.soft"))]
        cases += [(f"../small.pgm {other} new", name) for name in spellings("new")]
        for job, name in cases:
            script = f"floes {job} {option} {name}"
            done = shell(f"cd spelled; {script}")
            assert files_in("spelled") == before, script
            assert (done.code, done.stdout) == (3 if name.endswith("/") else 2, b""), script


def no_output_replaces_an_earlier_one_through_a_link():
    os.symlink("new", "link")
    for (first, second), (a, b) in itertools.product(
        itertools.combinations(OUTPUT_OPTIONS, 2), itertools.permutations(["new", "link"])
    ):
        script = f"floes small.pgm {first} {a} {second} {b}"
        assert shell(script).code == 2, script
        assert contents("new")[:2] == {"--labels": b"II", "--preview": b"P6"}[first], script
        os.remove("new")


def any_kinds_of_separate_files_work_together():
    table = run("small.pgm", "--labels", "labels.tif", "--preview", "preview.ppm")
    expected = [contents(name) for name in ["labels.tif", "preview.ppm"]]

    # Each kind is what the shell does first, and then the argument.
    pictures = [
        ("", "small.pgm"),
        ("ln -s ../small.pgm in;", "in"),
        ("", "- < small.pgm"),
        ("exec < <(cat small.pgm);", "-"),
        ("", "<(cat small.pgm)"),
        ("mkfifo in; timeout 60 cp small.pgm in &", "in"),
    ]
    outputs = [
        ("", "NAME"),
        ("echo old > NAME;", "NAME"),
        ("ln -s NAME NAME.link;", "NAME.link"),
        ("", ">(cat > NAME)"),
        ("mkfifo NAME.pipe; timeout 60 cat NAME.pipe > NAME &", "NAME.pipe"),
    ]

    def named(name):
        return [[text.replace("NAME", name) for text in kind] for kind in outputs]

    for number, kinds in enumerate(itertools.product(pictures, named("a"), named("b"))):
        setups, (picture, labels, preview) = zip(*kinds)
        script = f"{' '.join(setups)} floes {picture} --labels {labels} --preview {preview}"
        done = shell(f"mkdir kinds{number}; cd kinds{number}; cp ../small.pgm .; {script}")
        assert (done.stdout, done.stderr) == (table, b""), (script, done.stderr)
        assert [contents(f"kinds{number}/{name}") for name in "ab"] == expected, script


def a_picture_from_another_command_can_be_labeled():
    done = shell("floes <(cat small.pgm) --labels piped.tif")
    assert (done.stdout, done.stderr) == (run("small.pgm", "--labels", "labels.tif"), b"")
    assert contents("piped.tif") == contents("labels.tif")


def a_pgm_goes_wherever_a_tiff_can():
    save_picture("medium.pgm", PATCH, 200, 200)
    table = run("medium.pgm", "--labels", "labels.pgm", "--label-format", "pgm")
    pgm = contents("labels.pgm")
    as_pgm = "floes medium.pgm --label-format pgm --labels"
    for script, expected in [
        (f"ln -s sent sent.link; {as_pgm} sent.link", (0, table, pgm)),
        (f"{as_pgm} >(cat > sent); wait $!", (0, table, pgm)),
        (f"mkfifo sent.pipe; timeout 60 cat sent.pipe > sent & {as_pgm} sent.pipe; wait $!", (0, table, pgm)),
        (f"{as_pgm} /dev/stdout > sent", (0, b"", pgm + table)),
        (f"{as_pgm} sent.link --preview sent", (2, b"", pgm)),
    ]:
        done = shell(script)
        assert (done.code, done.stdout, contents("sent")) == expected, script
        os.remove("sent")


def labels_replace_a_file_as_any_save_does():
    os.mkdir("out")
    save("out/labels.tif", b"old" * 1000)
    os.chmod("out/labels.tif", 0o640)
    os.symlink("labels.tif", "out/link")
    for name in ["out/labels.tif", "out/link"]:
        run("small.pgm", "--labels", name)
        status = os.stat("out/labels.tif")
        assert (status.st_mode & 0o777, status.st_size) == (0o640, 256 + 4 * 20 * 20)
        assert sorted(os.listdir("out")) == ["labels.tif", "link"] and os.path.islink("out/link")


save_picture("small.pgm", PATCH, 20, 20)
no_file_is_given_two_jobs()
no_spelling_of_an_output_takes_another_jobs_file()
no_output_replaces_an_earlier_one_through_a_link()
any_kinds_of_separate_files_work_together()
a_picture_from_another_command_can_be_labeled()
a_pgm_goes_wherever_a_tiff_can()
labels_replace_a_file_as_any_save_does()
