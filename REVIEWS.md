# Reviews

## 2027-01-08, a second look
**One minor bug, which takes a slip on the command line.** No wrong label or table was found.

### Bug: an output may go into the pipe that the picture came from, and the run then hangs
- **Input:** README.md's sample picture, with `/dev/stdin` typed for `/dev/stdout`:
  `cat tmp/sea.pgm | tmp/floes - --labels /dev/stdin`. Or a named pipe `p` that's fed the picture, with
  `tmp/floes - --labels p < p`.
- **Right answer:** exit 2, which README.md gives for a file that's given two jobs. The same pipe does get
  a 2 if the picture is named `/dev/stdin` or `p` in place of `-`, and so does `-` from an ordinary file.
- **What it did:** it printed nothing, and was still waiting when it was stopped after a minute. With a
  picture of 4 by 2 pixels it printed the table and exited with 0, though the labels reached nobody.
  A PGM of labels, `--preview` and `--landscape` do the same with `/dev/stdin`. The picture isn't harmed.

### What was tried
This looked where the review below didn't, and didn't repeat its six gaps.
- 151 runs with system calls made to fail, such as writes, syncs and renames. Each output was left old or
  whole and new, and no lost write gave exit 0. Also low limits on file size, open files and memory.
- About 100 odd command lines, with long and non-UTF-8 names, deleted files and other descriptors. Also
  sockets, a terminal and non-blocking pipes as the standard streams.
- 198 runs with SIGINT, SIGTERM or SIGHUP in quick succession, while stopped, or from `timeout`. None left
  a hidden file.
- The largest picture, 65,535 by 65,537, full of synthetic ice, from a file and from a pipe. The table of
  its 4.9 million floes agreed with one worked out from its 17 GB BigTIFF. Also one floe that fills it,
  and a picture with 112 million floes.
- 489 very wide, very tall or many-tiled pictures, with large plateaus and random options. Each gave the
  same labels and table at three tile sizes, and from its saved landscape.
- 300 single convex floes, none of which a slope from 1 to 20 split.
- Speed, on 18 hard pictures of 400 million pixels: 31 seconds and 2 GB at worst, for winding plateaus.
  README.md's figures for 16 bits, overexposure and the gentlest slope hold, roughly.

### More gaps, for the owner to decide
1. **Tiny tiles can use up the memory.** A picture of 6,000 by 4,000 with large flat floes at 254 took 47
   seconds and 7.8 GB with `--tile 1`, against 0.2 seconds and 74 MB with `--tile 16`. README.md says only
   "far more". Should the tile size have a floor, since it never changes the answer?
2. **A run that can't start one of its threads leaves the TIFF's hidden file,** at its full size, and exits
   with 102. README.md names only a kill or a second Ctrl-C as leaving one. SIGQUIT does too.
3. **A refusal's own message can damage the picture.** `floes sea.pgm &>> sea.pgm` exits with 2, as it
   should, but the message lands after the last pixel, and later runs refuse the picture. Rule 7 in
   NOTES.md doesn't cover standard error.

## 2027-01-08, after `--label-format`
**No bug found.**

### What was tried
- 9,700 generated pictures, each run twice, against a separate version in C that has no tiles. They had
  noise, ties, terraces, mazes and thin strips, whites from 1 to 65,535, and random options, tiles and
  threads. Every table, TIFF, PGM and landscape matched. So did the table and TIFF of five pictures of
  8,000 by 8,000.
- The limits: 0, 1, 255, 256, 65,535 and 65,536 floes in a PGM, nearly empty pictures of 65,535 by 65,537
  and of 100 million by 1, the first size that needs a BigTIFF, and the ends of each option's range.
- Outputs that reach the picture or each other by links, `..` or redirection. Also pipes, a full device,
  closed streams, odd names, damaged pictures, and two runs that save to one name.
- 70 runs while the picture was rewritten or cut short, 110 with a signal at a random moment, and a run
  after a kill. None crashed or left a hidden file, and every signaled run ended within 1.3 seconds.
- Speed, on 15 hard kinds of picture with 64 million pixels: 8 seconds at worst. README.md's figures for
  30,000 by 30,000 pixels of 8-bit ice hold, roughly.

### Known gaps, for the owner to decide
README.md or NOTES.md names each of these, so none counts as a bug. All but the fourth exit with 0 and
give no warning. In the first two, white is 255, the floes are 230 or 240, and any water is 30.

1. **Gray ice swells a floe.** Take a sheet of 200 by 100 pixels at 160, with two floes of 10 by 10 in it,
   each ringed by a crack at 135. They're listed with 19,860 and 140 pixels. `--water 170` gives 100 each.
2. **`--slope 6` can split a whole floe, and lose a small one.** One pond of 4 by 4 in the middle of a
   floe of 100 by 40 cuts it into two of 1,992 pixels. A floe of 4 by 4 that meets one of 40 by 40 across
   a crack at 130 is listed with it, as one of 1,620. Without `--slope`, both come out right.
3. **A 12-bit picture that declares a white of 65,535 is all water.** With ice at 3,800 and water at
   300, the table has only its heading, unless `--water` is set. Should a run that finds no ice say so?
4. **A PGM of labels is refused for a large picture.** The synthetic ice at 8,000 by 8,000 has 73,620
   floes, so the run exits with 2, and the table is lost too. This is the open question in NOTES.md.
5. **A change to the picture is missed if its size and modification time stay the same.** A program that
   had already written the file through a memory map wrote a second picture over it during a run. The
   table had 4,993 floes, where the two pictures have 25,076 and 1. README.md's exit codes promise a 3 for
   any change, and NOTES.md gives the narrower rule.
6. **A picture that's named like a save's hidden file is deleted.** That happens to
   `.labels.tif.cf29b16ed8c3028f.saving~` with `--labels labels.tif`, in either format, and is unlikely
   by accident. The name in README.md's example has other digits, and was left alone.
