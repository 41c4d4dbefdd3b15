# Reviews

## 2027-01-08, after `--label-format`
**No bug found.**

### What was tried
- 9,700 generated pictures, each run twice, against a separate version in C that has no tiles. They had
  noise, ties, terraces, mazes and thin strips, whites from 1 to 65,535, and random options, tiles and
  threads. Every table, TIFF, PGM and landscape matched. So did the table and TIFF of five pictures of
  8,000 by 8,000.
- The limits: 0, 1, 255, 256, 65,535 and 65,536 floes in a PGM, nearly empty pictures of 65,535 by 65,537
  and of 100 million by 1, the first size that needs a BigTIFF, and the ends of each option's range.
- Outputs that reach the picture or each other by links, `..` or redirection. Also pipes, a full device,
  closed streams, odd names, damaged pictures, and two runs that save to one name.
- 70 runs while the picture was rewritten or cut short, 110 with a signal at a random moment, and a run
  after a kill. None crashed or left a hidden file, and every signaled run ended within 1.3 seconds.
- Speed, on 15 hard kinds of picture with 64 million pixels: 8 seconds at worst. README.md's figures for
  30,000 by 30,000 pixels of 8-bit ice hold, roughly.

### Known gaps, for the owner to decide
README.md or NOTES.md names each of these, so none counts as a bug. All but the fourth exit with 0 and
give no warning. In the first two, white is 255, the floes are 230 or 240, and any water is 30.

1. **Gray ice swells a floe.** Take a sheet of 200 by 100 pixels at 160, with two floes of 10 by 10 in it,
   each ringed by a crack at 135. They're listed with 19,860 and 140 pixels. `--water 170` gives 100 each.
2. **`--slope 6` can split a whole floe, and lose a small one.** One pond of 4 by 4 in the middle of a
   floe of 100 by 40 cuts it into two of 1,992 pixels. A floe of 4 by 4 that meets one of 40 by 40 across
   a crack at 130 is listed with it, as one of 1,620. Without `--slope`, both come out right.
3. **A 12-bit picture that declares a white of 65,535 is all water.** With ice at 3,800 and water at
   300, the table has only its heading, unless `--water` is set. Should a run that finds no ice say so?
4. **A PGM of labels is refused for a large picture.** The synthetic ice at 8,000 by 8,000 has 73,620
   floes, so the run exits with 2, and the table is lost too. This is the open question in NOTES.md.
5. **A change to the picture is missed if its size and modification time stay the same.** A program that
   had already written the file through a memory map wrote a second picture over it during a run. The
   table had 4,993 floes, where the two pictures have 25,076 and 1. README.md's exit codes promise a 3 for
   any change, and NOTES.md gives the narrower rule.
6. **A picture that's named like a save's hidden file is deleted.** That happens to
   `.labels.tif.cf29b16ed8c3028f.saving~` with `--labels labels.tif`, in either format, and is unlikely
   by accident. The name in README.md's example has other digits, and was left alone.
