# Notes

## Open question
- **Should a run with no ice warn if standard error is the file that an output was saved in,** as after
  `--landscape /dev/stderr 2> land.pgm`? Every such run is meant to warn, but the line would damage that
  picture, against rules 11 and 12. So it's left out there. A pipe or a terminal still gets it.

## Rules that must always hold
1. Every ice pixel belongs to exactly one floe, and water belongs to none.
2. Every floe is one connected piece.
3. Regions merge only when the crack between them is fainter than the limit. A chain of faint
   cracks never joins two peaks that a deep crack divides.
4. Floes that touch are left apart only if the crack between them is at least as deep as the limit.
5. Tile size and thread count never change the landscape, the labels in either format or the table,
   however many tiles away a dark pixel is felt.
6. The table describes exactly the floes in the labeled picture, in either format.
7. A damaged picture is refused, and an output never changes the picture's file or replaces another
   output. That holds however a name is spelled, and includes a file that standard input or output
   is redirected to. The one exception is a file that's named exactly like a save's hidden file.
8. A run that SIGINT, SIGTERM or SIGHUP interrupts leaves no hidden file, and no partly saved output
   file.
9. Every area and diameter in the table shows at least three significant digits.
10. `--slope` never turns ice into water or water into ice, and never brightens a pixel.
11. A run on the saved landscape, with the same water level and crack limit and no `--slope`, gives
    the same labels and table.
12. Labels that are saved as a PGM are a valid PGM picture, in which no two floes share a number.
13. Once its command line is understood, no run changes the picture's file through standard output or
    standard error.
14. A successful run warns exactly when it finds no ice, unless the line would damage a saved output.

With `--slope`, the cracks and peaks in rules 3 and 4 are the landscape's.

## Other rules
- Pixels touch only if they share a side, and not at a corner.
- A crossing is a pair of pixels that share a side, and it's as bright as the darker of them.
- A pixel with several equally good steps takes the first of up, left, right and down.
- Equally bright crossings are taken in reading order, so a low bump in a deep crack joins the side
  whose brightest crossing comes first.
- A flat peak is always one basin, so touching floes with no darker crack between them stay one floe.
- A picture is refused if it has bytes after its last pixel, or a pixel above its declared white.
- The silent refusal of a standard error that's the picture's file comes before every other. Next, an
  output's name that ends in a slash is refused with exit 3.
- A picture's name that leads to no file, such as a misspelled one or `sea.pgm/`, is reported with exit 3
  wherever standard error goes. Nor is the file behind a pipe protected, as in `cat sea.pgm | floes -`.
- A picture file whose size or modification time changes during the run is refused, and nothing more
  is saved or printed. The landscape is read from it again, so the labels and the preview may
  have been saved by then.
- A damaged picture is refused before a `--slope` that's too small for it is.
- A TIFF's whole size is set aside on the disk at the start, under a hidden name. A PGM of labels
  isn't begun until every floe has been found, so a full disk is only noticed then.
- Removing a hidden file comes before ending promptly, so the cleanup has no time limit.
- A signal that was ignored when the run began, as under nohup, is still ignored.
- Each output file is saved whole or not at all: the labels first, then the preview, then the
  landscape, and then the table is printed. If one fails, the earlier ones stay.
- Two floes may get similar colors in the preview. Only the labels tell them apart for certain.
