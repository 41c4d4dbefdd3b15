# Notes

## Rules that must always hold
1. Every ice pixel belongs to exactly one floe, and water belongs to none. Every floe is one connected
   piece.
2. Regions merge only when the crack between them is fainter than the limit, and floes that touch are
   left apart only if it isn't. A chain of faint cracks never joins two peaks that a deep crack divides.
   With `--slope`, these cracks and peaks are the landscape's.
3. Tile size and thread count never change the landscape, the labels in either format or the table,
   however many tiles away a dark pixel is felt.
4. The table describes exactly the floes in the labeled picture, in either format. Labels that are saved
   as a PGM are a valid PGM picture, in which no two floes share a number.
5. Every area and diameter in the table shows at least three significant digits.
6. `--slope` never turns ice into water or water into ice, and never brightens a pixel.
7. A run on the saved landscape, with the same water level and crack limit and no `--slope`, gives
   the same labels and table.
8. A damaged picture is refused.
9. Once its command line is understood, a run never changes the picture's file, whether by an output,
   by standard output or by standard error, and no output replaces another. That holds however a name is
   spelled, and includes a file that standard input or output is redirected to. The one exception is a
   file that's named exactly like a save's hidden file.
10. Each output file is saved whole or not at all. A run that SIGINT, SIGTERM or SIGHUP interrupts leaves
    no hidden file.
11. A successful run warns exactly when it finds no ice, unless the line would damage a saved output.

## Other rules
- Pixels touch only if they share a side, and not at a corner.
- A crossing is a pair of pixels that share a side, and it's as bright as the darker of them.
- A pixel with several equally good steps takes the first of up, left, right and down.
- Equally bright crossings are taken in reading order, so a low bump in a deep crack joins the side
  whose brightest crossing comes first.
- A flat peak is always one basin.
- A picture is damaged if it has bytes after its last pixel, or a pixel above its declared white.
- The silent refusal of a standard error that's the picture's file comes before every other. Next, an
  output's name that ends in a slash is refused with exit 3. A damaged picture is refused before a
  `--slope` that's too small for it is.
- A picture's name that leads to no file, such as a misspelled one or `sea.pgm/`, is reported with exit 3
  wherever standard error goes. Nor is the file behind a pipe protected, as in `cat sea.pgm | floes -`.
- The labels are saved first, then the preview, then the landscape, and then the table is printed. If one
  fails, the earlier ones stay.
- Once a change to the picture's file is noticed, nothing more is saved or printed. The landscape is read
  from that file again, so the labels and the preview may have been saved by then.
- A TIFF's whole size is set aside on the disk at the start. For a PGM of labels, a full disk is only
  noticed once every floe has been found.
- Removing a hidden file comes before ending promptly, so the cleanup has no time limit.
- A signal that was ignored when the run began, as under nohup, is still ignored.
- Two floes may get similar colors in the preview. Only the labels tell them apart for certain.
