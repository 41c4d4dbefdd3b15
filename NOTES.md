# Notes

## Open questions
- **Should a file that's named like a hidden one be refused?** A save removes what a killed run left,
  which it knows by name, such as `.l.tif.2bba6eaa87d517ca.saving~` for `l.tif`. So a picture or
  labels that the user gave exactly that name would be removed too, in spite of rule 7.

## Rules that must always hold
1. Every ice pixel belongs to exactly one floe, and water belongs to none.
2. Every floe is one connected piece.
3. Regions merge only when the crack between them is fainter than the limit. A chain of faint
   cracks never joins two peaks that a deep crack divides.
4. Floes that touch are left apart only if the crack between them is at least as deep as the limit.
5. Tile size and thread count never change the labels or the table.
6. The table describes exactly the floes in the labeled picture.
7. A damaged picture is refused, and an output never changes the picture's file or replaces another
   output. That holds however a name is spelled, and includes a file that standard input or output
   is redirected to.
8. A run that SIGINT, SIGTERM or SIGHUP interrupts leaves no hidden file, and no partly saved output
   file.
9. Every area and diameter in the table shows at least three significant digits.

## Other rules
- Pixels touch only if they share a side, and not at a corner.
- A crossing is a pair of pixels that share a side, and it's as bright as the darker of them.
- A pixel with several equally good steps takes the first of up, left, right and down.
- Equally bright crossings are taken in reading order, so a low bump in a deep crack joins the side
  whose brightest crossing comes first.
- A flat peak is always one basin, so touching floes with no darker crack between them stay one floe.
- A picture is refused if it has bytes after its last pixel, or a pixel above its declared white.
- An output's name that ends in a slash is refused with exit 3, before any other file is looked at.
- A picture file whose size or modification time changes during the run is refused, and nothing is
  saved or printed.
- The labels' whole size is set aside on the disk at the start, under a hidden name.
- Removing a hidden file comes before ending promptly, so the cleanup has no time limit.
- A signal that was ignored when the run began, as under nohup, is still ignored.
- Each output file is saved whole or not at all: the labels first, then the preview, then the table
  is printed. If one fails, the earlier ones stay.
- Two floes may get similar colors in the preview. Only the labels tell them apart for certain.
