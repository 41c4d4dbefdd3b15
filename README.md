# floes

This program measures the ice floes in a huge picture of the sea. Floes that touch look like one white
mass, so it lets each ice pixel climb toward a peak of brightness, which is called a watershed, and then
joins the regions that only a faint crack divides. It prints a table of the floes' sizes, and can save a
picture in which each floe has its own number.

The main steps are proved one at a time, such as reading the picture and deciding which regions to join.
That a whole run gives the right floes, with any tile size and thread count, is only tested.
[What's proved, and what's tested](#whats-proved-and-whats-tested) has the details.

## Measuring the floes in a picture
From the top of this project, these commands build the program, make a synthetic picture of sea ice, and
measure its floes.

    stet build -o tmp/floes
    python3 test/sea_ice.py 2000 1500 > tmp/sea.pgm
    tmp/floes tmp/sea.pgm --labels tmp/labels.tif --preview tmp/floes.ppm > tmp/sizes.csv
    head -n 4 tmp/sizes.csv

The last one prints the first three of the 3,521 floes.

    floe,pixels,area,diameter,center_x,center_y,left,top,width,height,clipped
    1,195,195.0000,15.7570,4.82,8.11,0,0,12,20,1
    2,372,372.0000,21.7634,29.01,10.31,19,0,21,23,1
    3,891,891.0000,33.6817,64.66,9.64,42,0,47,25,1

Open tmp/floes.ppm to see the floes in color. Each pixel's floe number is in tmp/labels.tif.

The table is CSV, with a row for each floe, in the reading order of their first pixels.

| Columns | Meaning |
|-|-|
| `floe`, `pixels` | Its label, from 1, and how many pixels it has |
| `area`, `diameter` | Its area, and the diameter of a circle as large, in the unit of `--pixel-size` |
| `center_x`, `center_y` | The mean position of its pixels. The top left pixel is at 0, 0 |
| `left`, `top`, `width`, `height` | Its bounding box, in pixels |
| `clipped` | 1 if it touches the picture's edge, and so may be larger than it looks |

Areas and diameters have four decimals. For each of 0.1, 0.01, 0.001 and so on that the pixel size is
below, areas get two more and diameters one more, so all have at least three significant digits.

## The picture and the options
The picture is a binary PGM file (P5) of 8 or 16 bits and fewer than 2^32 pixels, or `-` for standard
input. "White" below is the maximum that its header declares. This run sets its own water level and crack
limit, and gives the sizes in meters for pixels that are half a meter wide.

    tmp/floes tmp/sea.pgm --water 100 --crack-limit 20 --pixel-size 0.5 > tmp/sizes.csv

| Option | Meaning | Default |
|-|-|-|
| `--labels FILE` | Save each pixel's floe number. Water is 0 | |
| `--label-format F` | What `--labels` saves, whatever the file's name: `tiff` for an unsigned 32-bit TIFF (BigTIFF from 4 GiB), or `pgm`, as below | `tiff` |
| `--preview FILE` | Save the floes in color, as a PPM | |
| `--landscape FILE` | Save the picture as `--slope` lowers it, as a PGM | |
| `--water N` | Pixels this dark or darker are water | white / 2 |
| `--crack-limit N` | Merge across cracks less deep than this. 0 and 1 merge nothing | white / 8, or 3 times the slope if that's less |
| `--slope N` | Part floes at narrow necks and snow bridges, as below. From 1 to 65,535 | |
| `--pixel-size X` | A pixel's side, in meters or any other unit. At least 0.000000001 | 1 |
| `--tile N` | The longest side of a tile, up to 32,768 pixels. Tiles are never larger than 252, and tiny ones may be enlarged, as below | 252 |
| `--threads N` | The most threads to work on. Another may wait for the disk | one for each core |

If `--tile N` would cut the picture into more than 100,000 tiles, the run silently uses the least larger
size that doesn't, but never more than 252. For 6,000 by 4,000 pixels, that's 16. It changes no output.

### If the floes look wrong
Set `--water` and `--crack-limit` yourself if the picture uses only part of its range. **For a 12-bit
picture that declares a white of 65,535, use `--water 2047 --crack-limit 511`.** With `--water` alone, the
crack limit stays 8,191, and every floe joins those that it touches.

A successful run that finds no ice says so in one line on standard error, after the table, and gives the
water level that it used. A successful run that finds ice prints no message.

**A sheet of gray ice can make one floe look huge.** Gray ice above the water level is ice like any
other, so the sheet may join a floe beside it, which is then listed with the whole sheet's area. To
prevent that, set `--water` above the gray ice's brightness.

## Floes that touch with no dark crack
By default, floes are parted only where a dark crack runs the whole way between them. `--slope N` lowers
the ice near water and cracks, so that a narrow neck, or a bit of snow on a crack, becomes a dip.
**A smaller N cuts wider necks.**

    tmp/floes tmp/sea.pgm --slope 6 --landscape tmp/land.pgm > tmp/sizes.csv
    tmp/floes tmp/land.pgm --crack-limit 18    # the same table

Water counts as being at the water level. Ice is lowered as little as possible, until no pixel is more
than N above one that shares a side with it, or 1.5 N, rounded up, above one that shares a corner. The
picture's edge lowers nothing. The result is the *landscape*, and it's divided in place of the picture.
`--landscape` saves it, with the water's own brightness, so that you can see why a floe was cut.

N is in brightness levels, so 6 in an 8-bit picture is like 1542 in a 16-bit one. It has to be at least
a thousandth of white minus the water level, or the run exits with 2 and gives the least that's allowed.

It has two costs:
- **Melt ponds can cut one floe in pieces,** since they lower the ice around them too.
- **A floe that's too small to rise by the crack limit joins one that it touches,** even across a dark
  crack.

## Labels as a PGM
`--label-format pgm` saves a half or a quarter as much as the TIFF, in the picture's own format.

    tmp/floes tmp/sea.pgm --labels tmp/labels.pgm --label-format pgm > tmp/sizes.csv

Its white is the number of floes, or 1 if there are none, so a viewer uses its whole range of grays. A
pixel takes one byte if white is below 256, and otherwise two, with the high byte first.

**A PGM can't number more than 65,535 floes.** With more, the run exits with 2 and says how many there
are, once it has found them all. It saves nothing and prints no table, so use `tiff` for such a picture.
The synthetic ice has that many in about 7,500 by 7,500 pixels.

## Exit codes
| Code | Meaning |
|-|-|
| 0 | The run succeeded, even if it found no ice. |
| 1 | The picture is damaged. |
| 2 | The command line is wrong, a file is given two jobs, or there are too many floes for a PGM. |
| 3 | A file can't be read or written, or the picture changed while it was being read. |
| 102 | The run ran out of memory, or couldn't start a thread. |

**A change to the picture is only noticed by its size or modification time.** One that keeps both, as a
write through a memory map can, may give exit 0 and a table that fits neither picture.

## Rare cases
### Streams
A run also exits with 2 if it would write into a pipe that it should read. If standard input is a pipe, no
output may name it, as `--labels /dev/stdin` does, and the table may not go into the pipe that the picture
comes from. A terminal or a socket may be both input and output.

If standard error is the picture's own file, as in `floes sea.pgm &>> sea.pgm`, the run exits with 2, and
prints and saves nothing, since any message would damage the picture. **That takes a command line that's
understood.** The complaint about one that isn't, or the text of `--help`, is printed wherever it's sent,
even into the picture.

The warning that there's no ice is left out if standard error is a file that an output was saved in, since
it would damage that output. The run still exits with 0, as it does if the warning can't be written.

### Signals
Ctrl-C, SIGTERM or SIGHUP ends a run by that signal, within about two seconds. The labels, the preview
and the landscape are each left as they were, or else whole and new, and no hidden file remains. What's
printed or piped, such as the table, just stops where it is. Ending can take longer if the disk is slow,
if over 10 GB has been written and has to be freed, or if one row of tiles has tens of millions of floes.

### Hidden files
An output is saved under a hidden name until it's whole. That file, which can be as large as the output,
may be left behind by a run that exits with 102, is killed outright, or is ended by a second Ctrl-C or by
any signal other than the three above, such as SIGQUIT.

For labels.tif, the hidden file is `.labels.tif.cf29b16ed8c3028f.saving~`. You can remove it, and the next
save under the same name does. So a file of your own that's named exactly like one may be removed, even
if it's the picture.

## How it works
Threads take batches of tiles from the top of the picture down, and read just those from the file
(src/floes.stet, src/parts.stet). With `--slope`, a batch also reads all around it that could lower it,
and is lowered first (src/landscapes.stet, src/lowering.stet). Saving the landscape does that again.
1. **Steps** (src/slopes.stet). Each ice pixel steps to the brightest of its four neighbors, or across
   a plateau toward the nearest way up.
2. **Plateaus** that cross a tile's edge. A tile follows a small one into its neighbor's border
   (src/probes.stet), and a white one has no way up. At the first that's too large for that, all the
   tiles exchange borders until no distance gets shorter (src/plateaus.stet), and the work goes on.
3. **Climbing** (src/pieces.stet). The pixels that reach one peak are a basin.
4. **Merging** (src/merging.stet). A crack's depth is how far its brightest crossing lies below the
   lower of the two regions' peaks. From the brightest crossing down, regions merge if that depth is
   less than the limit, and the merged region keeps the higher peak. Each tile makes the merges that
   nothing outside it could change (src/crossings.stet, src/joining.stet).
5. **Seams** (src/seams.stet). What's left, along with the paths that leave tiles, is settled a row of
   tiles at a time, from the borders that the tiles pass on.
6. **Labels** (src/ledgers.stet). A row of tiles is kept as runs until its labels are certain, and is
   then written while the rows below are still being divided (src/outboxes.stet, src/drafts.stet). A PGM
   has to wait for the number of floes, so it's written at the end, and takes about as long as the preview.

## Speed and memory
On four cores, 30,000 by 30,000 pixels of synthetic ice with a million floes take about 3 seconds and
70 MB, in 8 or 16 bits, and about 2.2 seconds overexposed. That includes saving 3.6 GB of labels, which
takes the disk nearly 2 seconds by itself. To make those scenes, pass `8-bit`, `16-bit` or
`overexposed` to test/sea_ice.py after the size.

`--slope 6`, or 1542 in 16 bits, takes about 1.4 times as much processor time on that ice, and under
100 MB. Saving the landscape adds about as long as a run without `--slope` takes. A gentler slope is felt
from further away, so the gentlest takes about three times as long as none, and up to 300 MB.

Memory grows with the picture's width, and by about 15 bytes a floe. These take more:
- A picture that comes through a pipe is held whole.
- With `--preview`, or labels that are a PGM or go to a link, a pipe or a device, all the runs are kept
  until the end. That's about a quarter of a byte a pixel, and up to 3 bytes if the floes are a pixel
  wide.
- So are the runs beside a very tall floe or sheet of ice, until it ends, if there's a second one or
  it may yet join a floe beside it. That's so even if no labels are saved.
- Saving the landscape holds up to 64 MB of it, however large it is, and 8 MB more for each thread.
- Exchanging borders takes about a third of a byte a pixel. It takes over 4 bytes where a plateau winds
  like a maze, and more with small tiles.

## What's proved, and what's tested
The proofs cover the stages one at a time, and none covers a whole run. **So for the finished labels and
table, these rules are only tested:**
- Every ice pixel is in exactly one floe, and water is in none. Each floe is connected, and has a number
  of its own.
- No deep crack is inside a floe, and no faint one is between two.
- The tile size and the thread count change nothing.

Here's what is proved of each stage. A *window* is the part of the picture that a thread reads at once,
and a *region* is a floe, or a part of one that hasn't been joined to the rest yet.
`stet prove --list-claims` lists the claims.

**Reading** (src/sources.stet, against the format in src/pgm.stet)
- Proved, if the file doesn't change meanwhile: it's accepted only if it's one whole PGM picture, of fewer
  than 2^32 pixels and with none above its white. No such picture is called damaged. A window has the
  file's own pixels.
- Proved: no file can crash the code that opens it or reads a window, unless memory runs out.
- Proved: each tile lies in the picture, and is in exactly one batch, whose window has all of it.
- Proved (src/tiles.stet): the tile size that's chosen is the least, from `--tile` up, that makes at most
  100,000 tiles, but never more than 252. That the run uses it is only tested.
- Only tested: the reason that's given for a refusal, that a bad header is refused without reading the
  rest, that all of a pipe's bytes are checked, and that each pixel is in exactly one tile.

**Lowering the ice for `--slope`** (src/lowering.stet)
- Proved, within one window: water keeps its brightness, ice stays ice, and no pixel gets brighter. Each
  ice pixel is lowered exactly as far as the slope requires, given its distance from every other pixel.
- Proved: the margin that's worked out for a slope is wide enough, so nothing beyond it could lower a
  pixel. The gentlest slope is worked out as described above.
- Only tested: that each window is read with that margin, that a gentler slope is refused, and that the
  result is the same as lowering a neighbor at a time. So are the default crack limit, the landscape's
  file, and that a run on that file gives the same floes.

With `--slope`, the pixels and cracks in what follows are the landscape's.

**Inside a tile** (`Workspace.divide` in src/parts.stet)
- Proved: every ice pixel is in a region, and no water is. Each region is connected.
- Proved: two pixels are in different regions if a crack runs the whole way between them, and all of it is
  darker than both by the limit or more. One bright gap in the crack may let them join.
- Proved: no pixel steps downhill inside its tile, and it starts out in the same region as the pixel that
  it steps to.
- Only tested: that the step is the steepest, how ties and plateaus are split, that no crossing that
  matters is skipped, and which regions wait for another tile.

**Deciding a merge,** in a tile and across seams (both against src/charts.stet)
- Proved, for the regions and crossings that it's given: it joins no regions that water or a deep crack
  divides, and a merged region has the highest of their peaks.
- Proved: a region chooses only its brightest crossing, the first in reading order among equals. A tile
  ranks crossings just as the whole picture would, with no ties.
- Proved: every crack that's left is deep for both sides, apart from a side that's waiting for more of
  the picture. A crossing is put aside only if it can't end up as a faint crack between two floes.
- Only tested: that the right crossings are gathered along the seams and carried from one row of tiles to
  the next, and that what's carried can't pile up.

**Labels** (src/seams.stet, src/ledgers.stet, src/rasters.stet)
- Proved: a tile's water gets the label 0, and its ice never does. Each row of a tile is painted with its
  regions' labels.
- Proved: regions that are recorded as merged share a label, any other gets a new one, and a label never
  changes. No label is asked for after it's been dropped from memory.
- Proved, given the number of floes: a PGM's white is that number, or 1 for none, and only a number over
  65,535 is refused. A label that's stored in its one or two bytes reads back the same. That it fits in
  them is checked at run time.
- Only tested: that the right merges are recorded, that the floes are counted rightly and numbered in
  reading order, and that every tile is written in its place. So are the PGM's header, that too many floes
  for it leave nothing saved, and the TIFF and PPM formats.

**The table** (src/runs.stet, src/shapes.stet, src/censuses.stet, src/main.stet)
- Proved, within one tile: each region's pixel count, bounding box and the sums that give its center are
  exact, and can't overflow.
- Proved: adding up a floe's parts gives the same totals in any order, and the totals are stored and read
  back unchanged. That they fit is checked at run time.
- Proved: a successful run calls for the warning exactly when its table has no floe, and only after the
  table has been printed. That no floe means no ice is only tested, and so are the warning's words and
  how it's written.
- Only tested: that each floe's parts are added up under its own label, how `area`, `diameter`, the center,
  `width`, `height` and `clipped` are worked out from the totals, and how the table is printed.

**Saving** (src/main.stet, src/clashes.stet, src/outputs.stet)
- Proved: once the command line is understood, nothing is printed or saved until the check that standard
  error isn't the picture has passed.
- Proved: nothing is saved until the check that the named files differ has passed.
- Proved: neither the floes nor the landscape are finished unless the check for a changed picture has
  passed. That check sees only the file's size and modification time, so it misses a change that keeps both.
- Proved: no floe is given the water's color in the preview.
- Only tested: that those three checks catch what they should, and that the last isn't made too early.
  So is that the labels and the landscape are saved whole or not at all, and that an interrupted run
  cleans up and ends promptly (src/interrupts.stet).

Any other overflow or bad index is caught at run time, and stops the run. It isn't proved that a run ends.

On generated pictures, synthetic ice and many tile sizes, the tests compare the labels and the
landscape with a plain version that has no tiles (src/model.tests). Separate tests check that all ice
and no water is labeled, that each floe is connected and measured as it's labeled, that no deep crack
is inside a floe, and that no faint one is between two. Simulations reorder the threads and fail the
disk. test/run.py runs the built program with several thread counts and tile sizes, and on 110 million
pixels. test/files.py gives it links, pipes and odd names, test/streams.py redirects its standard
streams, and test/interrupts.py sends it real signals.
