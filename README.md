# floes

Divides a huge picture of sea ice into individual floes, even where they touch, by a parallel
watershed. It prints a table of floe sizes, and can save a labeled picture.

    stet build -o tmp/floes
    python3 test/sea_ice.py 2000 1500 > tmp/sea.pgm    # a synthetic picture to try
    tmp/floes tmp/sea.pgm --labels tmp/labels.tif --preview tmp/floes.ppm > tmp/sizes.csv
    tmp/floes tmp/sea.pgm --water 100 --crack-limit 20 --pixel-size 0.5 | head

The picture is a binary PGM file (P5) of 8 or 16 bits and fewer than 2^32 pixels, or `-` for standard
input. "White" below is the maximum that its header declares, so set `--water` and `--crack-limit`
yourself if the picture uses only part of that range.

| Option | Meaning | Default |
|-|-|-|
| `--labels FILE` | Save each pixel's floe number as an unsigned 32-bit TIFF (BigTIFF from 4 GiB). Water is 0 | |
| `--preview FILE` | Save the floes in color, as a PPM | |
| `--water N` | Pixels this dark or darker are water | white / 2 |
| `--crack-limit N` | Merge across cracks less deep than this. 0 and 1 merge nothing | white / 8 |
| `--pixel-size X` | A pixel's side, in meters or any other unit | 1 |
| `--tile N` | The longest side of a tile, up to 32,768 pixels. Tiles are never larger than 252 | 252 |
| `--threads N` | The most threads to work on. Another may wait for the disk | one for each core |

The table is CSV, with a row for each floe, in the reading order of their first pixels.

| Columns | Meaning |
|-|-|
| `floe`, `pixels` | Its label, from 1, and how many pixels it has |
| `area`, `diameter` | Its area, and the diameter of a circle as large, in the unit of `--pixel-size`, to four decimals |
| `center_x`, `center_y` | The mean position of its pixels. The top left pixel is at 0, 0 |
| `left`, `top`, `width`, `height` | Its bounding box, in pixels |
| `clipped` | 1 if it touches the picture's edge, and so may be larger than it looks |

The exit code is 1 for a damaged picture, 2 for a wrong command line, and 3 if a file can't be read
or written, or if the picture changes while it's being read.

## How it works
Threads take batches of tiles from the top of the picture down, and read just those from the file
(src/floes.stet, src/parts.stet).
1. **Steps** (src/slopes.stet). Each ice pixel steps to the brightest of its four neighbors, or across
   a plateau toward the nearest way up.
2. **Plateaus** that cross a tile's edge. A tile follows a small one into its neighbor's border
   (src/probes.stet), and a white one has no way up. At the first that's too large for that, all the
   tiles exchange borders until no distance gets shorter (src/plateaus.stet), and the work goes on.
3. **Climbing** (src/pieces.stet). The pixels that reach one peak are a basin.
4. **Merging** (src/merging.stet). A crack's depth is how far its brightest crossing lies below the
   lower of the two regions' peaks. From the brightest crossing down, regions merge if that depth is
   less than the limit, and the merged region keeps the higher peak. Each tile makes the merges that
   nothing outside it could change (src/crossings.stet, src/joining.stet).
5. **Seams** (src/seams.stet). What's left, along with the paths that leave tiles, is settled a row of
   tiles at a time, from the borders that the tiles pass on.
6. **Labels** (src/ledgers.stet). A row of tiles is kept as runs until its labels are certain, and is
   then written while the rows below are still being divided (src/drafts.stet).

On four cores, 30,000 by 30,000 pixels of synthetic ice with a million floes take about 3 seconds and
70 MB, in 8 or 16 bits, and about 2.2 seconds overexposed. That includes saving 3.6 GB of labels, which
takes the disk nearly 2 seconds by itself. To make those scenes, pass `8-bit`, `16-bit` or
`overexposed` to test/sea_ice.py after the size.

Memory grows with the picture's width, and by about 15 bytes a floe. These take more:
- A picture that comes through a pipe is held whole.
- With `--preview`, or labels that go to a link, a pipe or a device, all the runs are kept until the
  end. That's about a quarter of a byte a pixel. So are those beside two floes that are both very tall,
  until one of them ends.
- Exchanging borders takes about a third of a byte a pixel, and far more with very small tiles.

## What's proved, and what's tested
Proved:
- No file can crash the code that parses a PGM header and checks the file's size and brightness.
- No tile reaches outside the picture.
- The ranking of crossings puts the brightest first, then goes by place in the picture, and has no ties.
  Inside a tile, crossings are ranked in a packed form, and that it agrees is only tested.
- Adding up the parts of a floe that lie in different tiles gives the same totals in any order, provided
  that they fit. Measuring each part is only tested.
- In the preview's palette, no floe's color is the water's.

The division into floes is only tested. On generated pictures, synthetic ice and many tile sizes, the
labels are compared with a plain version that has no tiles (src/model.tests). Separate tests check that
all ice and no water is labeled, that each floe is connected and measured as it's labeled, that no deep
crack is inside a floe, and that no faint one is between two. test/run.py runs the built program with
several thread counts and tile sizes, and on 110 million pixels. Reading a file in windows, the output
formats, saving the labels whole or not at all, and the refusal to overwrite a named file are tested
too. Outside the parser, indexes and sums are checked at run time.
