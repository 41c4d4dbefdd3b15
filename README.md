# floes

Divides a huge picture of sea ice into individual floes, even where they touch, by a parallel
watershed. It prints a table of floe sizes, and can save a labeled picture.

    stet build -o tmp/floes
    python3 test/sea_ice.py 2000 1500 > tmp/sea.pgm    # a synthetic picture to try
    tmp/floes tmp/sea.pgm --labels tmp/labels.tif --preview tmp/floes.ppm > tmp/sizes.csv
    tmp/floes tmp/sea.pgm --water 100 --crack-limit 20 --pixel-size 0.5 | head

The picture is a binary PGM file (P5) of 8 or 16 bits and fewer than 2^32 pixels, or `-` for standard
input. "White" below is the maximum that its header declares, so set `--water` and `--crack-limit`
yourself if the picture uses only part of that range.

| Option | Meaning | Default |
|-|-|-|
| `--labels FILE` | Save each pixel's floe number as an unsigned 32-bit TIFF (BigTIFF from 4 GiB). Water is 0 | |
| `--preview FILE` | Save the floes in color, as a PPM | |
| `--water N` | Pixels this dark or darker are water | white / 2 |
| `--crack-limit N` | Merge across cracks less deep than this. 0 and 1 merge nothing | white / 8 |
| `--pixel-size X` | A pixel's side, in meters or any other unit | 1 |
| `--tile N` | A tile's side, up to 32,768 pixels | 512 |
| `--threads N` | The most threads to use | one for each core |

The table is CSV, with a row for each floe, in the reading order of their first pixels.

| Columns | Meaning |
|-|-|
| `floe`, `pixels` | Its label, from 1, and how many pixels it has |
| `area`, `diameter` | Its area, and the diameter of a circle as large, in the unit of `--pixel-size`, to four decimals |
| `center_x`, `center_y` | The mean position of its pixels. The top left pixel is at 0, 0 |
| `left`, `top`, `width`, `height` | Its bounding box, in pixels |
| `clipped` | 1 if it touches the picture's edge, and so may be larger than it looks |

The exit code is 1 for a damaged picture, 2 for a wrong command line, and 3 if a file can't be read
or written.

## How it works
1. **Plateaus** (src/plateaus.stet). Each tile measures how far its flat pixels are from a way up.
   Tiles exchange borders until no distance gets shorter.
2. **Climbing** (src/basins.stet). Each ice pixel steps to the brightest of its four neighbors, or
   across a plateau toward the nearest way up. The pixels that reach one peak are a basin.
3. **Merging** (src/merging.stet). A crack's depth is how far its brightest crossing lies below the
   lower of the two regions' peaks. From the brightest crossing down, regions merge if that depth is
   less than the limit, and the merged region keeps the higher peak.
4. **Seams** (src/floes.stet). Each tile makes the merges that nothing outside it could change. What's
   left, along with the paths that leave tiles, is settled for the whole picture at once.

On four cores, the table for 256 million pixels of synthetic ice takes about 2 seconds, and for 3
billion about 30. The picture stays in memory, which takes about 6 bytes a pixel and 140 a floe.
Very small tiles take far more.

## What's proved, and what's tested
Proved:
- No file can crash the PGM parser.
- No tile reaches outside the picture.
- The ranking of crossings puts the brightest first, then goes by place in the picture, and has no ties.
- Adding up a floe's measurements gives the same totals in any order, provided that they fit.
- In the preview's palette, no floe's color is the water's.

The division into floes is only tested. On generated pictures and tile sizes, the labels are compared
with a plain version that has no tiles (src/model.tests). Separate tests check that all ice and no
water is labeled, that each floe is connected and measured as it's labeled, that no deep crack is
inside a floe, and that no faint one is between two. test/run.py runs the built program with several
thread counts and tile sizes, and on 110 million pixels. The output formats and the refusal to
overwrite a named file are tested too. Outside the parser, indexes and sums are checked at run time.
