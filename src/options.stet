// The command line, and the defaults that depend on the picture.
import cli
import ./floes { Settings }
import ./landscapes { Landscape }
import ./lowering { Slope }
import ./pictures { Header }
import ./sources { Source }
import ./tiles { WantedSize }

type Threads = Int where it >= 1
pub type PixelSize = F64 where 1e-9 <= it < 1e100, "must be at least 0.000000001 and below 1e100"
pub type LabelFormat = tiff | pgm

// Divides a picture of sea ice into floes, and prints a table of their sizes.
pub data Options {
  picture: cli.FileOrDash,            // a binary PGM file, or - for standard input
  labels: cli.File?,                  // save each pixel's floe number here
  label_format: LabelFormat = :tiff,  // save --labels as a 32-bit TIFF, or as a PGM
  preview: cli.File?,                 // save the floes in color here, as a PPM
  landscape: cli.File?,               // save the picture here as --slope lowers it, as a PGM
  water: u16?,                        // the brightest level that's water (default: half of white)
  // merge across cracks less deep than this (default: white / 8, or 3 * slope if less)
  crack_limit: u16?,
  slope: Slope?,                // cut narrow necks, by letting ice rise at most this much a pixel
  pixel_size: PixelSize = 1.0,  // the length of a pixel's side, for areas and diameters
  tile: WantedSize = 252,       // a tile's side in pixels, raised if that makes too many tiles
  threads: Threads?,            // the most threads to use (default: one for each core)
}

pub Options is cli.Cli { picture as "PICTURE", label_format as "--label-format" }

pub fn Options.picture_file(self) -> Path { @picture.path() else "/dev/stdin" }

// These are in the order that they're saved in.
pub fn Options.output_files(self) -> List<Path> {
  [@labels?.path(), @preview?.path(), @landscape?.path()].filter_map(path => path)
}

pub data SlopeTooGentle { gentlest: Slope }

pub fn Options.landscape_of(self, take source: Source) -> Landscape {
  water = @water else source.header.white / 2
  gentlest = lowering.gentlest_slope(source.header.white, water)
  if @slope is some(slope) and slope < gentlest { fail SlopeTooGentle { gentlest } }
  Landscape { source, water, slope: @slope }
}

pub fn Options.settings_for(self, header: Header) -> Settings {
  claim result.tile_size == tiles.size_for(header.width, header.height, @tile)

  var default_limit: Int = header.white / 8
  if @slope is some(slope) { default_limit = min(default_limit, 3 * slope) }

  Settings {
    // A crack is at least 1 deep, so limits of 0 and 1 both merge nothing.
    crack_limit: max(@crack_limit else default_limit, 1),
    tile_size: tiles.size_for(header.width, header.height, @tile),
  }
}
