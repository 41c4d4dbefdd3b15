// The command: it reads a picture, divides it into floes, and writes the results.
import cli
import cores
import io
import ./bands { Painter }
import ./drafts { Draft }
import ./floes { Floes, Settings }
import ./interrupts
import ./landscapes
import ./lowering { Slope }
import ./pictures { Header }
import ./rasters
import ./sizes
import ./sources { Source }
import ./tiles { WantedSize }

type Threads = Int where it >= 1
type PixelSize = F64 where 1e-9 <= it < 1e100, "must be at least 0.000000001 and below 1e100"
type LabelFormat = tiff | pgm

// Divides a picture of sea ice into floes, and prints a table of their sizes.
data Options {
  picture: cli.FileOrDash,            // a binary PGM file, or - for standard input
  labels: cli.File?,                  // save each pixel's floe number here
  label_format: LabelFormat = :tiff,  // save --labels as a 32-bit TIFF, or as a PGM
  preview: cli.File?,                 // save the floes in color here, as a PPM
  landscape: cli.File?,               // save the picture here as --slope lowers it, as a PGM
  water: u16?,                        // the brightest level that's water (default: half of white)
  // merge across cracks less deep than this (default: white / 8, or 3 * slope if less)
  crack_limit: u16?,
  slope: Slope?,                // cut narrow necks, by letting ice rise at most this much a pixel
  pixel_size: PixelSize = 1.0,  // the length of a pixel's side, for areas and diameters
  tile: WantedSize = 252,       // a tile's side in pixels, raised if that makes too many tiles
  threads: Threads?,            // the most threads to use (default: one for each core)
}

Options is cli.Cli { picture as "PICTURE", label_format as "--label-format" }

type SlopeTooGentle { gentlest: Slope }

fn settings_for(options: Options, header: Header) -> Settings {
  claim if succeeds {
    result.tile_size == tiles.size_for(header.width, header.height, options.tile)
  }

  water = options.water else header.white / 2
  var default_limit: Int = header.white / 8
  if options.slope is some(slope) {
    gentlest = lowering.gentlest_slope(header.white, water)
    if slope < gentlest { fail SlopeTooGentle { gentlest } }
    default_limit = min(default_limit, 3 * slope)
  }

  Settings {
    water,
    // A crack is at least 1 deep, so limits of 0 and 1 both merge nothing.
    crack_limit: max(options.crack_limit else default_limit, 1),
    tile_size: tiles.size_for(header.width, header.height, options.tile),
    slope: options.slope,
  }
}

data LabelFile { painter: Painter, written: Size = 0 }

// Writes each band while the ones below it are being divided, which keeps the disk busy throughout.
fn stream_labels(source: Source, settings: Settings, keeps_bands: Bool, draft: Draft) -> Floes {
  start = LabelFile { painter: rasters.label_painter(source.header.width, source.header.height) }
  (found, end) = take floes.separate_into(
    source,
    settings,
    keeps_bands,
    start,
    (edit file, band) => {
      file.painter.paint(band, bytes => {
        draft.write_at(file.written, bytes)
        file.written += bytes.size
      })
    },
  )

  draft.write_at(end.written, end.painter.rest())
  found
}

fn find_and_save_labels(
  source: Source,
  settings: Settings,
  keeps_bands: Bool,
  format: LabelFormat,
  path: Path,
) -> Floes {
  // A PGM's header and depth depend on how many floes there are, so it can't be begun any sooner.
  if format == :pgm {
    found = floes.separate(source, settings, keeps_bands: true)
    white = rasters.pgm_white(found.census.size)
    save_or_send(path, add => rasters.write_pgm_labels(found, white, add))
    return found
  }

  size = rasters.label_file_size(source.header.width, source.header.height)
  streamed = interrupts.catch_during(trap => {
    drafts.save(path, size, trap, draft => stream_labels(source, settings, keeps_bands, draft))
  })

  if take streamed is some(found) { return found }

  // This handles every other kind of path, or says what's wrong with it.
  found = floes.separate(source, settings, keeps_bands: true)
  save_or_send(path, add => rasters.write_labels(found, add))
  found
}

fn save_preview(found: Floes, path: Path) {
  save_or_send(path, add => rasters.write_preview(found, add))
}

fn save_landscape(source: Source, settings: Settings, path: Path) {
  save_or_send(path, add => landscapes.write(source, settings.water, settings.slope, add))
}

// Saves a file by way of a hidden one, or else writes straight to a pipe or a device.
fn save_or_send(path: Path, fill: fn(fn([u8]) fails io.Error) fails io.Error) {
  if io.stat(path) is some(stat) and stat.kind != :file { return io.save_or_print(path, fill) }

  interrupts.catch_during(trap => io.save_or_print(path, add => fill(bytes => {
    trap.poll()
    add(bytes)
  })))
}

// The user named one file for two jobs.
type SameFile {}

fn refuse_same_file(first: Path?, second: Path?) {
  (some(earlier), some(file)) = (first, second) else return

  // Full paths are compared only for files that don't exist yet, since a pipe may not have one.
  is_same = match (io.stat(file), io.stat(earlier)) {
    (some(a), some(b)) => a.is_same_file(b)
    (none, none) => io.is_within(file, earlier)
    else => false
  }

  if is_same { fail SameFile {} }
}

// Returns the path of a standard stream if it's redirected to a file. A terminal or a socket may
// well be both input and output.
fn redirected(stream: Path) -> Path? {
  if io.stat(stream)?.kind == :file { stream } else { none }
}

fn piped(stream: Path) -> Path? {
  if io.stat(stream)?.kind == :pipe { stream } else { none }
}

// Whether a message would land in this ordinary file. It's false for one that can't be looked at,
// which is left for the code that reads or writes it to report.
fn receives_messages(path: Path) -> Bool {
  (redirected("/dev/stderr") is some(errors) and io.is_same_file(errors, path)) catch _ { false }
}

// A name that ends in a slash can only be a folder's. Some calls on files drop the slash and others
// don't, so the file that's compared with the others might not be the one that's saved.
fn refuse_folder_name(output: Path?) {
  if output is some(path) and path.display().ends_with("/") { fail io.error(path, :invalid) }
}

fn picture_file(options: Options) -> Path { options.picture.path() else "/dev/stdin" }

fn outputs_of(options: Options) -> [Path?; 3] {
  [options.labels?.path(), options.preview?.path(), options.landscape?.path()]
}

fn refuse_overwrites(options: Options) {
  outputs = outputs_of(options)
  for output in outputs { refuse_folder_name(output) }

  input = if options.picture.path() is none { redirected("/dev/stdin") } else { none }
  table = redirected("/dev/stdout")
  for output in outputs[..] + [table] {
    refuse_same_file(options.picture.path(), output)
    refuse_same_file(input, output)
  }

  // What's written to a pipe that this run should read reaches nobody, and blocks once that's full.
  for output in outputs { refuse_same_file(piped("/dev/stdin"), output) }
  refuse_same_file(picture_file(options), piped("/dev/stdout"))

  for i, output in outputs {
    for earlier in outputs[..i] { refuse_same_file(earlier, output) }

    // These are printed ahead of the table, and so don't replace its file.
    is_printed = output?.display() is some("/dev/stdout" | "/dev/fd/1")
    if not is_printed { refuse_same_file(table, output) }
  }
}

fn print_table(found: Floes, pixel_size: PixelSize) {
  io.with_stdout(add => sizes.write_table(found, pixel_size, add))
}

// A picture that uses little of its declared range looks just like open water.
fn warn_of_no_ice(options: Options, water: u16) {
  warning = "floes: no ice was found above water level {water}, "
    + "so try setting both --water and --crack-limit"

  if receives_messages("/dev/stdout") {
    // After `> file 2> file`, standard error is still at the start, and would overwrite the table.
    io.write_stdout("{warning}\n") catch _ {}
    return
  }

  would_damage_output =
    outputs_of(options).any(output => output is some(path) and receives_messages(path))
  if not would_damage_output { io.print_error(warning) }
}

fn run(options: Options) {
  // Nothing is saved before the files are known to differ, and nothing but the outputs is written.
  claim before find_and_save_labels(_, _, _, _, path) {
    path == options.labels?.path() and refuse_overwrites returned _
  }

  claim before save_preview(_, path) {
    path == options.preview?.path()
      and refuse_overwrites returned _
      and after find_and_save_labels returned _ { refuse_overwrites returned _ }
  }

  claim before save_landscape(_, _, path) {
    path == options.landscape?.path()
      and refuse_overwrites returned _
      and after find_and_save_labels returned _ { refuse_overwrites returned _ }
      and after save_preview returned _ { refuse_overwrites returned _ }
  }

  claim never uses files except [files.read, find_and_save_labels, save_preview, save_landscape]

  // An empty table is followed by a warning, and nothing else is.
  claim after print_table(found, _) returned _ { (found.census.size == 0) == warn_of_no_ice called }
  claim before warn_of_no_ice(_, _) { print_table returned _ }
  claim if succeeds { print_table returned _ }
  claim never uses Log except [warn_of_no_ice, drafts.save]  // That logs only as it fails.

  refuse_overwrites(options)
  if options.threads is some(threads) { cores.at_most(threads) }
  source = sources.open(options.picture.path())
  settings = settings_for(options, source.header)
  keeps_bands = options.preview is not none
  found = if options.labels is some(file) {
    find_and_save_labels(source, settings, keeps_bands, options.label_format, file.path())
  } else {
    floes.separate(source, settings, keeps_bands)
  }

  if options.preview is some(file) {
    refuse_overwrites(options)  // A link that led nowhere before may now lead to the labels.
    save_preview(found, file.path())
  }

  if options.landscape is some(file) {
    refuse_overwrites(options)
    save_landscape(source, settings, file.path())
  }

  print_table(found, options.pixel_size)
  if found.census.size == 0 { warn_of_no_ice(options, settings.water) }
}

fn run_and_report(options: Options) -> u8 {
  run(options) catch e {
    return match e {
      pictures.Damage(damage) => io.report(1, "floes: can't use the picture: {damage.message}")
      SameFile(_) => io.report(2, "floes: the picture and each output need a file of their own")
      SlopeTooGentle(slope) => io.report(
        2,
        "floes: --slope must be at least {slope.gentlest} for this white and water level",
      )
      rasters.TooManyFloes(too_many) => io.report(
        2,
        "floes: {too_many.count} floes are more than a PGM's 65535, so use --label-format tiff",
      )
      io.Error(error) => io.report(3, "floes: {error}")
    }
  }

  0
}

fn main() -> u8 {
  // Once the command line is understood, nothing is printed or saved if messages go to the picture.
  claim before run_and_report(given) { last receives_messages(picture_file(given)) returned false }
  claim never uses Log except [cli.report, run_and_report]
  claim never uses Stdout except [cli.read, cli.report, run_and_report]
  claim never uses files except [files.read, run_and_report]
  claim before cli.report(_) { cli.read<Options> failed _ }

  options = cli.read<Options>("floes") catch e { return cli.report(e) }
  if receives_messages(picture_file(options)) { return 2 }  // Even saying why would damage it.
  run_and_report(options)
}
