// The command: it reads a picture, divides it into floes, and writes the results.
import cli
import cores
import io
import ./bands { Painter }
import ./clashes
import ./drafts { Draft }
import ./floes { Floes, Settings }
import ./interrupts
import ./landscapes
import ./options { LabelFormat, Options, PixelSize, SlopeTooGentle }
import ./pictures
import ./rasters
import ./sizes
import ./sources { Source }

data LabelFile { painter: Painter, written: Size = 0 }

// Writes each band while the ones below it are being divided, which keeps the disk busy throughout.
fn stream_labels(source: Source, settings: Settings, keeps_bands: Bool, draft: Draft) -> Floes {
  start = LabelFile { painter: rasters.label_painter(source.header.width, source.header.height) }
  (found, end) = take floes.separate_into(
    source,
    settings,
    keeps_bands,
    start,
    (edit file, band) => {
      file.painter.paint(band, bytes => {
        draft.write_at(file.written, bytes)
        file.written += bytes.size
      })
    },
  )

  draft.write_at(end.written, end.painter.rest())
  found
}

fn find_and_save_labels(
  source: Source,
  settings: Settings,
  keeps_bands: Bool,
  format: LabelFormat,
  path: Path,
) -> Floes {
  // A PGM's header and depth depend on how many floes there are, so it can't be begun any sooner.
  if format == :pgm {
    found = floes.separate(source, settings, keeps_bands: true)
    white = rasters.pgm_white(found.census.size)
    save_or_send(path, add => rasters.write_pgm_labels(found, white, add))
    return found
  }

  size = rasters.label_file_size(source.header.width, source.header.height)
  streamed = interrupts.catch_during(trap => {
    drafts.save(path, size, trap, draft => stream_labels(source, settings, keeps_bands, draft))
  })

  if take streamed is some(found) { return found }

  // This handles every other kind of path, or says what's wrong with it.
  found = floes.separate(source, settings, keeps_bands: true)
  save_or_send(path, add => rasters.write_labels(found, add))
  found
}

fn save_preview(found: Floes, path: Path) {
  save_or_send(path, add => rasters.write_preview(found, add))
}

fn save_landscape(source: Source, settings: Settings, path: Path) {
  save_or_send(path, add => landscapes.write(source, settings.water, settings.slope, add))
}

// Saves a file by way of a hidden one, or else writes straight to a pipe or a device.
fn save_or_send(path: Path, fill: fn(fn([u8]) fails io.Error) fails io.Error) {
  if io.stat(path) is some(stat) and stat.kind != :file { return io.save_or_print(path, fill) }

  interrupts.catch_during(trap => io.save_or_print(path, add => fill(bytes => {
    trap.poll()
    add(bytes)
  })))
}

// Whether a message would land in this ordinary file. It's false for one that can't be looked at,
// which is left for the code that reads or writes it to report.
fn receives_messages(path: Path) -> Bool {
  (clashes.stream_if("/dev/stderr", [:file]) is some(errors)
      and io.is_same_file(errors, path)) catch _ {
    false
  }
}

fn print_table(found: Floes, pixel_size: PixelSize) {
  io.with_stdout(add => sizes.write_table(found, pixel_size, add))
}

// A picture that uses little of its declared range looks just like open water.
fn warn_of_no_ice(options: Options, water: u16) {
  warning = "floes: no ice was found above water level {water}, "
    + "so try setting both --water and --crack-limit"

  if receives_messages("/dev/stdout") {
    // After `> file 2> file`, standard error is still at the start, and would overwrite the table.
    io.write_stdout("{warning}\n") catch _ {}
    return
  }

  would_damage_output = options.output_files().any(path => receives_messages(path))
  if not would_damage_output { io.print_error(warning) }
}

fn run(options: Options) {
  // Nothing is saved before the files are known to differ, and nothing but the outputs is written.
  claim before find_and_save_labels(_, _, _, _, path) {
    path == options.labels?.path() and clashes.check returned _
  }

  claim before save_preview(_, path) {
    path == options.preview?.path()
      and clashes.check returned _
      and after find_and_save_labels returned _ { clashes.check returned _ }
  }

  claim before save_landscape(_, _, path) {
    path == options.landscape?.path()
      and clashes.check returned _
      and after find_and_save_labels returned _ { clashes.check returned _ }
      and after save_preview returned _ { clashes.check returned _ }
  }

  claim never uses files except [files.read, find_and_save_labels, save_preview, save_landscape]

  // An empty table is followed by a warning, and nothing else is.
  claim after print_table(found, _) returned _ { (found.census.size == 0) == warn_of_no_ice called }
  claim before warn_of_no_ice(_, _) { print_table returned _ }
  claim if succeeds { print_table returned _ }
  claim never uses Log except [warn_of_no_ice, drafts.save]  // That logs only as it fails.

  clashes.check(options)
  if options.threads is some(threads) { cores.at_most(threads) }
  source = sources.open(options.picture.path())
  settings = options.settings_for(source.header)
  keeps_bands = options.preview is not none
  found = if options.labels is some(file) {
    find_and_save_labels(source, settings, keeps_bands, options.label_format, file.path())
  } else {
    floes.separate(source, settings, keeps_bands)
  }

  if options.preview is some(file) {
    clashes.check(options)  // A link that led nowhere before may now lead to the labels.
    save_preview(found, file.path())
  }

  if options.landscape is some(file) {
    clashes.check(options)
    save_landscape(source, settings, file.path())
  }

  print_table(found, options.pixel_size)
  if found.census.size == 0 { warn_of_no_ice(options, settings.water) }
}

fn run_and_report(options: Options) -> u8 {
  run(options) catch e {
    return match e {
      pictures.Damage(damage) => io.report(1, "floes: can't use the picture: {damage.message}")
      clashes.SameFile(_) =>
        io.report(2, "floes: the picture and each output need a file of their own")
      SlopeTooGentle(slope) => io.report(
        2,
        "floes: --slope must be at least {slope.gentlest} for this white and water level",
      )
      rasters.TooManyFloes(too_many) => io.report(
        2,
        "floes: {too_many.count} floes are more than a PGM's 65535, so use --label-format tiff",
      )
      io.Error(error) => io.report(3, "floes: {error}")
    }
  }

  0
}

fn main() -> u8 {
  // Once the command line is understood, nothing is printed or saved if messages go to the picture.
  claim before run_and_report(given) { last receives_messages(given.picture_file()) returned false }
  claim never uses Log except [cli.report, run_and_report]
  claim never uses Stdout except [cli.read, cli.report, run_and_report]
  claim never uses files except [files.read, run_and_report]
  claim before cli.report(_) { cli.read<Options> failed _ }

  options = cli.read<Options>("floes") catch e { return cli.report(e) }
  if receives_messages(options.picture_file()) { return 2 }  // Even saying why would damage it.
  run_and_report(options)
}
