// The command: it reads a picture, divides it into floes, and writes the results.
import cli
import cores
import io
import ./clashes
import ./drafts
import ./floes
import ./messages { warn_of_no_ice }
import ./options { Options, SlopeTooGentle }
import ./outputs { find_and_save_labels, print_table, save_landscape, save_preview }
import ./pictures
import ./rasters
import ./sources

fn run(options: Options) {
  // Nothing is saved before the files are known to differ, and nothing but the outputs is written.
  claim before find_and_save_labels(_, _, _, _, path) {
    path == options.labels?.path() and clashes.check returned _
  }

  claim before save_preview(_, path) {
    path == options.preview?.path()
      and clashes.check returned _
      and after find_and_save_labels returned _ { clashes.check returned _ }
  }

  claim before save_landscape(_, path) {
    path == options.landscape?.path()
      and clashes.check returned _
      and after find_and_save_labels returned _ { clashes.check returned _ }
      and after save_preview returned _ { clashes.check returned _ }
  }

  claim never uses files except [files.read, find_and_save_labels, save_preview, save_landscape]

  // An empty table is followed by a warning, and nothing else is.
  claim after print_table(found, _) returned _ { (found.census.size == 0) == warn_of_no_ice called }
  claim before warn_of_no_ice(_, _) { print_table returned _ }
  claim if succeeds { print_table returned _ }
  claim never uses Log except [warn_of_no_ice, drafts.save]  // That logs only as it fails.

  clashes.check(options)
  if options.threads is some(threads) { cores.at_most(threads) }
  landscape = options.landscape_of(sources.open(options.picture.path()))
  settings = options.settings_for(landscape.source.header)
  keeps_bands = options.preview is not none
  found = if options.labels is some(file) {
    find_and_save_labels(landscape, settings, keeps_bands, options.label_format, file.path())
  } else {
    floes.separate(landscape, settings, keeps_bands)
  }

  if options.preview is some(file) {
    clashes.check(options)  // A link that led nowhere before may now lead to the labels.
    save_preview(found, file.path())
  }

  if options.landscape is some(file) {
    clashes.check(options)
    save_landscape(landscape, file.path())
  }

  print_table(found, options.pixel_size)
  if found.census.size == 0 { warn_of_no_ice(options, landscape.water) }
}

fn run_and_report(options: Options) -> u8 {
  run(options) catch e {
    return match e {
      pictures.Damage(damage) => io.report(1, "floes: can't use the picture: {damage.message}")
      clashes.SameFile(_) =>
        io.report(2, "floes: the picture and each output need a file of their own")
      SlopeTooGentle(slope) => io.report(
        2,
        "floes: --slope must be at least {slope.gentlest} for this white and water level",
      )
      rasters.TooManyFloes(too_many) => io.report(
        2,
        "floes: {too_many.count} floes are more than a PGM's 65535, so use --label-format tiff",
      )
      io.Error(error) => io.report(3, "floes: {error}")
    }
  }

  0
}

fn main() -> u8 {
  // Once the command line is understood, nothing is printed or saved if messages go to the picture.
  claim before run_and_report(given) { last messages.land_in(given.picture_file()) returned false }
  claim never uses Log except [cli.report, run_and_report]
  claim never uses Stdout except [cli.read, cli.report, run_and_report]
  claim never uses files except [files.read, run_and_report]
  claim before cli.report(_) { cli.read<Options> failed _ }

  options = cli.read<Options>("floes") catch e { return cli.report(e) }
  if messages.land_in(options.picture_file()) { return 2 }  // Even saying why would damage it.
  run_and_report(options)
}
