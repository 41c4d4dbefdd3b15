// Keeps what's written to standard error from damaging the picture, the table or a saved file.
import io
import ./clashes
import ./options { Options }

// Whether a message would land in this ordinary file. It's false for one that can't be looked at,
// which is left for the code that reads or writes it to report.
pub fn land_in(path: Path) -> Bool {
  errors = clashes.stream_if("/dev/stderr", [:file]) catch _ { return false }
  errors is some(file) and (io.is_same_file(file, path) catch _ { false })
}

// A picture that uses little of its declared range looks just like open water.
pub fn warn_of_no_ice(options: Options, water: u16) {
  warning = "floes: no ice was found above water level {water}, "
    + "so try setting both --water and --crack-limit"

  if land_in("/dev/stdout") {
    // After `> file 2> file`, standard error is still at the start, and would overwrite the table.
    io.write_stdout("{warning}\n") catch _ {}
    return
  }

  would_damage_output = options.output_files().any(path => land_in(path))
  if not would_damage_output { io.print_error(warning) }
}
