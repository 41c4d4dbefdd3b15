// The command: it reads a picture, and reports on it.
import cli
import io
import ./pictures

// Divides a picture of sea ice into floes.
data Options {
  picture: cli.FileOrDash,  // a binary PGM file, or - for standard input
}

Options is cli.Cli { picture as "PICTURE" }

fn run(options: Options) {
  file = io.reader_or_stdin(options.picture.path()).read_all()
  picture = pictures.parse_pgm(file)
  Console.print("{picture.width} by {picture.height} pixels")
}

fn main() -> u8 {
  options = cli.read<Options>("floes") catch e { return cli.report(e) }
  run(options) catch e {
    return match e {
      pictures.Damage(damage) => io.report(1, "floes: can't use the picture: {damage.message}")
      io.Error(error) => io.report(3, "floes: {error}")
    }
  }

  0
}
