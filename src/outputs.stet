// Sends each result where it was asked for: to a file that's saved whole, or to a stream.
import io
import ./bands { Painter }
import ./drafts { Draft }
import ./floes { Floes, Settings }
import ./interrupts
import ./landscapes { Landscape }
import ./options { LabelFormat, PixelSize }
import ./rasters
import ./sizes

pub fn find_and_save_labels(
  landscape: Landscape,
  settings: Settings,
  keeps_bands: Bool,
  format: LabelFormat,
  path: Path,
) -> Floes {
  match format {
    :tiff => find_and_save_tiff(landscape, settings, keeps_bands, path)
    :pgm => find_and_save_pgm(landscape, settings, path)
  }
}

// A PGM's header and depth depend on how many floes there are, so it can't be begun any sooner.
fn find_and_save_pgm(landscape: Landscape, settings: Settings, path: Path) -> Floes {
  found = floes.separate(landscape, settings, keeps_bands: true)
  white = rasters.pgm_white(found.census.size)
  save_or_send(path, add => rasters.write_pgm_labels(found, white, add))
  found
}

fn find_and_save_tiff(
  landscape: Landscape,
  settings: Settings,
  keeps_bands: Bool,
  path: Path,
) -> Floes {
  header = landscape.source.header
  size = rasters.tiff_size(header.width, header.height)
  streamed = interrupts.catch_during(trap => {
    drafts.save(path, size, trap, draft => stream_tiff(landscape, settings, keeps_bands, draft))
  })

  if take streamed is some(found) { return found }

  // This handles every other kind of path, or says what's wrong with it.
  found = floes.separate(landscape, settings, keeps_bands: true)
  save_or_send(path, add => rasters.write_tiff_labels(found, add))
  found
}

data TiffFile { painter: Painter, written: Size = 0 }

// Writes each band while the ones below it are being divided, which keeps the disk busy throughout.
fn stream_tiff(landscape: Landscape, settings: Settings, keeps_bands: Bool, draft: Draft) -> Floes {
  header = landscape.source.header
  start = TiffFile { painter: rasters.tiff_painter(header.width, header.height) }
  (found, end) = take floes.separate_into(
    landscape,
    settings,
    keeps_bands,
    start,
    (edit file, band) => {
      file.painter.paint(band, bytes => {
        draft.write_at(file.written, bytes)
        file.written += bytes.size
      })
    },
  )

  draft.write_at(end.written, end.painter.rest())
  found
}

pub fn save_preview(found: Floes, path: Path) {
  save_or_send(path, add => rasters.write_preview(found, add))
}

pub fn save_landscape(landscape: Landscape, path: Path) {
  save_or_send(path, add => landscape.write(add))
}

pub fn print_table(found: Floes, pixel_size: PixelSize) {
  io.with_stdout(add => sizes.write_table(found, pixel_size, add))
}

// Saves a file by way of a hidden one, or else writes straight to a pipe or a device.
fn save_or_send(path: Path, fill: fn(fn([u8]) fails io.Error) fails io.Error) {
  if io.stat(path) is some(stat) and stat.kind != :file { return io.save_or_print(path, fill) }

  interrupts.catch_during(trap => io.save_or_print(path, add => fill(bytes => {
    trap.poll()
    add(bytes)
  })))
}
