// The table of floe sizes, as CSV.
import io
import math { pi }
import parallel
import ./floes { Floes }
import ./shapes { Shape }
import ./tiles { Grid }

const heading = "floe,pixels,area,diameter,center_x,center_y,left,top,width,height,clipped\n"

// Rows are formatted in parallel, a batch at a time, so that the whole text is never in memory.
const rows_per_chunk = 1024
const rows_per_batch = 64 * rows_per_chunk

// `pixel_size` is the length of a pixel's side, in the unit of the areas and diameters.
pub fn write_table(found: Floes, pixel_size: F64, add: fn([u8]) fails io.Error) {
  add(heading)
  for start in 0..found.shapes.size by rows_per_batch {
    end = min(start + rows_per_batch, found.shapes.size)
    chunks = parallel.filled_by((end - start).ceil_div(rows_per_chunk), chunk => {
      first = start + chunk * rows_per_chunk
      var text = ""
      for i in first..min(first + rows_per_chunk, end) {
        add_row(edit text, i + 1, found.shapes[i], found.grid, pixel_size)
      }

      text
    })

    for text in chunks { add(text) }
  }
}

fn add_row(edit text: Text, label: Int, shape: Shape, grid: Grid, pixel_size: F64) {
  pixels = F64(shape.pixels)
  area = pixels * pixel_size * pixel_size
  diameter = 2.0 * (area / pi).sqrt()
  text.add("{label},{shape.pixels},{area.to_fixed(4)},{diameter.to_fixed(4)},")

  center_x = F64(shape.sum_of_x) / pixels
  center_y = F64(shape.sum_of_y) / pixels
  text.add("{center_x.to_fixed(2)},{center_y.to_fixed(2)},")

  width = shape.right - shape.left + 1
  height = shape.bottom - shape.top + 1
  text.add("{shape.left},{shape.top},{width},{height},{Int(is_clipped(shape, grid))}\n")
}

// A floe that touches the picture's edge may be larger than it looks.
fn is_clipped(shape: Shape, grid: Grid) -> Bool {
  shape.left == 0
    or shape.top == 0
    or shape.right == grid.width - 1
    or shape.bottom == grid.height - 1
}
