// The table of floe sizes, as CSV.
import io
import math { pi }
import parallel
import ./censuses { page_size }
import ./floes { Floes }
import ./shapes { Shape }
import ./tiles { Grid }

const heading = "floe,pixels,area,diameter,center_x,center_y,left,top,width,height,clipped\n"

// Rows are formatted in parallel, a batch at a time, so that the whole text is never in memory.
const pages_per_batch = 32

// `pixel_size` is the length of a pixel's side, in the unit of the areas and diameters.
pub fn write_table(found: Floes, pixel_size: F64, add: fn([u8]) fails io.Error) {
  add(heading)
  for start in 0..found.census.page_count() by pages_per_batch {
    pages = parallel.filled_by(min(pages_per_batch, found.census.page_count() - start), i => {
      var rows = List<u8>()
      for row, shape in found.census.page(start + i) {
        add_row(edit rows, (start + i) * page_size + row + 1, shape, found.grid, pixel_size)
      }

      rows
    })

    for rows in pages { add(rows) }
  }
}

fn add_row(edit row: List<u8>, label: Int, shape: Shape, grid: Grid, pixel_size: F64) {
  pixels = F64(shape.pixels)
  area = pixels * pixel_size * pixel_size
  extra = extra_decimals(pixel_size)
  add_whole(edit row, label)
  add_whole(edit row, shape.pixels)
  add_fixed(edit row, area, 4 + 2 * extra)
  add_fixed(edit row, 2.0 * (area / pi).sqrt(), 4 + extra)
  add_fixed(edit row, F64(shape.sum_of_x) / pixels, 2)
  add_fixed(edit row, F64(shape.sum_of_y) / pixels, 2)
  add_whole(edit row, shape.left)
  add_whole(edit row, shape.top)
  add_whole(edit row, Int(shape.right - shape.left) + 1)
  add_whole(edit row, Int(shape.bottom - shape.top) + 1)
  row.extend(if is_clipped(shape, grid) { "1\n" } else { "0\n" })
}

// A pixel size that's below any of these needs more decimals. None is below 1e-9.
const small_sizes = [1e-1, 1e-2, 1e-3, 1e-4, 1e-5, 1e-6, 1e-7, 1e-8]

// How many more decimals a length needs, so that even one pixel's has three significant digits.
fn extra_decimals(pixel_size: F64) -> Int { small_sizes.count(size => pixel_size < size) }

// The four digits of each number below 10,000, with the first in the lowest byte.
const digit_groups: List<u32> =
  List.filled_by(10_000, number => number.zero_pad(4).bytes.load_le32(0))

inline fn add_digits(edit row: List<u8>, number: Size) {
  if number >= 100_000_000 {
    row.extend_number(number, 10)
    return
  }

  digits = u64(digit_groups[number / 10_000]) | (u64(digit_groups[number % 10_000]) << 32)
  leading_zeros = min((digits ^ 0x3030_3030_3030_3030).trailing_zeros() / 8, 7)
  row.put_le64(digits >> (8 * leading_zeros))
  row.truncate(row.size - leading_zeros)
}

inline fn add_whole(edit row: List<u8>, number: Size) {
  add_digits(edit row, number)
  row.push(',')
}

const max_places = 20

// Each of these is exact.
const powers_of_ten: List<F64> = List.filled_by(max_places + 1, places => 10.0.powi(places))

// Adds what `to_fixed` would, and a comma. Scaling a number this small is off by far less than a
// hundredth, so it can change the rounding only near a tie.
inline fn add_fixed(edit row: List<u8>, number: F64, places: Int) {
  require 1 <= places <= max_places

  scaled = number * powers_of_ten[places]
  rounded = (scaled + 0.5).floor()
  if (scaled - rounded).abs() < 0.49 and rounded.to_int(0, 1 << 40) is some(digits) {
    add_with_point(edit row, digits, places)
  } else {
    row.extend(number.to_fixed(places))
  }

  row.push(',')
}

// Adds `digits` with the last `places` of them after a point.
inline fn add_with_point(edit row: List<u8>, digits: Size, places: Int) {
  if places is 2 | 4 {
    // Most numbers take this way, which is quicker.
    scale = if places == 2 { 100 } else { 10_000 }
    add_digits(edit row, digits / scale)
    row.push('.')
    row.put_le32(digit_groups[digits % scale] >> (8 * (4 - places)))
    row.truncate(row.size - (4 - places))
    return
  }

  start = row.size
  add_digits(edit row, digits)
  while row.size - start <= places { row.insert(start, '0') }
  row.insert(row.size - places, '.')
}

// A floe that touches the picture's edge may be larger than it looks.
fn is_clipped(shape: Shape, grid: Grid) -> Bool {
  shape.left == 0
    or shape.top == 0
    or shape.right == grid.width - 1
    or shape.bottom == grid.height - 1
}
