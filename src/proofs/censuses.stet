part of censuses

spec fn encodings(numbers: [u64]) -> [u8] {
  last = numbers.last() else return []
  encodings(numbers[..numbers.size - 1]) + leb128.encoding(Int(last))
}

spec fn packed(shape: Shape) -> [u8] {
  opaque

  if shape.pixels == 0 { return leb128.encoding(0) }
  leb128.encoding(shape.pixels) + encodings(fields(shape))
}

spec fn all_packed(shapes: [Shape]) -> [u8] {
  last = shapes.last() else return []
  all_packed(shapes[..shapes.size - 1]) + packed(last)
}

proof fn each_number_is_in_its_place(numbers: [u64], i: Int) {
  require 0 <= i < numbers.size
  claim appears_at(
    encodings(numbers),
    leb128.encoding(Int(numbers[i])),
    encodings(numbers[..i]).size,
  )

  if i < numbers.size - 1 { each_number_is_in_its_place(numbers[..numbers.size - 1], i) }
}

proof fn each_shape_is_in_its_place(shapes: [Shape], i: Int) {
  require 0 <= i < shapes.size
  claim appears_at(all_packed(shapes), packed(shapes[i]), all_packed(shapes[..i]).size)

  if i < shapes.size - 1 { each_shape_is_in_its_place(shapes[..shapes.size - 1], i) }
}
