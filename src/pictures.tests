fn parse_pgm(file: [u8]) -> Picture {
  header = parse_header(file)
  header.check_file_size(file.size)
  samples = file[header.size..]
  check_brightness(samples, header.white)
  Picture { width: header.width, height: header.height, white: header.white, samples }
}

test "reads a header with comments" {
  file = "P5 # radar\n# second line\r\n3\t1\n255# last\n ab".bytes
  expect parse_pgm(file) == Picture { width: 3, height: 1, white: 255, samples: " ab" }
}

test "a pixel takes two bytes if white is over 255" {
  file = concat(["P5 1 2 256\n", [1, 0, 0, 7]])
  expect parse_pgm(file) == Picture { width: 1, height: 2, white: 256, samples: [1, 0, 0, 7] }
}

expect parse_pgm("") fails :not_pgm
expect parse_pgm("P2 1 1 255\n7") fails :not_pgm
expect parse_pgm("P51 1 255\na") fails :bad_header
expect parse_pgm("P5 0 1 255\n") fails :bad_header
expect parse_pgm("P5 1 -1 255\na") fails :bad_header
expect parse_pgm("P5 1 1 0\na") fails :bad_header
expect parse_pgm("P5 1 1 65536\naa") fails :bad_header
expect parse_pgm("P5 1 1 255") fails :cut_short
expect parse_pgm("P5 1 1 255xa") fails :bad_header
expect parse_pgm("P5 99999999999999999999 1 255\na") fails :bad_header
expect parse_pgm("P5 65536 65536 255\na") fails :too_large
expect parse_pgm("P5 65535 65537 255\na") fails :cut_short
expect parse_pgm("P5 1 1 255\r\na") fails :extra_bytes
expect parse_pgm("P5 2 1 97\naa") succeeds
expect parse_pgm("P5 2 1 97\nab") fails :too_bright
expect parse_pgm(concat(["P5 1 1 256\n", [1, 1]])) fails :too_bright
