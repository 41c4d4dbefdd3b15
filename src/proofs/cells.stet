part of cells

proof fn the_table_is_right(byte: u8) {
  claim every j in 0..byte.count_ones() { (byte >> set_bits[byte][j]) & 1 == 1 }
  claim every j in 0..byte.count_ones() {
    every i in 0..j { set_bits[byte][i] < set_bits[byte][j] }
  }

  claim every bit in 0..8 {
    if (byte >> bit) & 1 == 1 {
      any j in 0..byte.count_ones() { set_bits[byte][j] == bit }
    }
  }

  prove is_table_right
}

// The build works this out, as a proof can't run the loops that make the table.
const is_table_right: Bool = check_table(set_bits)

fn check_table(positions: [[Bit; 8]; 256]) -> Bool {
  every byte in 0..256 { check_row(u8(byte), positions[byte]) }
}

fn check_row(byte: u8, row: [Bit; 8]) -> Bool {
  (every j in 0..byte.count_ones() {
    (byte >> row[j]) & 1 == 1 and every i in 0..j { row[i] < row[j] }
  })
    and every bit in 0..8 {
      (byte >> bit) & 1 == 0 or any j in 0..byte.count_ones() { row[j] == bit }
    }
}

proof fn a_byte_is_listed(before: [u16], after: [u16], start: Int, mask: u32, part: Int, byte: u8) {
  require 0 <= part < 4,
    byte == u8.wrap(mask >> (8 * part)),
    lists_bits(before, start, mask, 8 * part)
  require after.size == before.size + byte.count_ones()
  require every i in 0..before.size { after[i] == before[i] }
  require every i in before.size..after.size {
    after[i] == start + 8 * part + set_bits[byte][i - before.size]
  }

  claim lists_bits(after, start, mask, 8 * part + 8)

  the_table_is_right(byte)
  prove every k in 8 * part..8 * part + 8 {
    has_bit(mask, k) == ((byte >> (k - 8 * part)) & 1 == 1)
  }

  prove every k in 8 * part..8 * part + 8 {
    if has_bit(mask, k) { is_listed(after, start + k) }
  } by {
    prove every j in 0..byte.count_ones() {
      after[before.size + j] == start + 8 * part + set_bits[byte][j]
    }
  }
}
