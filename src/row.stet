// The vector operations. A sheet is worked on in rows of 64 marks, and a row is one vector with
// AVX-512, or two with AVX2.
import masks

pub const lanes = 64

pub type Row = [u8; lanes]

pub spec fn needed_for(size: Int) -> Int { (size + lanes - 1) / lanes }

// Whether the loops that were compiled for `known` can take this exam.
pub spec fn suits(known: Int, question_count: Int) -> Bool {
  known == 0 or known == needed_for(question_count)
}

// Whether the rows hold these bytes, and have no row to spare.
pub spec fn hold(rows: [Row], bytes: [u8]) -> Bool {
  rows.size == needed_for(bytes.size)
    and every at, byte in bytes { rows[at / lanes][at % lanes] == byte }
}

// Returns the number of rows that a sheet takes. The hot loops are compiled once for each of the
// usual numbers, given as `known`, which unrolls them. With 0 for `known`, they take any exam.
pub inline fn count_for<known>(question_count: Size) -> Size {
  claim if suits(known, question_count) { result == needed_for(question_count) }

  if known > 0 { known } else { question_count.ceil_div(lanes) }
}

// Returns a bit for each lane of a sheet's last row that has a mark.
pub inline fn last_lanes(question_count: Size) -> u64 {
  claim every k in 0..lanes {
    has_bit(result, k) == ((needed_for(question_count) - 1) * lanes + k < question_count)
  }

  ~u64(0) >> (-question_count).floor_mod(lanes)
}

// Returns the rows that hold `byte(0)` to `byte(size - 1)`, and then zeros.
pub fn filled_by(size: Size, byte: fn(Size) -> u8) -> List<Row> {
  var rows = List.filled(size.ceil_div(lanes), [u8(0); lanes])
  for at in 0..size { rows[at / lanes][at % lanes] = byte(at) }
  rows
}

pub inline fn load(bytes: [u8], at: Size) -> Row {
  require at + lanes <= bytes.size

  claim every k in 0..lanes { result[k] == bytes[at + k] }

  var row = [u8(0); lanes]
  for k in 0..lanes { row[k] = bytes[at + k] }
  row
}

pub inline fn store(row: Row, edit bytes: [u8], at: Size) {
  require at + lanes <= bytes.size

  claim every i, byte in bytes {
    byte == if at <= i < at + lanes { row[i - at] } else { (old bytes)[i] }
  }

  for k in 0..lanes { bytes[at + k] = row[k] }
}

// Returns a bit for each lane in which the rows are the same.
pub inline fn equal_bits(first: Row, second: Row) -> u64 {
  claim every k in 0..lanes { has_bit(result, k) == (first[k] == second[k]) }

  // Comparing in a loop of its own is what keeps this in vectors.
  var equal = [u8(0); lanes]
  for k in 0..lanes {
    equal[k] = if first[k] == second[k] { 255 } else { 0 }
  }

  masks.bitmask_x64(k => equal[k] >= 128)
}

// Returns a bit for each lane that has a capital letter.
pub inline fn letter_bits(row: Row) -> u64 {
  claim every k in 0..lanes { has_bit(result, k) == ('A' <= row[k] <= 'Z') }

  var nearest = [u8(0); lanes]
  for k in 0..lanes { nearest[k] = min(max(row[k], 'A'), 'Z') }
  equal_bits(nearest, row)
}

pub proof fn ones_are_counted(bits: u64) {
  claim bits.count_ones() == range_list(0, lanes).count(k => has_bit(bits, k))
}

// Returns the bytes of `table` that the low six bits of each index name: `vpermb`.
pub inline fn shuffle(table: Row, indexes: Row) -> Row {
  claim every k in 0..lanes { result[k] == table[indexes[k] % lanes] }

  var held = [u8(0); lanes], shuffled = [u8(0); lanes]
  for k in 0..lanes { held[k] = table[k] }
  for k in 0..lanes { shuffled[k] = held[Int(indexes[k] & 63)] }
  shuffled
}

// Copies `other` to `row`, in the lanes where `selector` has `wanted`.
pub inline fn blend(edit row: Row, other: Row, selector: Row, wanted: u8) {
  claim every k in 0..lanes {
    row[k] == if selector[k] == wanted { other[k] } else { (old row)[k] }
  }

  for k in 0..lanes {
    row[k] = if selector[k] == wanted { other[k] } else { row[k] }
  }
}

// A set of bytes that all differ in their low six bits, so that one shuffle finds its members.
pub type ByteSet { by_low_bits: Row }

pub fn ByteSet.of(members: AsciiSet) -> ByteSet {
  var by_low_bits = [u8(0); lanes]
  for k in 0..lanes {
    (low, high) = (u8(k), u8(k + lanes))
    if members.has(low) and members.has(high) { panic("two members share their low bits") }

    // A lane with no member holds a byte that never looks there.
    by_low_bits[k] = if members.has(low) { low } else if members.has(high) { high } else { low ^ 1 }
  }

  ByteSet { by_low_bits }
}

pub spec fn ByteSet.has(self, byte: u8) -> Bool { @by_low_bits[byte % lanes] == byte }

// Returns a bit for each lane that's in the set.
pub inline fn ByteSet.bits_in(self, row: Row) -> u64 {
  claim every k in 0..lanes { has_bit(result, k) == @has(row[k]) }

  equal_bits(shuffle(@by_low_bits, row), row)
}
