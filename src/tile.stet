// The vector code. It works on a tile of 32 sheets, turned on its side by byte shuffles so that
// each vector is a column: the marks that those sheets have in one place.
//
// Putting the questions back in order is then only a matter of where each column is stored, and
// putting a question's options back is one table lookup for all 32 sheets.
import masks
import ./marks
import ./version { Slot }

pub const lanes = 32

// Marks are loaded and stored this many at a time, because AVX2 shuffles within 16 bytes.
pub const step = 16

pub type Column = [u8; lanes]

// Where each lane's sheet begins in a buffer.
pub type Starts = [Size; lanes]

// What each mark means in one place on the paper, indexed by `table_index`.
pub type Table = [u8; 32]

// Before it's transposed, vector i has 16 marks of sheet i, and then 16 of sheet i + 16.
type Block = [Column; step]

// Returns a start for each lane. Lanes that a short tile doesn't use repeat its last sheet.
pub inline fn starts_of(sheet_count: Size, start: fn(Size) -> Size) -> Starts {
  var starts: Starts = [0; lanes]
  for k in 0..lanes { starts[k] = start(min(k, sheet_count - 1)) }
  starts
}

pub fn columns_for(question_count: Size) -> List<Column> {
  List.filled(question_count.round_up(step), [u8(0); lanes])
}

// Interleaves the bytes of vectors i and i + 8, in each half: `vpunpcklbw` and `vpunpckhbw`.
inline fn interleave(block: Block) -> Block {
  var mixed = [[u8(0); lanes]; step]
  for i in 0..step {
    for k in 0..lanes {
      from = k / 16 * 16 + i % 2 * 8 + k % 16 / 2
      mixed[i][k] = if k % 2 == 0 { block[i / 2][from] } else { block[i / 2 + 8][from] }
    }
  }

  mixed
}

// Transposes both of a block's 16 by 16 halves. Read a byte's vector and its place in the half as
// one number of 8 bits: each interleaving rotates that by a bit, so four of them swap the two.
inline fn transpose(block: Block) -> Block { interleave(interleave(interleave(interleave(block)))) }

// Fills the columns from 32 sheets. This reads `columns.size` bytes of each, so `text` needs some
// padding after its last sheet, and the columns past the last question hold nothing of use.
pub simd fn load(text: [u8], starts: Starts, edit columns: [Column]) {
  require columns.size % step == 0

  for first in 0..columns.size by step {
    var block = [[u8(0); lanes]; step]
    for i in 0..step {
      low = text[starts[i] + first..][..step]
      high = text[starts[i + step] + first..][..step]
      for k in 0..step { block[i][k] = low[k] }
      for k in 0..step { block[i][k + step] = high[k] }
    }

    turned = transpose(block)
    edit part = columns[first..first + step]
    for i in 0..step { part[i] = turned[i] }
  }
}

// Does the reverse of `load`, writing `columns.size` bytes at each of the starts.
pub simd fn store(columns: [Column], starts: Starts, edit text: [u8]) {
  require columns.size % step == 0

  for first in 0..columns.size by step {
    var block = [[u8(0); lanes]; step]
    part = columns[first..first + step]
    for i in 0..step { block[i] = part[i] }

    turned = transpose(block)
    for i in 0..step {
      edit low = text[starts[i] + first..][..step]
      for k in 0..step { low[k] = turned[i][k] }
      edit high = text[starts[i + step] + first..][..step]
      for k in 0..step { high[k] = turned[i][k + step] }
    }
  }
}

// The low five bits of A to Z are 1 to 26. Those of - and * would be taken for M and J, so they
// get indexes of their own.
inline fn table_index(mark: u8) -> Int {
  Int((if mark == marks.blank { 0 } else if mark == marks.double { 27 } else { mark }) & 31)
}

pub fn table_for(slot: Slot) -> Table {
  claim every mark: u8 {
    if 'A' <= mark <= 'Z' or mark == '-' or mark == '*' {
      result[table_index(mark)] == marks.to_master(slot, mark)
    }
  }

  var table = [marks.stray; 32]
  for index in 1..27 { table[index] = marks.to_master(slot, u8('A' + index - 1)) }
  table[table_index(marks.blank)] = marks.blank
  table[table_index(marks.double)] = marks.double
  table
}

// Translates each printed column by its table (`vpshufb`), and stores it as its master question's.
pub simd fn unscramble(
  printed: [Column],
  questions: [Size],
  tables: [Table],
  edit master: [Column],
) {
  require tables.size == questions.size, questions.size <= printed.size

  for at, question in questions {
    var table = [u8(0); 32], column = [u8(0); lanes]
    for k in 0..32 { table[k] = tables[at][k] }
    for k in 0..lanes { column[k] = table[table_index(printed[at][k])] }
    master[question] = column
  }
}

// Returns, for each lane, the number of columns in which it has the key's letter.
pub simd fn count_matches(columns: [Column], key: [u8]) -> [u32; lanes] {
  require key.size <= columns.size

  var totals = [u32(0); lanes]
  for first in 0..key.size by 255 {
    // These count to 255 at most, so they can't wrap.
    var matches = [u8(0); lanes]
    for at in first..min(first + 255, key.size) {
      for k in 0..lanes {
        matches[k] = matches[k] +% if columns[at][k] == key[at] { u8(1) } else { 0 }
      }
    }

    for k in 0..lanes { totals[k] += u32(matches[k]) }
  }

  totals
}

// Adds to `counts[i]` the number of times that `wanted[i]` is in the column's first `used` lanes.
pub inline fn count_marks(column: Column, used: Size, wanted: [u8], edit counts: [Int]) {
  require used <= lanes, counts.size == wanted.size

  used_lanes = u32((1 << used) - 1)
  for i, mark in wanted {
    // Comparing in a loop of its own is what keeps this in vectors, and ten times as fast.
    var equal = [u8(0); lanes]
    for k in 0..lanes {
      equal[k] = if column[k] == mark { 255 } else { 0 }
    }

    counts[i] += (masks.bitmask_x32(k => equal[k] >= 128) & used_lanes).count_ones()
  }
}
