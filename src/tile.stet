// The vector code. It works on a tile of 32 sheets, turned on its side by byte shuffles so that
// each vector is a column: the marks that those sheets have in one place.
//
// Putting the questions back in order is then only a matter of where each column is stored, and
// putting a question's options back is one table lookup for all 32 sheets.
import ./marks
import ./version { Slot }

pub const lanes = 32

// Marks are loaded and stored this many at a time, because AVX2 shuffles within 16 bytes.
pub const step = 16

pub type Column = [u8; lanes]

// Where each lane's sheet begins in a buffer.
pub type Starts = [Size; lanes]

// What each mark means in one place on the paper, indexed by `table_index`.
pub type Table = [u8; 32]

// Before it's transposed, vector i has 16 marks of sheet i, and then 16 of sheet i + 16.
type Block = [Column; step]

// Returns a start for each lane. Lanes that a short tile doesn't use repeat its last sheet.
pub inline fn starts_of(sheet_count: Size, start: fn(Size) -> Size) -> Starts {
  var starts: Starts = [0; lanes]
  for k in 0..lanes { starts[k] = start(min(k, sheet_count - 1)) }
  starts
}

pub fn columns_for(question_count: Size) -> List<Column> {
  List.filled(question_count, [u8(0); lanes])
}

// Interleaves the bytes of vectors i and i + 8, in each half: `vpunpcklbw` and `vpunpckhbw`.
inline fn interleave(block: Block) -> Block {
  var mixed = [[u8(0); lanes]; step]
  for i in 0..step {
    for k in 0..lanes {
      from = k / 16 * 16 + i % 2 * 8 + k % 16 / 2
      mixed[i][k] = if k % 2 == 0 { block[i / 2][from] } else { block[i / 2 + 8][from] }
    }
  }

  mixed
}

// Transposes both of a block's 16 by 16 halves. Read a byte's vector and its place in the half as
// one number of 8 bits: each interleaving rotates that by a bit, so four of them swap the two.
inline fn transpose(block: Block) -> Block { interleave(interleave(interleave(interleave(block)))) }

// Fills the columns from 32 sheets, each of which has a mark for every column.
pub simd fn load(text: [u8], starts: Starts, edit columns: [Column]) {
  require every start in starts { start + columns.size <= text.size }

  if columns.size < step {
    for at, edit column in columns {
      for k in 0..lanes { column[k] = text[starts[k] + at] }
    }

    return
  }

  for next in 0..columns.size by step {
    first = min(next, columns.size - step)  // The last block may overlap the one before it.
    var block = [[u8(0); lanes]; step]
    for i in 0..step {
      low = text[starts[i] + first..][..step]
      high = text[starts[i + step] + first..][..step]
      for k in 0..step { block[i][k] = low[k] }
      for k in 0..step { block[i][k + step] = high[k] }
    }

    turned = transpose(block)
    edit part = columns[first..first + step]
    for i in 0..step { part[i] = turned[i] }
  }
}

// Does the reverse of `load`, for `count` columns that begin `stride` bytes apart.
pub simd fn store(columns: [u8], stride: Size, count: Size, starts: Starts, edit text: [u8]) {
  require every start in starts { start + count <= text.size }

  if count < step {
    for at in 0..count {
      for k in 0..lanes { text[starts[k] + at] = columns[at * stride + k] }
    }

    return
  }

  for next in 0..count by step {
    first = min(next, count - step)
    var block = [[u8(0); lanes]; step]
    for i in 0..step {
      column = columns[(first + i) * stride..][..lanes]
      for k in 0..lanes { block[i][k] = column[k] }
    }

    turned = transpose(block)
    for i in 0..step {
      edit low = text[starts[i] + first..][..step]
      for k in 0..step { low[k] = turned[i][k] }
      edit high = text[starts[i + step] + first..][..step]
      for k in 0..step { high[k] = turned[i][k + step] }
    }
  }
}

// The low five bits of A to Z are 1 to 26. Those of - and * would be taken for M and J, so they
// get indexes of their own.
inline fn table_index(mark: u8) -> Int {
  Int((if mark == marks.blank { 0 } else if mark == marks.double { 27 } else { mark }) & 31)
}

pub fn table_for(slot: Slot) -> Table {
  claim every mark: u8 {
    if 'A' <= mark <= 'Z' or mark == '-' or mark == '*' {
      result[table_index(mark)] == marks.to_master(slot, mark)
    }
  }

  var table = [marks.stray; 32]
  for index in 1..27 { table[index] = marks.to_master(slot, u8('A' + index - 1)) }
  table[table_index(marks.blank)] = marks.blank
  table[table_index(marks.double)] = marks.double
  table
}

// How to put one printed place back: its master question, its table and the master's right letter.
pub data Place { question: Size, table: Table, right: u8 }

// Translates each printed column by its table (`vpshufb`), and stores it as its master question's,
// `stride` bytes after the last question's. Returns each lane's number of right answers.
pub simd fn unscramble(
  printed: [Column],
  places: [Place],
  stride: Size,
  edit master: [u8],
) -> [u32; lanes] {
  require places.size == printed.size

  count_in_lanes(places.size, at => {
    place = places[at]
    var table = [u8(0); 32], column = [u8(0); lanes]
    for k in 0..32 { table[k] = place.table[k] }
    for k in 0..lanes { column[k] = table[table_index(printed[at][k])] }
    edit stored = master[place.question * stride..][..lanes]
    for k in 0..lanes { stored[k] = column[k] }
    matching(column, place.right)
  })
}

// Returns 255 in each lane that has the mark, and 0 in the others.
inline fn matching(column: Column, mark: u8) -> Column {
  var equal = [u8(0); lanes]
  for k in 0..lanes {
    equal[k] = if column[k] == mark { 255 } else { 0 }
  }

  equal
}

// Returns, for each lane, how many of `matches(0)` to `matches(count - 1)` have 255 there.
inline fn count_in_lanes(count: Size, matches: fn(Size) -> Column) -> [u32; lanes] {
  var totals = [u32(0); lanes]
  for first in 0..count by 255 {
    // Taking 255 from a byte adds 1. These count to 255 at most, so they never pass it.
    var found = [u8(0); lanes]
    for at in first..min(first + 255, count) {
      equal = matches(at)
      for k in 0..lanes { found[k] = found[k] -% equal[k] }
    }

    for k in 0..lanes { totals[k] += u32(found[k]) }
  }

  totals
}

// Returns, for each lane, the number of columns in which it has the key's letter.
pub simd fn count_matches(columns: [Column], key: [u8]) -> [u32; lanes] {
  require key.size <= columns.size

  count_in_lanes(key.size, at => matching(columns[at], key[at]))
}

// Marks are counted this many at a time, which is enough for five options, blanks and doubles.
const marks_at_once = 7

// Adds to `counts[i]` the number of times that `wanted[i]` is among the answers.
pub simd fn count_marks(answers: [u8], wanted: [u8], edit counts: [Int]) {
  require answers.size % lanes == 0, counts.size == wanted.size

  for first in 0..wanted.size by marks_at_once {
    group = wanted[first..min(first + marks_at_once, wanted.size)]
    var sought = [[u8(0); lanes]; marks_at_once]
    for i in 0..marks_at_once {
      mark = group[min(i, group.size - 1)]
      for k in 0..lanes { sought[i][k] = mark }
    }

    for run in answers.chunks(255 * lanes) {
      var found = [[u8(0); lanes]; marks_at_once]
      for at in 0..run.size / lanes {
        column = run[at * lanes..][..lanes]
        for i in 0..marks_at_once {
          for k in 0..lanes {
            found[i][k] = found[i][k] -% if column[k] == sought[i][k] { u8(255) } else { 0 }
          }
        }
      }

      for i in 0..marks_at_once {
        var total: u32 = 0
        for k in 0..lanes { total += u32(found[i][k]) }
        if i < group.size { counts[first + i] += total }
      }
    }
  }
}
