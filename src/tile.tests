import random
import ./exam

test "load turns sheets into columns, and store turns them back" (seed: u64) {
  var rng = random.new(seed), starts: Starts = [0; lanes], apart: Starts = [0; lanes]
  size = each(1, 15, 16, 17, 48)
  text = rng.bytes(500)
  for k in 0..lanes { (starts[k], apart[k]) = (rng.below(501 - size), k * size) }

  var columns = columns_for(size), stored = List.filled(lanes * size, u8(0))
  load(text, starts, edit columns)
  store(columns.flat_map(column => column[..] + [0]), lanes + 1, size, apart, edit stored)
  for k in 0..lanes {
    expect columns.map(column => column[k]) == text[starts[k]..][..size]
    expect stored[apart[k]..][..size] == text[starts[k]..][..size]
  }
}

test "every mark is translated as the plain version has it" (seed: u64) {
  var rng = random.new(seed)
  var options = List<exam.Letter>.filled_by(rng.between(2, 26), i => i)
  rng.shuffle(edit options)
  slot = Slot { question: 1, options }

  var column = [u8(0); lanes], master = List.filled(2 * lanes, u8(0))
  column.copy_from("ABCDEFGHIJKLMNOPQRSTUVWXYZ-*JM-*")
  place = Place { question: 1, table: table_for(slot), right: 'B' }
  scores = unscramble([column], [place], lanes, edit master)
  expect master[lanes..] == column.map(mark => marks.to_master(slot, mark))
  expect scores[..] == master[lanes..].map(answer => u32(Int(answer == 'B')))
}

test "matches are counted past what a byte holds" {
  size = each(0, 254, 255, 256, 510, 511, 1000)
  var column = [u8('A'); lanes]
  column[5] = 'B'
  totals = count_matches(List.filled(1000, column), "A".repeat(size))
  expect totals[0] == size and totals[31] == size and totals[5] == 0
}

test "so are marks, however many kinds are wanted" {
  tiles = each(0, 1, 255, 256, 511)
  wanted = "ABCDEFGHIJKLMNO"[..each(2, 7, 8, 15)]
  answers = ("A".repeat(lanes - 1) + wanted[wanted.size - 1..]).repeat(tiles)
  var counts = List.filled(wanted.size, 10)
  count_marks(answers, wanted, edit counts)
  expect counts == [10 + tiles * (lanes - 1)] + List.filled(wanted.size - 2, 10) + [10 + tiles]
}
