import random
import ./exam

test "load turns sheets into columns, and store turns them back" (seed: u64) {
  var rng = random.new(seed), starts: Starts = [0; lanes], apart: Starts = [0; lanes]
  text = rng.bytes(500)
  for k in 0..lanes { (starts[k], apart[k]) = (rng.below(500 - 47), k * 48) }

  var columns = List.filled(48, [u8(0); lanes]), stored = List.filled(lanes * 48, u8(0))
  load(text, starts, edit columns)
  store(columns, apart, edit stored)
  for k in 0..lanes {
    expect columns.map(column => column[k]) == text[starts[k]..][..48]
    expect stored[apart[k]..][..48] == text[starts[k]..][..48]
  }
}

test "every mark is translated as the plain version has it" (seed: u64) {
  var rng = random.new(seed)
  var options = List<exam.Letter>.filled_by(rng.between(2, 26), i => i)
  rng.shuffle(edit options)
  slot = Slot { question: 1, options }

  var column = [u8(0); lanes], master = List.filled(2, [u8(0); lanes])
  column.copy_from("ABCDEFGHIJKLMNOPQRSTUVWXYZ-*JM-*")
  unscramble([column], [1], [table_for(slot)], edit master)
  expect master[1][..] == column.map(mark => marks.to_master(slot, mark))
}

test "matches are counted past what a byte holds" {
  size = each(0, 254, 255, 256, 510, 511, 1000)
  var column = [u8('A'); lanes]
  column[5] = 'B'
  totals = count_matches(List.filled(1000, column), "A".repeat(size))
  expect totals[0] == size and totals[31] == size and totals[5] == 0
}

test "only the lanes in use are counted" {
  used = each(0, 1, 31, 32)
  var counts: List<Int> = [10, 10]
  count_marks([u8('A'); lanes], used, "AB", edit counts)
  expect counts == [10 + used, 10]
}
