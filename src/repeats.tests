// Returns a register with a line for each candidate, that was given them `piece_size` at a time.
fn register_of(candidates: [List<u8>], piece_size: Size) -> Register {
  var register = Register.new()
  for start in 0..candidates.size by piece_size {
    var roll = Roll.new()
    for line, candidate in candidates[start..].first_items(piece_size) { roll.add(line, candidate) }
    register.add(roll, start)
  }

  register
}

fn expect_plain_repeats(candidates: [List<u8>], piece_size: Size) {
  var expected = List<Repeat>()
  for line, candidate in candidates {
    if candidates[..line].find(candidate) is some(first_line) {
      expected.push(Repeat { line, candidate, first_line })
    }
  }

  expect register_of(candidates, piece_size).repeats() == expected
}

test "each sheet but a candidate's first is a repeat of that first one" (
  numbers: List<u8>,
  piece_size: u8,
) {
  expect_plain_repeats(numbers.map(number => concat(["c{number % 16}"])), 1 + Int(piece_size) % 8)
}

test "candidates are never taken for one because they're alike, or are in the same group" {
  // There are more of these than groups, and each differs from others by a byte or by its length.
  var alike = List<List<u8>>()
  for size in [0, 7, 16, 70] {
    for byte in 0..256 { alike.push(concat(["a".repeat(size), [u8(byte)]])) }
  }

  expect register_of(alike, 100).repeats().is_empty()
  expect_plain_repeats(alike + alike.reversed(), 100)
}
