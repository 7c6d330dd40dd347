import ./helpers { sample_exam }

test "a printed seed reads back, and suits only its own number" (number: u64) {
  master = exam.parse(sample_exam)
  seed = Seed.new(number, master)
  expect Seed.read("{seed}") == seed and seed.suits(master)
  expect not Seed { ..seed, number: number ^ 1 }.suits(master)
}

test "a seed is a number, with a whole check or none" {
  expect Seed.read("7") == Seed { number: 7, check: none }
  expect Seed.read(each("", "x", "-7", "7-", "7-1f0c", "-1f0c93ab", "18446744073709551616")) is none
}
