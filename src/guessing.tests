import ./helpers { sample_exam }

fn warns_of_sample(sheet_count: Int, marks_earned: Int) -> Bool {
  is_close(Scheme.of(exam.parse(sample_exam)), sheet_count, marks_earned)
}

// The sample's guessing score is 3.25, so the line is at a mean of 5.
test warns_of_sample {
  0, 0       => false
  4, 0       => false
  5, 0       => true
  5, 24      => true
  5, 25      => false
  5, 60      => false
  1000, 4999 => true  // The summary rounds this mean to 5.0.
  1000, 5000 => false
}

fn scheme_with(option_counts: [Int]) -> Scheme {
  source = option_counts.map(count => "question: Q\n* a\n" + "- b\n".repeat(count - 1)).join("")
  Scheme.of(exam.parse(source))
}

test "the guessing line is exact for any number of options, and of sheets" {
  // Guessing earns 5 marks, and full marks are 5 * n, so the line is at n + 4.
  n = each(2..max_options + 1)
  key = scheme_with(List.filled(5 * n, n))
  sheet_count = each(5, 20_000_000, 1 << 50)
  expect is_close(key, sheet_count, sheet_count * (n + 4) - 1)
  expect not is_close(key, sheet_count, sheet_count * (n + 4))
}

test "the guessing line is exact for an exam that has every number of options" {
  // Guessing earns 1/2 + 1/3 + ... + 1/26 = 2.854419716, so the line is at 7.283535773.
  key = scheme_with(List.filled_by(25, i => i + 2))
  expect is_close(key, 100_000_000, 728_353_577)
  expect not is_close(key, 100_000_000, 728_353_578)
}

test "a guess is worth the right options' share of a question, and nothing if it's withdrawn" {
  // Guessing earns 3/4 + 1/2 of 2 marks, so the line is at 1.4.
  var key = scheme_with([4, 5, 2])
  key.questions[0].right = [0, 1, 3]
  key.questions[1].right = []
  expect is_close(key, 100, 139)
  expect not is_close(key, 100, 140)
}

test "a guess at a credited question is worth its whole mark" {
  // Guessing earns 1 + 1/2 of 2 marks, so the line is at 1.6.
  var key = scheme_with([each(2, 4, 26), 2])
  key.questions[0].is_credited = true
  expect is_close(key, 100, 159)
  expect not is_close(key, 100, 160)

  // With both credited, it's at full marks.
  key.questions[1].is_credited = true
  expect is_close(key, 100, 199)
  expect not is_close(key, 100, 200)
}
