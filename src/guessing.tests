import ./helpers { sample_exam }

fn warns_of_sample(sheet_count: Int, marks_earned: Int) -> Bool {
  is_close(exam.parse(sample_exam), sheet_count, marks_earned)
}

// The sample's guessing score is 3.25, so the line is at a mean of 5.
test warns_of_sample {
  0, 0       => false
  4, 0       => false
  5, 0       => true
  5, 24      => true
  5, 25      => false
  5, 60      => false
  1000, 4999 => true  // The summary rounds this mean to 5.0.
  1000, 5000 => false
}

fn exam_with(option_counts: [Int]) -> Exam {
  exam.parse(option_counts.map(count => "question: Q\n* a\n" + "- b\n".repeat(count - 1)).join(""))
}

test "the line is exact for any number of options, and of sheets" {
  // Guessing earns 5 marks, and full marks are 5 * n, so the line is at n + 4.
  n = each(2..max_options + 1)
  master = exam_with(List.filled(5 * n, n))
  sheet_count = each(5, 20_000_000, 1 << 50)
  expect is_close(master, sheet_count, sheet_count * (n + 4) - 1)
  expect not is_close(master, sheet_count, sheet_count * (n + 4))
}

test "and for an exam that has every number of options" {
  // Guessing earns 1/2 + 1/3 + ... + 1/26 = 2.854419716, so the line is at 7.283535773.
  master = exam_with(List.filled_by(25, i => i + 2))
  expect is_close(master, 100_000_000, 728_353_577)
  expect not is_close(master, 100_000_000, 728_353_578)
}
