import ./helpers { any_exam, sample_exam }

type QuestionCount = Int where 4 <= it <= 40

test "versions differ, and keep passages together and fixed options put" (
  size: QuestionCount,
  seed: u64,
) {
  var rng = random.new(seed)
  master = any_exam(size, edit rng)
  versions = make_versions(master, 4, seed)
  expect Set.of(versions).size == 4

  for made in versions {
    expect made.slots.map(slot => slot.question).sorted() == List<Size>.filled_by(size, i => i)

    var runs = made.slots.map(slot => master.questions[slot.question].passage)
    runs.dedup()
    expect runs.count(passage => passage is not none) == master.passages.size

    for slot in made.slots {
      options = master.questions[slot.question].options
      expect slot.options.sorted() == List<Letter>.filled_by(options.size, i => i)
      for at, option in options { expect not option.is_fixed or slot.options[at] == at }
    }
  }
}

test "the seed decides the versions" {
  master = exam.parse(sample_exam)
  expect make_versions(master, 3, 1) == make_versions(master, 3, 1)
  expect make_versions(master, 3, 1) != make_versions(master, 3, 2)
}

test "every possible order can be drawn, and no more" {
  // Two orders of the blocks, two inside the passage, and six of the first question's options.
  fixed = "question: Q\n*! a\n- b\n"
  master = exam.parse("question: Q\n* a\n-! b\n- c\n- d\npassage: P\n{fixed}{fixed}end")
  expect Set.of(make_versions(master, 24, 7)).size == 24
  expect make_versions(master, 25, 7) fails TooFewOrders { possible: 24 }
}

test "keys are further apart than chance would put them" {
  // Two random keys of this exam differ in about 9 of the 12 places, and often in 7 or fewer.
  master = exam.parse(sample_exam)
  for seed in 0..10 {
    keys = make_versions(master, 4, u64(seed)).map(made => made.key(master))
    for j in 0..4 {
      for i in 0..j { expect key_distance(keys[i], keys[j]) >= 8 }
    }
  }
}

test "versions are traced to their seed, however the key has changed" (
  size: QuestionCount,
  seed: u64,
) {
  var rng = random.new(seed)
  var master = any_exam(size, edit rng)
  versions = make_versions(master, 4, seed)
  for edit question in master.questions { question.key = rng.below(question.options.size) }
  expect could_have_made(master, versions, seed)
}

test "versions that took extra draws, as orders ran out, are traced to their seed" (seed: u64) {
  master = exam.parse("question: Q\n* a\n- b\n- c\n- d")
  expect could_have_made(master, make_versions(master, 24, seed), seed)
}

test "more versions than the exam has orders are refused, and not drawn for ever" {
  master = exam.parse("question: Is it?\n* Yes\n- No")
  versions = make_versions(master, 2, 1)
  expect not could_have_made(master, versions + versions, 1)
}
