const source = "question: One\n* a\n- b\nquestion: Two\n- c\n- d\n* e\n"

// Question Two comes first, with its options in the order e, c, d.
const printed = Version {
  slots: [Slot { question: 1, options: [2, 0, 1] }, Slot { question: 0, options: [1, 0] }],
}

fn marked(sheet: Str) -> (Text, Int) {
  answers = unscramble(printed, sheet)
  (answers.utf8_lossy(), score(Scheme.of(exam.parse(source)), answers))
}

test marked {
  "AB" => ("AC", 2)
  "BB" => ("AA", 1)
  "CA" => ("BB", 0)
  "-*" => ("*-", 0)
  "DC" => ("??", 0)
}

test "an accepted option earns the mark too, and a withdrawn question earns none" {
  var ruled = Scheme.of(exam.parse(source))
  ruled.questions[0].right = []
  ruled.questions[1].right = [2, 0]
  expect ["AA", "AB", "AC", "B-", "?*"].map(answers => score(ruled, answers)) == [1, 0, 1, 0, 0]
}

test "any letter earns a credited question's one mark, but a blank or a double mark doesn't" {
  var ruled = Scheme.of(exam.parse(source))
  ruled.questions[1].is_credited = true
  expect ["AA", "AC", "A?", "A-", "A*", "BB"].map(answers => score(ruled, answers))
    == [2, 2, 2, 1, 1, 1]
}
