const source = "question: One\n* a\n- b\nquestion: Two\n- c\n- d\n* e\n"

// Question Two comes first, with its options in the order e, c, d.
const printed = Version {
  slots: [Slot { question: 1, options: [2, 0, 1] }, Slot { question: 0, options: [1, 0] }],
}

fn marked(sheet: Str) -> (Text, Int) {
  answers = unscramble(printed, sheet)
  (answers.utf8_lossy(), score(exam.parse(source), answers))
}

test marked {
  "AB" => ("AC", 2)
  "BB" => ("AA", 1)
  "CA" => ("BB", 0)
  "-*" => ("*-", 0)
  "DC" => ("??", 0)
}
