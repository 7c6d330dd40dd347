// Question 0 stands alone, 1 and 2 share a passage, and the last option of 0 is fixed.
const source = """
  question: Alone
  * a
  - b
  -! c
  passage: P
  question: One
  * a
  - b
  question: Two
  - a
  * b
  end
  """

const alone = Slot { question: 0, options: [1, 0, 2] }
const one = Slot { question: 1, options: [0, 1] }
const two = Slot { question: 2, options: [1, 0] }

fn accepts(slots: List<Slot>) -> Bool { Version { slots }.is_valid(exam.parse(source)) }

test accepts {
  [alone, one, two]                                => true
  [two, one, alone]                                => true
  [one, alone, two]                                => false
  [one, two]                                       => false
  [one, one, alone]                                => false
  [Slot { ..alone, question: 3 }, one, two]        => false
  [Slot { ..alone, options: [2, 1, 0] }, one, two] => false
  [Slot { ..alone, options: [0, 0, 2] }, one, two] => false
  [Slot { ..alone, options: [0, 1] }, one, two]    => false
  [Slot { ..alone, options: [0, 3, 2] }, one, two] => false
}

test "the key follows the printed order" {
  expect Version { slots: [one, two, alone] }.key(exam.parse(source)) == "AAB".bytes
}
