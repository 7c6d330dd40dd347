import ./version { Slot }

const source = """
  title: Quiz
  question: Alone,
  | on two lines
  * a
  - b
  passage: First.
  |
  | Second.
  question: One
  * c
  - d
  question: Two
  - e
  * f
  end
  passage: Short.
  question: Three
  - g
  * h
  end
  """

const printed = Version {
  slots: [
    Slot { question: 2, options: [1, 0] },
    Slot { question: 1, options: [0, 1] },
    Slot { question: 3, options: [0, 1] },
    Slot { question: 0, options: [1, 0] },
  ],
}

test "a passage is printed once, above its questions" {
  expect render(exam.parse(source), printed, 2) == """
    Quiz
    Version 2. Mark this number on your answer sheet.

    Read this passage, and then answer questions 1 to 2.

        First.

        Second.

    1. Two
       A. f
       B. e

    2. One
       A. c
       B. d

    Read this passage, and then answer question 3.

        Short.

    3. Three
       A. g
       B. h

    4. Alone,
       on two lines
       A. b
       B. a

    """
}

test "a paper is the same whichever option is right" {
  other_key = source.replace("* a\n- b", "- a\n* b")
  expect render(exam.parse(other_key), printed, 1) == render(exam.parse(source), printed, 1)
}
