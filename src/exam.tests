const yes_or_no = "question: Q\n* yes\n- no\n"

test "reads keys, fixed options, passages and continued lines" {
  source = """
    # A comment
    title: Quiz

    passage: One.
    |
    |   Two.
    question: First?
      - a
      *! b
      | and c
    end
    question: Second?
    * -5
    -! none
    """

  expect parse(source) == Exam {
    title: "Quiz",
    passages: ["One.\n\n  Two."],
    questions: [
      Question {
        text: "First?",
        options: [Option { text: "a" }, Option { text: "b\nand c", is_fixed: true }],
        key: 1,
        passage: 0,
      },
      Question {
        text: "Second?",
        options: [Option { text: "-5" }, Option { text: "none", is_fixed: true }],
        key: 0,
      },
    ],
  }
}

test "gives the line where each option begins" {
  source = "passage: P\n{yes_or_no}end\n\nquestion: R\n# A comment\n- a\n| and b\n* c\n"
  expect parse_with_lines(source).option_lines == [[3, 4], [9, 11]]
}

test "reads a file that was saved on Windows" {
  expect parse("\u{feff}" + yes_or_no.replace("\n", "\r\n")) == parse(yes_or_no)
}

test "a question can have an option for every letter" {
  expect parse(yes_or_no + "- more\n".repeat(24)).questions[0].options.size == 26
}

fn mistake_in(source: Str) -> (Int, Problem)? {
  _ = parse(source) catch mistake { return (mistake.line, mistake.problem) }
  none
}

test mistake_in {
  ""                                  => (1, :no_questions)
  "{yes_or_no}-5"                     => (4, :unknown_line)
  "{yes_or_no}-"                      => (4, :no_text)
  "{yes_or_no}title: Late"            => (4, :misplaced_title)
  "- a"                               => (1, :stray_option)
  "passage: P\n{yes_or_no}end\n- a"   => (6, :stray_option)
  "| more"                            => (1, :stray_more_text)
  "title: T\n| more"                  => (2, :stray_more_text)
  "{yes_or_no}end"                    => (4, :stray_end)
  "passage: P\n{yes_or_no}"           => (1, :open_passage)
  "passage: P\n{yes_or_no}passage: R" => (1, :open_passage)
  "{yes_or_no}passage: P\nend"        => (4, :empty_passage)
  "question: Q\n* a"                  => (1, :too_few_options)
  yes_or_no + "- more\n".repeat(25)   => (1, :too_many_options)
  "question: Q\n- a\n- b"             => (1, :not_one_key)
  "{yes_or_no}* also"                 => (1, :not_one_key)
}
