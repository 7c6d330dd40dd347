const source = "question: One\n* a\n- b\nquestion: Two\n- c\n- d\n* e\n"

fn parsed(text: Str) -> Rulings {
  parse("rulings.csv", text, exam.parse(source), version_count: 2)
}

// Returns the right options of each question, as in "A,CB".
fn right_after(text: Str) -> Text {
  parsed(text).scheme.questions
    .map(entry => entry.right.map(option => exam.letter(option)).utf8_lossy())
    .join(",")
}

test right_after {
  ""                                      => "A,C"
  "withdraw,1"                            => ",C"
  "accept,2,B\naccept,02,A\naccept,1,B\n" => "AB,CBA"
  "\u{feff}# Agreed\r\n\r\nwithdraw,2\r\naccept,1,B" => "AB,"
  "#withdraw,1\n\u{feff}withdraw,2"       => "A,"
}

test "any questions may be credited, and they're among those that remain" {
  both = parsed("credit,2\r\ncredit,01")
  expect both.scheme.questions.all(entry => entry.is_credited)
  expect both.file?.count == 2 and both.scheme.full_marks() == 2

  one = parsed(each("credit,2\nwithdraw,1", "withdraw,1\ncredit,2")).scheme
  expect one.questions.map(entry => entry.is_credited) == [false, true] and one.full_marks() == 1
}

test "comments and empty lines aren't counted" {
  expect parsed("").file?.count == 0
  expect parsed("# Agreed\n\naccept,2,A\naccept,2,B\n").file?.count == 2
}

fn mistake_in(text: Str) -> (Int, Problem)? {
  _ = parsed(text) catch Mistake(mistake) { return (mistake.line, mistake.problem) }
  none
}

test mistake_in {
  "remove,1"                                 => (1, :unknown_form)
  "Withdraw,1"                               => (1, :unknown_form)
  "withdraw"                                 => (1, :unknown_form)
  "withdraw,"                                => (1, :unknown_form)
  "withdraw,1,"                              => (1, :unknown_form)
  "withdraw, 1"                              => (1, :unknown_form)
  "withdraw,+1"                              => (1, :unknown_form)
  "withdraw,1\raccept,2,A"                   => (1, :lone_return)
  "\n\r# Agreed"                             => (2, :lone_return)
  "# Agreed\r \n"                            => (1, :lone_return)
  "withdraw,1\r\r\n"                         => (1, :unknown_form)
  "\n \n"                                    => (2, :unknown_form)
  " # Agreed"                                => (1, :unknown_form)
  "accept,1"                                 => (1, :unknown_form)
  "accept,1,b"                               => (1, :unknown_form)
  "accept,1,-"                               => (1, :unknown_form)
  "accept,2,AB"                              => (1, :unknown_form)
  "withdraw,0"                               => (1, :no_such_question)
  "# Agreed\n\nwithdraw,3"                   => (3, :no_such_question)
  "accept,3,A"                               => (1, :no_such_question)
  "accept,1,C"                               => (1, :no_such_option)
  "accept,2,C"                               => (1, :already_right)
  "accept,2,A\naccept,2,A"                   => (2, :already_right)
  "withdraw,2\nwithdraw,1"                   => (2, :last_question)
  "withdraw,1\nwithdraw,01"                  => (2, :question_again)
  "withdraw,1\naccept,1,B"                   => (2, :question_again)
  "accept,1,B\n\nwithdraw,1"                 => (3, :question_again)
  "credit"                                   => (1, :unknown_form)
  "credit,"                                  => (1, :unknown_form)
  "Credit,1"                                 => (1, :unknown_form)
  "credit, 1"                                => (1, :unknown_form)
  "credit,1,A"                               => (1, :unknown_form)
  "credit,1,2"                               => (1, :unknown_form)
  "credit,0"                                 => (1, :no_such_question)
  "credit,3"                                 => (1, :no_such_question)
  "credit,1\ncredit,01"                      => (2, :question_again)
  "credit,1\nwithdraw,1"                     => (2, :question_again)
  "credit,1\naccept,1,A"                     => (2, :question_again)
  "credit,1\naccept,1,B"                     => (2, :question_again)
  "withdraw,1\ncredit,1"                     => (2, :question_again)
  "accept,1,B\ncredit,1"                     => (2, :question_again)
  "withdraw,1\ncredit,2\nwithdraw,2"         => (3, :question_again)
  "void,8"                                   => (1, :unknown_form)
  "void,gus,8"                               => (1, :unknown_form)
  "void,8,gus,4"                             => (1, :unknown_form)
  "version,6,eli"                            => (1, :unknown_form)
  "version,6,eli,"                           => (1, :unknown_form)
  "version,6,eli,void"                       => (1, :unknown_form)
  "version,6,eli,0"                          => (1, :no_such_version)
  "version,6,eli,3"                          => (1, :no_such_version)
  "void,0,gus"                               => (1, :no_such_line)
  "void,9223372036854775807,gus"             => (1, :no_such_line)
  "void,8,gus\nvoid,8,gus"                   => (2, :sheet_again)
  "void,8,gus\nvoid,2,ana\nversion,08,gus,1" => (3, :sheet_again)
}

test "rulings on sheets are put in the order of the sheets, and keep their own lines" {
  given = parsed("void,8,\nwithdraw,1\nversion,6, Zoë ,02\r\n")
  expect given.file?.count == 3
    and given.on_sheets == [
      SheetRuling { line: 5, candidate: " Zoë ".bytes, version: 1, written_on: 3 },
      SheetRuling { line: 7, candidate: [], version: none, written_on: 1 },
    ]

  expect given.on_lines(5, 7) == given.on_sheets[..1] and given.on_lines(6, 7).is_empty()
}
