// What `check` and `make` ask of an exam that has yet to be printed. `paper` and `score` ask none
// of it, since papers that were printed with these faults still have to be scored.
import unicode
import ./exam { Exam, Mistake, Parsed, Question }
import ./line_ends

// `lines_naming_movable` has the line of each option that `names_movable`, to warn of.
pub data NewExam { master: Exam, lines_naming_movable: List<Int> }

fn repeats_earlier(question: Question, at: Size) -> Bool {
  question.options[..at].any(earlier => earlier.text == question.options[at].text)
}

// Returns the options whose letters are in the text, with no letter or digit beside them.
fn named_in(text: Str, option_count: Size) -> Set<Int> {
  var named = Set<Int>()
  for word in unicode.split_where(text, c => not (unicode.is_letter(c) or unicode.is_digit(c))) {
    if word.bytes is [only] and 'A' <= only < 'A' + option_count { named.add(only - 'A') }
  }

  named
}

// Whether the option is like "Both A and B", which names several, and any of those can move.
fn names_movable(question: Question, at: Size) -> Bool {
  named = named_in(question.options[at].text, question.options.size)
  named.size >= 2 and named.any(other => not question.options[other].is_fixed)
}

pub fn parse(source: Str) -> NewExam fails Mistake {
  // This comes first, as the lines that are lost can make others look wrong.
  if source.lines().find_where(line => line_ends.has_lone_return(line)) is some(index) {
    fail Mistake { line: index + 1, problem: :lone_return }
  }

  Parsed { exam: master, option_lines } = exam.parse_with_lines(source)
  var lines_naming_movable = List<Int>()
  for number, question in master.questions {
    for at, line in option_lines[number] {
      if repeats_earlier(question, at) { fail Mistake { line, problem: :repeated_option } }
      if names_movable(question, at) { lines_naming_movable.push(line) }
    }
  }

  NewExam { master, lines_naming_movable }
}
