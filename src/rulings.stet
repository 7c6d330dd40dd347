// The examiners' rulings, and the text that they're written in. README.md has the format.
import system
import ./exam { Exam, Letter }
import ./scheme { Scheme }

pub table Problem  | message: Str {
  unknown_form     | "expected a ruling such as withdraw,7 or accept,4,A"
  no_such_question | "the exam has no such question"
  no_such_option   | "that question has no such option"
  already_right    | "that option is already right"
  last_question    | "that's the last question that remains"
  question_again   | "that question already has a ruling"
}

// `line` is the ruling's line in its file, counted from 1.
pub data Mistake { line: Int, problem: Problem }

pub Mistake is Shown {
  fn text(self) -> LogLine { "line {@line}: {system.unquoted_line(@problem.message)}" }
}

// `count` is the number of rulings, and is none if there's no file of them.
pub data Rulings { scheme: Scheme, count: Size? = none }

pub fn Rulings.without_file(master: Exam) -> Rulings { Rulings { scheme: Scheme.of(master) } }

// Questions and options count from 0.
type Ruling = withdraw(question: Size) | accept(question: Size, option: Letter)

// Turns a number from 1 to `count` into an index.
fn read_index(field: [u8], count: Int, too_high: Problem) -> Size fails Problem {
  number = field.parse_digits(10) else fail :unknown_form
  if not (1 <= number <= count) { fail too_high }
  number - 1
}

fn read_ruling(line: [u8], master: Exam) -> Ruling fails Problem {
  question_count = master.questions.size
  match line.split(',').list() {
    ["withdraw", number] => :withdraw(read_index(number, question_count, :no_such_question))
    ["accept", number, [letter]] if letter is 'A'..='Z' => {
      question = read_index(number, question_count, :no_such_question)
      if letter - 'A' >= master.questions[question].options.size { fail :no_such_option }
      :accept(question, option: letter - 'A')
    }
    else => fail :unknown_form
  }
}

// The rulings that have been read so far. `remaining` counts the questions that aren't withdrawn.
type Draft { scheme: Scheme, remaining: Size }

fn Draft.add(edit self, ruling: Ruling) fails Problem {
  match ruling {
    :withdraw(question) => {
      edit right = @scheme.questions[question].right
      if right.size != 1 { fail :question_again }
      if @remaining == 1 { fail :last_question }
      right.clear()
      @remaining -= 1
    }
    :accept(question, option) => {
      edit right = @scheme.questions[question].right
      if right.is_empty() { fail :question_again }
      if right.has(option) { fail :already_right }
      right.push(option)
    }
  }
}

pub fn parse(text: [u8], master: Exam) -> Rulings fails Mistake {
  var draft = Draft { scheme: Scheme.of(master), remaining: master.questions.size }
  var line = 0, count: Size = 0
  for whole_line in text.split('\n') {
    line += 1
    unmarked = whole_line.strip_prefix("\u{feff}") else whole_line
    content = unmarked.strip_suffix("\r") else unmarked
    if content.is_empty() or content.starts_with("#") { continue }

    draft.add(read_ruling(content, master)) catch problem { fail Mistake { line, problem } }
    count += 1
  }

  Rulings { scheme: draft.scheme, count }
}
