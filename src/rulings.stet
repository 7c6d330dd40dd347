// The examiners' rulings, and the text that they're written in. README.md has the format.
import system
import ./exam { Exam, Letter }
import ./line_ends
import ./scheme { Scheme }

pub table Problem  | message: Str {
  unknown_form     | "expected a ruling such as withdraw,7 or credit,7 or accept,4,A or version,6,eli,2 or void,8,gus"
  lone_return      | line_ends.advice
  no_such_question | "the exam has no such question"
  no_such_option   | "that question has no such option"
  already_right    | "that option is already right"
  last_question    | "that's the last question that remains"
  question_again   | "that question already has a ruling"
  no_such_version  | "the plan has no such version"
  sheet_again      | "that sheet already has a ruling"
  no_such_line     | "the sheets have no such line"
  no_sheet         | "that line of the sheets is empty or a header"
  other_candidate  | "that line of the sheets is another candidate's"
  damaged_line     | "that line of the sheets is damaged, so it can only be voided"
}

// `line` is the ruling's line in its file, counted from 1.
pub data Mistake { line: Int, problem: Problem }

pub Mistake is Shown {
  fn text(self) -> LogLine { "line {@line}: {system.unquoted_line(@problem.message)}" }
}

// The sheet's line and its version count from 0, and a sheet with no version is void. `written_on`
// is the ruling's own line, as a `Mistake` gives it.
pub data SheetRuling { line: Size, candidate: List<u8>, version: Size?, written_on: Int }

// The file that rulings were read from. `name` is for messages, and `count` is how many it has.
pub data RulingsFile { name: Text, count: Size }

pub data Rulings { scheme: Scheme, on_sheets: List<SheetRuling> = [], file: RulingsFile? = none }
  where every at in 1..on_sheets.size { on_sheets[at - 1].line < on_sheets[at].line }

// The ruling, if there is one, on this line of the sheets.
pub spec fn on_line(line: Int, given: [SheetRuling]) -> SheetRuling? {
  given.first_where(ruling => ruling.line == line)
}

pub fn Rulings.without_file(master: Exam) -> Rulings { Rulings { scheme: Scheme.of(master) } }

// Returns the rulings on lines `from..to` of the sheets.
pub fn Rulings.on_lines(self, from: Int, to: Int) -> [SheetRuling] {
  require from <= to

  claim every ruling in result { from <= ruling.line < to and @on_sheets.has(ruling) }
  claim every line in from..to { on_line(line, result) == on_line(line, @on_sheets) }

  prove every later in 0..@on_sheets.size {
    every earlier in 0..later { @on_sheets[earlier].line < @on_sheets[later].line }
  }

  start = @on_sheets.partition_point(ruling => ruling.line < from)
  end = @on_sheets.partition_point(ruling => ruling.line < to)
  @on_sheets[start..end]
}

// Questions and options count from 0.
type Ruling =
  | withdraw(question: Size)
  | credit(question: Size)
  | accept(question: Size, option: Letter)
  | sheet(SheetRuling)

// Turns a number from 1 to `count` into an index.
fn read_index(field: [u8], count: Int, too_high: Problem) -> Size fails Problem {
  number = field.parse_digits(10) else fail :unknown_form
  if not (1 <= number <= count) { fail too_high }
  number - 1
}

fn read_ruling(content: [u8], written_on: Int, master: Exam, version_count: Size) -> Ruling
    fails Problem {
  question_count = master.questions.size
  match content.split(',').list() {
    ["withdraw", number] => :withdraw(read_index(number, question_count, :no_such_question))
    ["credit", number] => :credit(read_index(number, question_count, :no_such_question))
    ["accept", number, [letter]] if letter is 'A'..='Z' => {
      question = read_index(number, question_count, :no_such_question)
      if letter - 'A' >= master.questions[question].options.size { fail :no_such_option }
      :accept(question, option: letter - 'A')
    }
    ["version", number, candidate, code] => {
      line = read_index(number, Size.largest(), :no_such_line)
      version = read_index(code, version_count, :no_such_version)
      :sheet(SheetRuling { line, candidate, version, written_on })
    }
    ["void", number, candidate] => {
      line = read_index(number, Size.largest(), :no_such_line)
      :sheet(SheetRuling { line, candidate, version: none, written_on })
    }
    else => fail :unknown_form
  }
}

// The rulings that have been read so far. `remaining` counts the questions that aren't withdrawn.
type Draft { scheme: Scheme, remaining: Size, by_line: Map<Size, SheetRuling> = Map() }

fn Draft.add(edit self, take ruling: Ruling) fails Problem {
  claim if succeeds and old ruling is :credit(question) {
    @scheme.adds_credit(old @scheme, question)
  }

  match take ruling {
    :withdraw(question) => {
      edit entry = @scheme.questions[question]
      if entry.has_ruling() { fail :question_again }
      if @remaining == 1 { fail :last_question }
      entry.right.clear()
      @remaining -= 1
    }
    :credit(question) => {
      edit entry = @scheme.questions[question]
      if entry.has_ruling() { fail :question_again }
      entry.is_credited = true
    }
    :accept(question, option) => {
      edit entry = @scheme.questions[question]
      if entry.is_withdrawn() or entry.is_credited { fail :question_again }
      if entry.right.has(option) { fail :already_right }
      entry.right.push(option)
    }
    :sheet(on_sheet) => {
      if @by_line.has(on_sheet.line) { fail :sheet_again }
      @by_line[on_sheet.line] = on_sheet
    }
  }
}

pub fn parse(file_name: Str, text: [u8], master: Exam, version_count: Size) -> Rulings
    fails Mistake {
  var draft = Draft { scheme: Scheme.of(master), remaining: master.questions.size }
  var line = 0, count: Size = 0
  for whole_line in text.split('\n') {
    line += 1
    if line_ends.has_lone_return(whole_line) { fail Mistake { line, problem: :lone_return } }

    unmarked = whole_line.strip_prefix("\u{feff}") else whole_line
    content = unmarked.strip_suffix("\r") else unmarked
    if content.is_empty() or content.starts_with("#") { continue }

    draft.add(read_ruling(content, line, master, version_count)) catch problem {
      fail Mistake { line, problem }
    }

    count += 1
  }

  var on_sheets = draft.by_line.values()
  on_sheets.sort_by_int(ruling => ruling.line)
  Rulings { scheme: draft.scheme, on_sheets, file: RulingsFile { name: file_name, count } }
}
