// The master copy of an exam, and the text that setters write it in. README.md has the format.
import system
import ./line_ends

// A sheet names an option by one letter.
pub const max_options = 26

pub type Letter = Int where 0 <= it < max_options

pub data Option { text: Text, is_fixed: Bool = false }

// `key` is the right option, and `passage` is an index into the exam's passages.
pub data Question { text: Text, options: List<Option>, key: Letter, passage: Size? = none }
  where 2 <= options.size <= max_options, key < options.size

pub data Exam { title: Text, passages: List<Text>, questions: List<Question> }

// Returns 'A' for 0, 'B' for 1 and so on.
pub fn letter(option: Letter) -> u8 { u8('A' + option) }

pub table Problem  | message: Str {
  unknown_line     | "expected title:, passage:, question:, end, or a line that begins with -, * or |"
  no_text          | "this line has no text"
  misplaced_title  | "there can be only one title, before the questions"
  stray_option     | "this option belongs to no question"
  stray_more_text  | "there's no passage, question or option for this line to continue"
  stray_end        | "there's no passage to end"
  open_passage     | "this passage needs an `end` after its last question"
  empty_passage    | "this passage has no questions"
  too_few_options  | "this question needs at least two options"
  too_many_options | "this question has more options than the letters A to Z"
  not_one_key      | "this question needs exactly one right option, marked with *"
  repeated_option  | "this option has the same text as an earlier one in its question"
  lone_return      | line_ends.advice
  no_questions     | "the exam has no questions"
}

pub data Mistake { line: Int, problem: Problem }

pub Mistake is Shown {
  fn text(self) -> LogLine { "line {@line}: {system.unquoted_line(@problem.message)}" }
}

type Kind = title | passage | end | question | option(is_key: Bool, is_fixed: Bool)

// A line of the file, joined with the lines that continue it.
type Entry { line: Int, kind: Kind, text: Text }

fn split_kind(line: Str) -> (Kind, Str)? {
  if line == "end" { return (:end, "") }
  if line.strip_prefix("title:") is some(text) { return (:title, text) }
  if line.strip_prefix("passage:") is some(text) { return (:passage, text) }
  if line.strip_prefix("question:") is some(text) { return (:question, text) }

  // The space is required, so that "-5" isn't read as the option "5".
  (marker, text) = line.cut(' ')
  if marker is not "-" | "*" | "-!" | "*!" { return none }
  (:option(is_key: marker.has('*'), is_fixed: marker.has('!')), text else "")
}

fn read_entries(source: Str) -> List<Entry> {
  var entries = List<Entry>()
  for index, untrimmed in source.trim_prefix("\u{feff}").lines() {
    line = index + 1
    content = untrimmed.trim()
    if content.is_empty() or content.starts_with("#") { continue }

    if content.strip_prefix("|") is some(more) {
      edit last = entries.last() else fail Mistake { line, problem: :stray_more_text }
      if last.kind is :end | :title { fail Mistake { line, problem: :stray_more_text } }
      last.text.add("\n{more.trim_prefix(" ")}")
    } else {
      (kind, text) = split_kind(content) else fail Mistake { line, problem: :unknown_line }
      if kind is not :end and text.is_blank() { fail Mistake { line, problem: :no_text } }
      entries.push(Entry { line, kind, text: text.trim() })
    }
  }

  entries
}

// Reads the question that's the first entry, with the options that follow it.
fn read_question(entries: [Entry], passage: Size?) -> Question {
  line = entries[0].line
  var options = List<Option>(), keys = List<Size>()
  for entry in entries[1..] {
    :option(is_key, is_fixed) = entry.kind else break
    if is_key { keys.push(options.size) }
    options.push(Option { text: entry.text, is_fixed })
  }

  if options.size < 2 { fail Mistake { line, problem: :too_few_options } }
  if options.size > max_options { fail Mistake { line, problem: :too_many_options } }
  [key] = keys else fail Mistake { line, problem: :not_one_key }
  Question { text: entries[0].text, options, key, passage }
}

// `option_lines` has, for each question, the line where each of its options begins.
pub data Parsed { exam: Exam, option_lines: List<List<Int>> }

pub fn parse_with_lines(source: Str) -> Parsed fails Mistake {
  entries = read_entries(source)
  var exam = Exam { title: "", passages: [], questions: [] }, option_lines = List<List<Int>>()
  var passage: Size? = none, passage_line = 0, at: Size = 0
  while entries.get(at) is some(entry) {
    line = entry.line
    match entry.kind {
      :title => {
        if at > 0 { fail Mistake { line, problem: :misplaced_title } }
        exam.title = entry.text
      }
      :passage => {
        if passage is not none { fail Mistake { line: passage_line, problem: :open_passage } }
        passage = exam.passages.size
        passage_line = line
        exam.passages.push(entry.text)
      }
      :end => {
        if passage is none { fail Mistake { line, problem: :stray_end } }
        if exam.questions.last()?.passage != passage {
          fail Mistake { line: passage_line, problem: :empty_passage }
        }

        passage = none
      }
      :question => {
        question = read_question(entries[at..], passage)
        option_lines.push(entries[at + 1..][..question.options.size].map(option => option.line))
        at += question.options.size
        exam.questions.push(question)
      }
      :option(_, _) => fail Mistake { line, problem: :stray_option }
    }

    at += 1
  }

  if passage is not none { fail Mistake { line: passage_line, problem: :open_passage } }
  if exam.questions.is_empty() { fail Mistake { line: 1, problem: :no_questions } }
  Parsed { exam, option_lines }
}

// Reads any exam that could have been printed. src/new_exam.stet asks more of one that hasn't been.
pub fn parse(source: Str) -> Exam fails Mistake { parse_with_lines(source).exam }
