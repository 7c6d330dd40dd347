// Lays out a version as the text that candidates see. It never shows the key.
import ./exam { Exam, Question }
import ./marks
import ./version { Slot, Version }

const spaces = ascii_set_where(c => c.is_space())

// A line that begins with the label, and any further lines of the text, lined up below it.
spec fn labeled(label: [u8], text: Str) -> [u8] {
  opaque

  lines = text.lines()
  range_list(0, lines.size).flat_map(at => labeled_line(label, lines, at))
}

spec fn labeled_line(label: [u8], lines: [Str], at: Int) -> [u8] {
  margin = if at == 0 { label } else { repeated_byte(' ', label.size) }
  (margin + (lines.get(at) else "")).trim_end_chars(spaces) + ['\n']
}

fn add_labeled(edit page: Text, label: Str, text: Str) {
  claim page == old page + labeled(label, text)

  lines = text.lines()
  for at, line in lines {
    invariant page
      == old page + range_list(0, at).flat_map(done => labeled_line(label, lines, done))

    margin = if at == 0 { "{label}" } else { " ".repeat(label.size) }
    page.add("{margin}{line}".trim_end())
    page.add("\n")
  }
}

// Beside each letter is the option that a mark of that letter is scored as.
spec fn option_shown(question: Question, slot: Slot, place: Int, indent: Int) -> [u8] {
  mark = u8.of('A' + place) else return []
  meant = question.options.get(marks.to_master(slot, mark) - 'A') else return []
  labeled(repeated_byte(' ', indent) + [mark] + ". ", meant.text)
}

spec fn question_shown(question: Question, slot: Slot, at: Int) -> [u8] {
  number = signed_decimal(at + 1) + ". "
  ['\n']
    + labeled(number, question.text)
    + range_list(0, question.options.size)
      .flat_map(place => option_shown(question, slot, place, number.size))
}

fn add_question(edit page: Text, question: Question, slot: Slot, at: Size) {
  proved require slot.options.size == question.options.size

  claim page == old page + question_shown(question, slot, at)

  number = "{at + 1}. "
  page.add("\n")
  add_labeled(edit page, number, question.text)
  spec asked = page
  for place, option in slot.options {
    invariant page
      == asked
        + range_list(0, place).flat_map(done => option_shown(question, slot, done, number.size))

    var label = " ".repeat(number.size)
    label.push(exam.letter(place))
    add_labeled(edit page, "{label}. ", question.options[option].text)
  }
}

// A passage is printed above the first of its questions. `passages` has each printed question's.
spec fn passage_shown(master: Exam, passages: [Size?], at: Int) -> [u8] {
  some(some(passage)) = passages.get(at) else return []
  if at > 0 and passages[at - 1] == passage { return [] }

  text = master.passages.get(passage) else return []
  (first, last) = (at + 1, at + passages[at..].count(other => other == passage))
  numbers = if first == last {
    "question " + signed_decimal(first)
  } else {
    "questions " + signed_decimal(first) + " to " + signed_decimal(last)
  }

  "\nRead this passage, and then answer " + numbers + ".\n\n" + labeled("    ", text)
}

fn add_any_passage(edit page: Text, master: Exam, passages: [Size?], at: Size) {
  claim page == old page + passage_shown(master, passages, at)

  if passages[at] is some(passage) and (at == 0 or passages[at - 1] != passage) {
    (first, last) = (at + 1, at + passages[at..].count(other => other == passage))
    numbers = if first == last { "question {first}" } else { "questions {first} to {last}" }
    page.add("\nRead this passage, and then answer {numbers}.\n\n")
    add_labeled(edit page, "    ", master.passages[passage])
  }
}

spec fn heading(master: Exam, code: Int) -> [u8] {
  title = if master.title.is_empty() { "" } else { master.title + "\n" }
  title + "Version " + signed_decimal(code) + ". Mark this number on your answer sheet.\n"
}

spec fn place_shown(master: Exam, printed: Version, at: Int) -> [u8] {
  slot = printed.slots.get(at) else return []
  question = master.questions.get(slot.question) else return []
  passages = printed.slots.map(other => master.questions.get(other.question)?.passage)
  passage_shown(master, passages, at) + question_shown(question, slot, at)
}

// The whole paper: its code, and then what each of the version's places holds, in order.
pub spec fn showing(master: Exam, printed: Version, code: Int) -> [u8] {
  heading(master, code)
    + range_list(0, printed.slots.size).flat_map(at => place_shown(master, printed, at))
}

pub fn render(master: Exam, printed: Version, code: Int) -> Text {
  proved require version.is_fair(printed, master)

  claim result == showing(master, printed, code)

  var page = if master.title.is_empty() { "" } else { "{master.title}\n" }
  page.add("Version {code}. Mark this number on your answer sheet.\n")

  passages = printed.slots.map(slot => master.questions.get(slot.question)?.passage)
  for at, slot in printed.slots {
    invariant page
      == heading(master, code)
        + range_list(0, at).flat_map(done => place_shown(master, printed, done))

    add_any_passage(edit page, master, passages, at)
    add_question(edit page, master.questions[slot.question], slot, at)
  }

  page
}
