// Lays out a version as the text that candidates see. It never shows the key.
import ./exam { Exam }
import ./version { Version }

// Adds a line that begins with the label, and lines up any further lines of the text below it.
fn add_labeled(edit page: Text, label: Str, text: Str) {
  for at, line in text.lines() {
    margin = if at == 0 { "{label}" } else { " ".repeat(label.size) }
    page.add("{margin}{line}".trim_end())
    page.add("\n")
  }
}

fn passage_heading(first: Int, last: Int) -> Text {
  numbers = if first == last { "question {first}" } else { "questions {first} to {last}" }
  "Read this passage, and then answer {numbers}."
}

pub fn render(master: Exam, printed: Version, code: Int) -> Text {
  var page = if master.title.is_empty() { "" } else { "{master.title}\n" }
  page.add("Version {code}. Mark this number on your answer sheet.\n")

  passages = printed.slots.map(slot => master.questions[slot.question].passage)
  for at, slot in printed.slots {
    question = master.questions[slot.question]
    if question.passage is some(passage) and (at == 0 or passages[at - 1] != passage) {
      length = passages[at..].count(other => other == passage)
      page.add("\n{passage_heading(at + 1, at + length)}\n\n")
      add_labeled(edit page, "    ", master.passages[passage])
    }

    number = "{at + 1}. "
    page.add("\n")
    add_labeled(edit page, number, question.text)
    for place, option in slot.options {
      label = "{" ".repeat(number.size)}{Char(exam.letter(place))}. "
      add_labeled(edit page, label, question.options[option].text)
    }
  }

  page
}
