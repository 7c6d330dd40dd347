// options.csv, which says how often each answer was given.
part of report

fn answer_name(answer: u8) -> Text {
  if answer == marks.blank { return "blank" }
  if answer == marks.double { return "double" }
  if answer == marks.stray { return "stray" }
  "{Char(answer)}"
}

fn verdict_on(entry: scheme.Entry, answer: u8) -> Str {
  if entry.is_withdrawn() { return "withdrawn" }
  if not marks.earns_mark(entry, answer) { return "no" }
  if entry.is_credited { "credited" } else { "yes" }
}

pub fn Reporter.options_csv(self, totals: Totals) -> Text {
  var csv = "question,option,right,sheets,percent\n"
  for at, question in @master.questions {
    counts = @marker.counts_of(totals.tally, at, question.options.size, totals.scored)
    for i, answer in marker.possible_answers(question) {
      count = counts[i]
      verdict = verdict_on(@rulings.scheme.questions[at], answer)
      percent = average(100 * count, totals.scored)
      csv.add("{at + 1},{answer_name(answer)},{verdict},{count},{percent}\n")
    }
  }

  csv
}
