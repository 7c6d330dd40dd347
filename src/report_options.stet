// options.csv, which says how often each answer was given.
part of report

fn outcome_name(outcome: u8) -> Text {
  if outcome == marks.blank { return "blank" }
  if outcome == marks.double { return "double" }
  if outcome == marks.stray { return "stray" }
  "{Char(outcome)}"
}

fn verdict_on(entry: scheme.Entry, outcome: u8) -> Str {
  if entry.is_withdrawn() { return "withdrawn" }
  if not marks.earns_mark(entry, outcome) { return "no" }
  if entry.is_credited { "credited" } else { "yes" }
}

pub fn Reporter.options_csv(self, totals: Totals) -> Text {
  var csv = "question,option,right,sheets,percent\n"
  for at, question in @master.questions {
    counts = @marker.counts_of(totals.tally, at, question.options.size, totals.scored)
    for i, outcome in marker.outcomes_of(question) {
      count = counts[i]
      is_right = verdict_on(@rulings.scheme.questions[at], outcome)
      percent = average(100 * count, totals.scored)
      csv.add("{at + 1},{outcome_name(outcome)},{is_right},{count},{percent}\n")
    }
  }

  csv
}
