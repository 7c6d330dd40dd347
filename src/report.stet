// Turns pieces of a scanner's output into the rows of the three reports.
import ./exam { Exam }
import ./marker { Marker, Tally }
import ./marks
import ./sheets { Damage, Sheet }
import ./suspects { Checker, Fit, Margin }
import ./version { Version }

pub const scores_header = "candidate,version,score,flagged,answers\n"
pub const review_header = "line,candidate,version,score,best_version,best_score,reason\n"

pub type Reporter { master: Exam, marker: Marker, checker: Checker, version_count: Size }

pub fn Reporter.new(master: Exam, versions: [Version], margin: Margin) -> Reporter {
  proved require every printed in versions { version.is_fair(printed, master) }

  checker = Checker.new(versions.map(printed => printed.key(master)), margin)
  Reporter { master, marker: Marker.new(master, versions), checker, version_count: versions.size }
}

// A flagged sheet is among the scored ones too.
pub data Totals {
  lines: Int = 0,
  scored: Int = 0,
  flagged: Int = 0,
  unscored: Int = 0,
  marks_earned: Int = 0,
  tally: Tally,
}

pub fn Reporter.empty_totals(self) -> Totals { Totals { tally: @marker.empty_tally() } }

pub fn Totals.add(edit self, other: Totals) {
  @lines += other.lines
  @scored += other.scored
  @flagged += other.flagged
  @unscored += other.unscored
  @marks_earned += other.marks_earned
  @tally.add(other.tally)
}

// A row of review.csv. Its line counts from its piece's start, as pieces are read side by side.
type Query { line: Size, other_cells: List<u8> }

// What one piece of the input adds to the reports.
pub type Part {
  pub readonly score_rows: List<u8>,
  pub readonly totals: Totals,
  queries: List<Query>,
}

pub fn Part.review_rows(self, lines_before: Int) -> List<u8> {
  @queries.flat_map(query => concat(["{lines_before + query.line + 1},", query.other_cells, "\n"]))
}

// Returns the sheet's candidate and version code just as they were scanned, each with its comma.
fn label(text: [u8], sheet: Sheet) -> [u8] { text[sheet.start..sheet.marks_at] }

fn code_query(text: [u8], sheet: Sheet, score: u32?, best: Fit) -> Query {
  fit = "{best.version + 1},{best.score}"
  cells = if score is some(earned) {
    "{earned},{fit},the version code may be wrong"
  } else {
    ",{fit},not scored: no version has this code"
  }

  Query { line: sheet.line, other_cells: concat([label(text, sheet), cells]) }
}

fn describe(damage: Damage, question_count: Size) -> Text {
  match damage {
    :bad_fields => "expected three fields with no quotes or control characters"
    :no_candidate => "the candidate is missing"
    :bad_mark(place) => "mark {place} isn't a capital letter or - or *"
    :wrong_length(count) => "expected {question_count} marks but found {count}"
  }
}

// `piece` is a run of whole lines.
pub fn Reporter.report_on(self, piece: [u8]) -> Part {
  question_count = @master.questions.size
  batch = sheets.scan(piece, question_count, @version_count)
  marked = @marker.mark(piece, batch.sheets)
  doubts = @checker.doubts(piece, batch.sheets, marked.scores)

  var totals = Totals { lines: batch.line_count, tally: marked.tally }
  var rows = List<u8>()
  var queries = doubts.map(
    doubt => code_query(piece, batch.sheets[doubt.sheet], marked.scores[doubt.sheet], doubt.best)
  )
  var next_doubt: Size = 0
  var answers_at = List<Size>.filled(batch.sheets.size, 0)
  rows.reserve(piece.size + 16 * batch.sheets.size + question_count)
  for at, sheet in batch.sheets {
    is_flagged = doubts.get(next_doubt)?.sheet == at
    if is_flagged { next_doubt += 1 }
    score = marked.scores[at] else {
      totals.unscored += 1
      continue
    }

    totals.scored += 1
    totals.marks_earned += score
    if is_flagged { totals.flagged += 1 }

    rows.extend(label(piece, sheet))
    rows.extend_number(score, 10)
    rows.extend(if is_flagged { ",yes," } else { ",no," })
    answers_at[at] = rows.size
    rows.grow_by(question_count + 1, '\n')
  }

  rows.grow_by(question_count, 0)
  marked.write_answers(answers_at, edit rows)
  rows.truncate(rows.size - question_count)

  for damaged in batch.damaged {
    totals.unscored += 1
    cells = ",,,,,not scored: {describe(damaged.damage, question_count)}"
    other_cells = concat([sheets.candidate_at(piece, damaged.start), cells])
    queries.push(Query { line: damaged.line, other_cells })
  }

  queries.sort_by_int(query => query.line)
  Part { score_rows: rows, totals, queries }
}

fn outcome_name(outcome: u8) -> Text {
  if outcome == marks.blank { return "blank" }
  if outcome == marks.double { return "double" }
  if outcome == marks.stray { return "stray" }
  "{Char(outcome)}"
}

// Returns `total / count` to one decimal place, or nothing if there's nothing to divide among.
fn average(total: Int, count: Int) -> Text {
  if count == 0 { return "" }
  tenths = (20 * total + count) / (2 * count)
  "{tenths / 10}.{tenths % 10}"
}

pub fn Reporter.options_csv(self, totals: Totals) -> Text {
  var csv = "question,option,right,sheets,percent\n", first: Size = 0
  for at, question in @master.questions {
    outcomes = marker.outcomes_of(question)
    for i, outcome in outcomes {
      count = totals.tally.counts[first + i]
      is_right = if i == question.key { "yes" } else { "no" }
      percent = average(100 * count, totals.scored)
      csv.add("{at + 1},{outcome_name(outcome)},{is_right},{count},{percent}\n")
    }

    first += outcomes.size
  }

  csv
}

pub fn Reporter.summary(self, totals: Totals) -> Text {
  mean =
    ", with a mean of {average(totals.marks_earned, totals.scored)} out of {@master.questions.size}"
  "{totals.scored} scored{if totals.scored > 0 { mean } else { "" }}\n"
    + "{totals.flagged} of those flagged, as another version gives at least {@checker.margin} more\n"
    + "{totals.unscored} not scored"
}
