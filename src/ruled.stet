// Applies the rulings on sheets, a batch at a time, and keeps the record of them for ruled.csv.
import ./keys { Keys }
import ./row
import ./rulings { Mistake, Problem, SheetRuling }
import ./sheets { Batch, Sheet }

// What came of a ruling. If it was applied, these are its row's cells after the line.
pub type Outcome = applied(cells: List<u8>) | refused(Problem)

// `line` is the ruling's, as the batch counts its lines.
pub fn outcome_of(
  ruling: SheetRuling,
  line: Size,
  text: [u8],
  batch: Batch,
  all_keys: Keys,
) -> Outcome {
  if batch.sheets.first_where(sheet => sheet.line == line) is some(sheet) {
    if sheets.candidate_on(text, sheet) != ruling.candidate { return :refused(:other_candidate) }
    scanned = sheets.label(text, sheet)
    index = ruling.version else return :applied(concat([scanned, "void,"]))
    score = all_keys.score<0>(index, text[sheet.marks_at..])
    return :applied(concat([scanned, "{index + 1},{score}"]))
  }

  damaged = batch.damaged.first_where(found => found.line == line) else return :refused(:no_sheet)
  if sheets.candidate_at(text[..text.size - row.lanes], damaged.start) != ruling.candidate {
    return :refused(:other_candidate)
  }

  if ruling.version is not none { return :refused(:damaged_line) }
  :applied(concat([ruling.candidate, ",,void,"]))
}

fn ruling_on(line: Int, given: [SheetRuling]) -> read SheetRuling? {
  given.first_where(ruling => ruling.line == line)
}

// Takes the void lines out of a batch, and gives the other ruled sheets their versions.
pub fn apply(given: [SheetRuling], lines_before: Size, edit batch: Batch) {
  batch.sheets = batch.sheets.filter_map(sheet => {
    ruling = ruling_on(lines_before + sheet.line, given) else return sheet
    ruling.version.map(index => Sheet { ..sheet, version: index, is_ruled: true })
  })

  batch.damaged.retain(found => ruling_on(lines_before + found.line, given) is none)
}

pub const header = "line,candidate,scanned_version,version,score\n"

// Returns the rows of ruled.csv, unless any ruling wasn't applied. `outcomes` has one for each
// ruling that the sheets reached, in the same order.
pub fn rows(given: [SheetRuling], outcomes: [Outcome]) -> List<u8> fails Mistake {
  var found = List<u8>(), mistakes = List<Mistake>()
  for at, ruling in given {
    match outcomes.get(at) {
      some(:applied(cells)) => found.append(concat(["{ruling.line + 1},", cells, "\n"]))
      some(:refused(problem)) => mistakes.push(Mistake { line: ruling.written_on, problem })
      none => mistakes.push(Mistake { line: ruling.written_on, problem: :no_such_line })
    }
  }

  if mistakes.min_by(mistake => mistake.line) is some(first) { fail first }
  found
}
