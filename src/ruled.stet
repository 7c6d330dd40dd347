// Applies the rulings on sheets, a batch at a time, and keeps the record of them for ruled.csv.
// A batch has its own numbers for its lines, and `offset` is what turns those into the rulings'.
import ./keys { Keys }
import ./rulings { Mistake, Problem, SheetRuling }
import ./sheets { Batch, Sheet }
import ./source

// What came of a ruling. If it was applied, these are its row's cells after the line.
pub type Outcome = applied(cells: List<u8>) | refused(Problem)

// Whether this line is a sheet of the ruling's candidate, or is damaged and is to be voided.
pub spec fn fits(ruling: SheetRuling, line: Int, text: [u8], batch: Batch) -> Bool {
  (any sheet in batch.sheets {
    sheet.line == line and source.has_candidate(text, sheet.start, ruling.candidate)
  }) or (ruling.version is none and any damaged in batch.damaged { damaged.line == line })
}

// `line` is the ruling's, as the batch counts its lines.
pub fn outcome_of(
  ruling: SheetRuling,
  line: Size,
  text: [u8],
  batch: Batch,
  all_keys: Keys,
) -> Outcome {
  require if ruling.version is some(index) { index < all_keys.version_count }

  claim if result is :applied(_) { fits(ruling, line, text, batch) }

  if batch.sheets.first_where(sheet => sheet.line == line) is some(sheet) {
    if sheets.candidate_of_sheet(text, sheet) != ruling.candidate {
      return :refused(:other_candidate)
    }

    scanned = sheets.label(text, sheet)
    index = ruling.version else return :applied(concat([scanned, "void,"]))
    score = all_keys.score<0>(index, text[sheet.marks_at..])
    return :applied(concat([scanned, "{index + 1},{score}"]))
  }

  damaged = batch.damaged.first_where(found => found.line == line) else return :refused(:no_sheet)
  if sheets.candidate_of_damaged_line(text, damaged) != ruling.candidate {
    return :refused(:other_candidate)
  }

  if ruling.version is not none { return :refused(:damaged_line) }
  :applied(concat([ruling.candidate, ",,void,"]))
}

fn ruling_on(line: Int, given: [SheetRuling]) -> read SheetRuling? {
  given.first_where(ruling => ruling.line == line)
}

// What the rulings leave of a sheet. It depends on no ruling but the one on its own line.
pub spec fn after_ruling(sheet: Sheet, given: [SheetRuling], offset: Int) -> Sheet? {
  ruling = rulings.on_line(offset + sheet.line, given) else return sheet
  index = ruling.version else return none
  Sheet { ..sheet, version: index, is_ruled: true }
}

pub spec fn sheets_left(found: [Sheet], given: [SheetRuling], offset: Int) -> List<Sheet> {
  opaque

  claim every sheet in result {
    any scanned in found { after_ruling(scanned, given, offset) == sheet }
  }

  found.filter_map(sheet => after_ruling(sheet, given, offset))
}

pub spec fn lines_left(damaged: [Size], given: [SheetRuling], offset: Int) -> List<Size> {
  opaque

  damaged.filter(line => rulings.on_line(offset + line, given) is none)
}

pub proof fn what_is_left_joins(
  scanned: source.Source,
  from: Size,
  middle: Size,
  to: Size,
  given: [SheetRuling],
  offset: Int,
) {
  require from <= middle <= to

  claim sheets_left(scanned.sheets(from, to), given, offset)
    == sheets_left(scanned.sheets(from, middle), given, offset)
      + sheets_left(scanned.sheets(middle, to), given, offset)
  claim lines_left(scanned.damaged_lines(from, to), given, offset)
    == lines_left(scanned.damaged_lines(from, middle), given, offset)
      + lines_left(scanned.damaged_lines(middle, to), given, offset)

  source.lines_join(scanned, from, middle, to)
}

// Rulings on other lines make no difference. This is rule 11 of NOTES.md.
pub proof fn only_own_rulings_matter(
  found: [Sheet],
  damaged: [Size],
  first: [SheetRuling],
  second: [SheetRuling],
  offset: Int,
) {
  require every sheet in found {
    rulings.on_line(offset + sheet.line, first) == rulings.on_line(offset + sheet.line, second)
  }

  require every line in damaged {
    rulings.on_line(offset + line, first) == rulings.on_line(offset + line, second)
  }

  claim sheets_left(found, first, offset) == sheets_left(found, second, offset)
  claim lines_left(damaged, first, offset) == lines_left(damaged, second, offset)
}

// Takes the void lines out of a batch, and gives the other ruled sheets their versions.
pub fn apply(given: [SheetRuling], offset: Size, edit batch: Batch) {
  claim batch == Batch { ..old batch, sheets: batch.sheets, damaged: batch.damaged }
  claim batch.sheets == sheets_left(old batch.sheets, given, offset)
  claim batch.damaged.map(found => found.line)
    == lines_left((old batch).damaged.map(found => found.line), given, offset)

  batch.sheets = batch.sheets.filter_map(sheet => {
    ruling = ruling_on(offset + sheet.line, given) else return sheet
    ruling.version.map(index => Sheet { ..sheet, version: index, is_ruled: true })
  })

  batch.damaged.retain(found => ruling_on(offset + found.line, given) is none)
}

pub const header = "line,candidate,scanned_version,version,score\n"

// Returns the rows of ruled.csv, unless any ruling wasn't applied. `outcomes` has one for each
// ruling that the sheets reached, in the same order.
pub fn rows(given: [SheetRuling], outcomes: [Outcome]) -> List<u8> fails Mistake {
  claim succeeds == every at in 0..given.size { outcomes.get(at) is some(:applied(_)) }

  var found = List<u8>(), mistakes = List<Mistake>()
  for at, ruling in given {
    match outcomes.get(at) {
      some(:applied(cells)) => found.append(concat(["{ruling.line + 1},", cells, "\n"]))
      some(:refused(problem)) => mistakes.push(Mistake { line: ruling.written_on, problem })
      none => mistakes.push(Mistake { line: ruling.written_on, problem: :no_such_line })
    }
  }

  if mistakes.min_by(mistake => mistake.line) is some(first) { fail first }
  found
}
