// What the reports have to say about a run of lines. `Reporter.report_on` claims `has_reported`,
// and the lemmas at the end say what that means for a candidate.
part of report

spec fn Reporter.can_read(self, text: [u8], sheet: Sheet) -> Bool {
  source.is_readable(sheet, text, @master.questions.size, @all_keys.version_count)
}

spec fn Reporter.doubts(self, text: [u8], sheet: Sheet) -> Bool {
  suspects.is_in_doubt(sheet, text, @all_keys.printed, @checker.margin)
}

spec fn cells_for(score: Int, is_flagged: Bool) -> [u8] {
  signed_decimal(score) + if is_flagged { ",yes,".bytes } else { ",no,".bytes }
}

// A sheet's candidate and code are as they were scanned, unless a ruling gave it its version.
spec fn label_for(text: [u8], sheet: Sheet) -> [u8] {
  require sheet.start <= sheet.marks_at <= text.size

  if sheet.is_ruled and sheet.version is some(index) {
    text[sheet.start..source.find_from(text, sheet.start, ',')]
      + [',']
      + signed_decimal(index + 1)
      + [',']
  } else {
    text[sheet.start..sheet.marks_at]
  }
}

// A sheet's row of scores.csv. Its score and answers are the plain marking's, by the code in that
// row alone. A doubt changes nothing but the flag.
spec fn Reporter.row_for(self, text: [u8], sheet: Sheet) -> List<u8> {
  opaque

  index = sheet.version else return []
  if not @can_read(text, sheet) { return [] }
  answers = marks.unscramble(@versions[index], text[sheet.marks_at..][..@master.questions.size])
  cells = cells_for(marks.right_count(@rulings.scheme, answers), @doubts(text, sheet))
  label_for(text, sheet) + cells + answers + ['\n']
}

// What the search for repeats is given of a sheet: its line and first field, if it's scored.
spec fn enrolled(text: [u8], sheet: Sheet) -> List<Scored> {
  opaque

  if sheet.version is none or sheet.start > text.size { return [] }
  [
    Scored {
      line: sheet.line,
      candidate: text[sheet.start..source.find_from(text, sheet.start, ',')],
    },
  ]
}

spec fn is_listed(line: Size, queries: [Query]) -> Bool {
  any query in queries { query.line == line }
}

// Whether review.csv has gained just the damaged lines, and the lines of the sheets in doubt.
spec fn Reporter.has_listed(
  self,
  text: [u8],
  found: [Sheet],
  damaged: [Size],
  was: [Query],
  now: [Query],
) -> Bool {
  now.size == was.size + found.count(sheet => @doubts(text, sheet)) + damaged.size
    and every line: Size {
      is_listed(line, now)
        == (is_listed(line, was)
          or damaged.has(line)
          or any sheet in found { sheet.line == line and @doubts(text, sheet) })
    }
}

// Whether the totals have grown by just these sheets and this many damaged lines.
spec fn Reporter.has_counted(
  self,
  text: [u8],
  found: [Sheet],
  damaged_count: Int,
  was: Totals,
  now: Totals,
) -> Bool {
  uncoded = found.count(sheet => sheet.version is none)
  now.scored == was.scored + found.size - uncoded
    and now.unscored == was.unscored + uncoded + damaged_count
    and now.flagged == was.flagged + found.count(sheet => @doubts(text, sheet)) - uncoded
}

// The lines of a text that ends in padding, numbered from `first_line`.
spec fn Reporter.lines_in(self, text: [u8], first_line: Size) -> Source {
  require padding <= text.size <= 1 << 56

  Source {
    text: text[..text.size - padding],
    first_line,
    question_count: @master.questions.size,
    version_count: @all_keys.version_count,
  }
}

// Whether a part has gained just what these sheets and damaged lines call for.
spec fn Reporter.has_gained(
  self,
  text: [u8],
  found: [Sheet],
  damaged: [Size],
  was: Part,
  now: Part,
) -> Bool {
  opaque

  now.ruling_offset == was.ruling_offset
    and now.score_rows() == was.score_rows() + found.flat_map(sheet => @row_for(text, sheet))
    and @has_listed(text, found, damaged, was.queries, now.queries)
    and @has_counted(text, found, damaged.size, was.totals, now.totals)
    and if @finds_repeats {
      now.roll.sheets == was.roll.sheets + found.flat_map(sheet => enrolled(text, sheet))
    }
}

proof fn gains_join(
  reporter: Reporter,
  text: [u8],
  found: [Sheet],
  damaged: [Size],
  more_found: [Sheet],
  more_damaged: [Size],
  first: Part,
  middle: Part,
  last: Part,
) {
  require reporter.has_gained(text, found, damaged, first, middle)
  require reporter.has_gained(text, more_found, more_damaged, middle, last)

  claim reporter.has_gained(text, found + more_found, damaged + more_damaged, first, last)
}

// Whether a part has gained just what the text's lines before `line_count` call for, once the
// rulings on them are applied.
spec fn Reporter.has_added(self, text: [u8], line_count: Size, was: Part, now: Part) -> Bool {
  require padding <= text.size <= 1 << 56

  (scanned, given) = (@lines_in(text, was.totals.lines), @rulings.on_sheets)
  found = ruled.sheets_left(scanned.sheets(was.totals.lines, line_count), given, was.ruling_offset)
  damaged =
    ruled.lines_left(scanned.damaged_lines(was.totals.lines, line_count), given, was.ruling_offset)
  @has_gained(text, found, damaged, was, now)
}

// The same, for all of its lines.
spec fn Reporter.has_reported(self, text: [u8], was: Part, now: Part) -> Bool {
  require padding <= text.size <= 1 << 56

  @lines_in(text, was.totals.lines).start_of(now.totals.lines) >= text.size - padding
    and @has_added(text, now.totals.lines, was, now)
}

// Whichever version a candidate sat, their row has just what they chose, and what that earns. This
// is rules 1 and 3 of NOTES.md, as a choice may be a blank or a double mark.
pub proof fn row_depends_only_on_choices(
  reporter: Reporter,
  text: [u8],
  sheet: Sheet,
  sat: Size,
  choices: [u8],
) {
  spec master = reporter.master

  require sheet.version == sat, reporter.can_read(text, sheet)
  require marks.is_sheet_for(
    choices,
    reporter.versions[sat],
    text[sheet.marks_at..][..master.questions.size],
  )

  claim reporter.row_for(text, sheet)
    == label_for(text, sheet)
      + cells_for(marks.right_count(reporter.rulings.scheme, choices), reporter.doubts(text, sheet))
      + choices
      + ['\n']

  marks.choices_come_back(
    master,
    choices,
    reporter.versions[sat],
    text[sheet.marks_at..][..master.questions.size],
  )
}

// Every sheet has a row, is in doubt and so is listed, or is voided by a ruling on its own line.
// This is rule 5 of NOTES.md.
pub proof fn no_sheet_goes_missing(
  reporter: Reporter,
  text: [u8],
  from: Size,
  to: Size,
  offset: Size,
) {
  spec given = reporter.rulings.on_sheets

  require padding <= text.size <= 1 << 56

  claim every scanned in reporter.lines_in(text, from).sheets(from, to) {
    if ruled.after_ruling(scanned, given, offset) is some(sheet) {
      reporter.can_read(text, sheet)
        and if sheet.version is none {
          reporter.doubts(text, sheet)
        } else {
          reporter.row_for(text, sheet).size > 0
        }
    } else {
      any ruling in given {
        ruling.line == offset + scanned.line and ruling.version is none
      }
    }
  }
}

// A sheet that no ruling names stays as it was scanned, and one that's given a version is never in
// doubt. This is rule 4 of NOTES.md.
pub proof fn only_a_ruling_changes_a_sheet(
  reporter: Reporter,
  text: [u8],
  scanned: Sheet,
  offset: Size,
) {
  spec given = reporter.rulings.on_sheets
  spec left = ruled.after_ruling(scanned, given, offset)

  claim if every ruling in given { ruling.line != offset + scanned.line } { left == scanned }
  claim every ruling in given {
    if ruling.line == offset + scanned.line {
      if left is some(sheet) {
        sheet.version == ruling.version and not reporter.doubts(text, sheet)
      } else {
        ruling.version is none
      }
    }
  }
}
