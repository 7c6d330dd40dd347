// The rows of review.csv, and the counts of the sheets that are scored, flagged and not scored.
part of report

pub const review_header = "line,candidate,version,score,best_version,best_score,reason\n"

// A row of review.csv. Its line counts from its piece's start, as pieces are read side by side.
type Query { line: Size, other_cells: List<u8> }

// `lines_before` is the number of lines in the earlier pieces, which is known once they're added
// up.
pub fn Part.review_rows(self, lines_before: Int) -> List<u8> {
  claim result == @queries.flat_map(
    query => signed_decimal(lines_before + query.line + 1) + [','] + query.other_cells + ['\n']
  )

  var rows = List<u8>()
  for query in @queries {
    rows.extend_number(lines_before + query.line + 1, 10)
    rows.push(',')
    rows.extend(query.other_cells)
    rows.push('\n')
  }

  rows
}

fn code_query(text: [u8], sheet: Sheet, score: Size?, best: Fit) -> Query {
  claim result.line == sheet.line

  fit = "{best.version + 1},{best.score}"
  cells = if score is some(earned) {
    "{earned},{fit},the version code may be wrong"
  } else {
    ",{fit},not scored: no version has this code"
  }

  Query { line: sheet.line, other_cells: concat([label(text, sheet), cells]) }
}

fn describe(damage: Damage, question_count: Size) -> Text {
  match damage {
    :shared_line => "this line may hold several sheets"
    :bad_fields => "expected three fields with no quotes or control characters"
    :no_candidate => "the candidate is missing"
    :bad_mark(place) => "mark {place} isn't a capital letter or - or *"
    :wrong_length(count) => "expected {question_count} marks but found {count}"
  }
}

fn damage_query(text: [u8], damaged: DamagedLine, question_count: Size) -> Query {
  claim result.line == damaged.line

  candidate = sheets.candidate_of_damaged_line(text, damaged)
  cells = ",,,,,not scored: {describe(damaged.damage, question_count)}"
  Query { line: damaged.line, other_cells: concat([candidate, cells]) }
}

// Returns the rows of review.csv for a batch, in the order of their lines.
fn Reporter.queries_for(
  self,
  text: [u8],
  batch: Batch,
  scores: [Size],
  doubts: [Doubt],
) -> List<Query> {
  proved require every doubt in doubts { doubt.sheet < batch.sheets.size }

  claim result.size == doubts.size + batch.damaged.size
  claim every line: Size {
    is_listed(line, result)
      == (doubts.any(doubt => batch.sheets[doubt.sheet].line == line)
        or batch.damaged.any(damaged => damaged.line == line))
  }

  var queries = doubts.map(doubt => {
    sheet = batch.sheets[doubt.sheet]
    code_query(text, sheet, sheet.version.map(_ => scores[doubt.sheet]), doubt.best)
  })

  queries.append(batch.damaged.map(damaged => damage_query(text, damaged, @master.questions.size)))
  queries.sort_by(query => query.line)
  queries
}

// Adds the totals and the reviews of a batch to the part, and returns which sheets are in doubt.
fn Reporter.review<known>(
  self,
  text: [u8],
  batch: Batch,
  scores: [Size],
  edit part: Part,
) -> List<Bool> {
  proved require @marker.suits(known)
  proved require keys.are_scores(scores, @all_keys.printed, text, batch.sheets)

  claim result.size == batch.sheets.size
  claim every at, sheet in batch.sheets { result[at] == @doubts(text, sheet) }
  claim part.buffer == old part.buffer and part.rows_size == old part.rows_size
  claim identical(part.roll, old part.roll)
  claim part.ruling_offset == old part.ruling_offset and part.outcomes == old part.outcomes
  claim @has_counted(text, batch.sheets, batch.damaged.size, old part.totals, part.totals)
  claim @has_listed(
    text,
    batch.sheets,
    batch.damaged.map(found => found.line),
    old part.queries,
    part.queries,
  )

  doubts = @checker.doubts<known>(@all_keys, text, batch.sheets, scores)
  var flags = List.filled(batch.sheets.size, false), uncoded = 0
  for done, doubt in doubts {
    invariant every at, flag in flags {
      flag == any i in 0..done { doubts[i].sheet == at }
    }

    invariant flags.count(flag => flag) == done
    invariant uncoded == flagged_uncoded(flags, batch.sheets, batch.sheets.size)

    proof one_more_flag(flags, batch.sheets, doubt.sheet, batch.sheets.size)
    flags[doubt.sheet] = true
    if batch.sheets[doubt.sheet].version is none { uncoded += 1 }
  }

  prove flags == batch.sheets.map(sheet => @doubts(text, sheet))
  prove doubts.size == batch.sheets.count(sheet => @doubts(text, sheet))
  prove every n in 0..=batch.sheets.size {
    flagged_uncoded(flags, batch.sheets, n)
      == batch.sheets[..n].count(sheet => sheet.version is none)
  }

  edit totals = part.totals
  totals.marks_earned += scores.sum()
  totals.scored += batch.sheets.size - uncoded
  totals.flagged += doubts.size - uncoded
  totals.unscored += uncoded + batch.damaged.size
  part.queries.append(@queries_for(text, batch, scores, doubts))
  flags
}

// The number of sheets before `end` that have their flag set, and no version.
spec fn flagged_uncoded(flags: [Bool], batch: [Sheet], end: Int) -> Int {
  range_list(0, end)
    .count(at => flags.get(at) == true and batch.get(at) is some(sheet) and sheet.version is none)
}

proof fn one_more_flag(flags: [Bool], batch: [Sheet], at: Size, end: Size) {
  require at < flags.size, flags.size == batch.size, not flags[at]
  decreases end

  claim flagged_uncoded(flags.with_item_at(at, true), batch, end)
    == flagged_uncoded(flags, batch, end) + Int(at < end and batch[at].version is none)

  if end > 0 { one_more_flag(flags, batch, at, end - 1) }
}
