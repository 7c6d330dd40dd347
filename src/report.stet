// Turns pieces of a scanner's output into the rows of the reports.
part report_rules

import cpu/simd512
import ./exam { Exam }
import ./keys { Fit, Keys }
import ./marker { Counters, Marker, Tally }
import ./marks
import ./repeats { Roll, Scored }
import ./row { lanes }
import ./ruled { Outcome }
import ./rulings { Rulings }
import ./scheme
import ./sheets { Batch, Damage, DamagedLine, Sheet, candidate_on, label }
import ./source { Source }
import ./suspects { Checker, Doubt, Margin }
import ./version { Version }

pub const scores_header = "candidate,version,score,flagged,answers\n"
pub const review_header = "line,candidate,version,score,best_version,best_score,reason\n"

// The bytes that have to follow a text's last line, since lines are read a row at a time.
pub const padding = lanes

// A batch's lines and its rows of scores.csv stay in a core's nearest cache.
const batch_lines = 128

// The score and flag cells of a row, such as `87,no,`. They're always copied as 32 bytes.
type Cells { bytes: [u8; 32], size: u8 }

spec fn Cells.show(self, score: Int, is_flagged: Bool) -> Bool {
  @size <= 32 and @bytes[..@size] == cells_for(score, is_flagged)
}

fn Cells.new(score: Size, is_flagged: Bool) -> Cells {
  claim result.show(score, is_flagged)

  text = "{score},{if is_flagged { "yes" } else { "no" }},"
  var bytes = [u8(0); 32]
  bytes[..text.size].copy_from(text)
  Cells { bytes, size: u8(text.size) }
}

// `cells` has those for each score, first without a flag and then with one.
pub type Reporter {
  master: Exam,
  pub readonly rulings: Rulings,
  versions: ProofOnly<List<Version>>,
  marker: Marker,
  all_keys: Keys,
  checker: Checker,
  cells: List<Cells>,
  pub readonly finds_repeats: Bool,
}
  claim every printed in @versions { version.is_fair(printed, @master) }
  claim @all_keys.printed.size == @versions.size
  claim every at, key in @all_keys.printed { @rulings.scheme.has_key(key, @versions[at]) }
  claim every ruling in @rulings.on_sheets {
    if ruling.version is some(index) { index < @versions.size }
  }
  claim @all_keys.question_count == @master.questions.size
  claim every i, cells in @cells { cells.show(i / 2, i % 2 == 1) }
  claim @checker.printed == @all_keys.printed
  claim @marker.question_count == @master.questions.size and @marker.versions == @versions

pub fn Reporter.new(
  master: Exam,
  versions: [Version],
  take given: Rulings,
  margin: Margin,
  finds_repeats: Bool = true,
) -> Reporter {
  proved require every printed in versions { version.is_fair(printed, master) }
  require every ruling in given.on_sheets {
    if ruling.version is some(index) { index < versions.size }
  }

  claim result.master == master and result.versions == versions and result.checker.margin == margin
  claim result.rulings == given

  keys = versions.map(printed => given.scheme.key_for(printed))
  Reporter {
    master,
    rulings: given,
    versions: proof_only(versions),
    marker: Marker.new(master, versions),
    all_keys: Keys.new(keys),
    checker: Checker.new(keys, margin),
    cells: List.filled_by(2 * master.questions.size + 2, i => Cells.new(i / 2, i % 2 == 1)),
    finds_repeats,
  }
}

// Flagged and repeated sheets are among the scored ones too. Repeats are only counted at the end.
pub data Totals {
  lines: Size = 0,
  scored: Int = 0,
  flagged: Int = 0,
  unscored: Int = 0,
  repeated: Int = 0,
  marks_earned: Int = 0,
  tally: Tally,
}

pub fn Reporter.empty_totals(self) -> Totals { Totals { tally: @marker.empty_tally() } }

pub fn Totals.add(edit self, other: Totals) {
  @lines += other.lines
  @scored += other.scored
  @flagged += other.flagged
  @unscored += other.unscored
  @repeated += other.repeated
  @marks_earned += other.marks_earned
  @tally.add(other.tally)
}

// A row of review.csv. Its line counts from its piece's start, as pieces are read side by side.
type Query { line: Size, other_cells: List<u8> }

// What one piece of the input adds to the reports. Its rows of scores.csv are the first `rows_size`
// bytes of `buffer`, and `roll` has its scored sheets, if the reporter finds repeats. `outcomes`
// has what came of each ruling on its lines. Only those rulings need `lines_before`.
pub type Part {
  lines_before: Size,
  pub readonly outcomes: List<Outcome>,
  pub readonly totals: Totals,
  pub readonly roll: Roll,
  queries: List<Query>,
  buffer: List<u8>,
  rows_size: Size,
}
  claim @rows_size <= @buffer.size

// `buffer` is one to use again, and may hold anything.
pub fn Reporter.empty_part(self, take buffer: List<u8>, lines_before: Size = 0) -> Part {
  Part {
    lines_before,
    outcomes: [],
    totals: @empty_totals(),
    roll: Roll.new(),
    queries: [],
    buffer,
    rows_size: 0,
  }
}

pub fn Part.into_buffer(take self) -> List<u8> { take @buffer }

pub fn Part.score_rows(self) -> [u8] { @buffer[..@rows_size] }

pub fn Part.review_rows(self, lines_before: Int) -> List<u8> {
  claim result == @queries.flat_map(
    query => signed_decimal(lines_before + query.line + 1) + [','] + query.other_cells + ['\n']
  )

  var rows = List<u8>()
  for query in @queries {
    rows.extend_number(lines_before + query.line + 1, 10)
    rows.push(',')
    rows.extend(query.other_cells)
    rows.push('\n')
  }

  rows
}

fn code_query(text: [u8], sheet: Sheet, score: Size?, best: Fit) -> Query {
  claim result.line == sheet.line

  fit = "{best.version + 1},{best.score}"
  cells = if score is some(earned) {
    "{earned},{fit},the version code may be wrong"
  } else {
    ",{fit},not scored: no version has this code"
  }

  Query { line: sheet.line, other_cells: concat([label(text, sheet), cells]) }
}

fn describe(damage: Damage, question_count: Size) -> Text {
  match damage {
    :shared_line => "this line may hold several sheets"
    :bad_fields => "expected three fields with no quotes or control characters"
    :no_candidate => "the candidate is missing"
    :bad_mark(place) => "mark {place} isn't a capital letter or - or *"
    :wrong_length(count) => "expected {question_count} marks but found {count}"
  }
}

fn damage_query(text: [u8], damaged: DamagedLine, question_count: Size) -> Query {
  claim result.line == damaged.line

  candidate = sheets.candidate_at(text[..text.size - padding], damaged.start)
  cells = ",,,,,not scored: {describe(damaged.damage, question_count)}"
  Query { line: damaged.line, other_cells: concat([candidate, cells]) }
}

// Writes a sheet's candidate and its ruled code at `from`, and returns their size.
fn write_ruled_label(text: [u8], sheet: Sheet, index: Size, from: Size, edit rows: [u8]) -> Size {
  proved require sheet.is_ruled, sheet.version == index, sheet.start <= sheet.marks_at <= text.size

  claim from + result <= rows.size
    and rows[..from + result] == (old rows)[..from] + label_for(text, sheet)

  written = concat([candidate_on(text, sheet), ",{index + 1},"])
  rows[from..][..written.size].copy_from(written)
  written.size
}

// Writes a sheet's row of scores.csv at `from`, and returns where it ends. Each part of the row is
// copied in whole vectors, and the next part is written over the excess.
inline fn Reporter.write_row<known>(
  self,
  text: [u8],
  sheet: Sheet,
  index: Size,
  cells: Cells,
  from: Size,
  edit rows: [u8],
  edit counters: Counters,
) -> Size {
  proved require @marker.suits(known), sheet.version == index, @can_read(text, sheet)
  proved require cells.show(
    marks.matches(@all_keys.printed[index], text[sheet.marks_at..]),
    @doubts(text, sheet),
  )

  claim result <= rows.size and rows[..result] == (old rows)[..from] + @row_for(text, sheet)

  spec earlier = rows[..min(from, rows.size)]
  question_count = @master.questions.size
  var label_size = sheet.marks_at - sheet.start
  if sheet.is_ruled {
    label_size = write_ruled_label(text, sheet, index, from, edit rows)
  } else if label_size <= lanes {
    row.store(row.load(text, sheet.start), edit rows, from)
  } else {
    rows[from..][..label_size].copy_from(label(text, sheet))
  }

  cells_at = from + label_size
  prove rows[..cells_at] == earlier + label_for(text, sheet)
  spec labeled = rows[..cells_at]
  rows[cells_at..][..32].copy_from(cells.bytes)

  answers_at = cells_at + cells.size
  prove rows[..answers_at] == labeled + cells.bytes[..cells.size]
  spec scored = rows[..answers_at]
  @marker.unscramble<known>(index, text[sheet.marks_at..], edit rows[answers_at..], edit counters)

  spec marked = text[sheet.marks_at..][..question_count]
  spec answers = rows[answers_at..][..question_count]
  prove marks.are_marks(marked)
  proof marks.answers_are_unique(@master, @versions[index], marked, answers)
  proof marks.key_counts_right_answers(
    @master,
    @rulings.scheme,
    @versions[index],
    @all_keys.printed[index],
    marked,
    answers,
  )
  prove marks.matches(@all_keys.printed[index], marked)
    == marks.matches(@all_keys.printed[index], text[sheet.marks_at..])
  rows[answers_at + question_count] = '\n'
  prove rows[..answers_at + question_count + 1] == scored + answers + ['\n']
  answers_at + question_count + 1
}

// Writes a row for each sheet that has a version, and returns the size of those rows.
simd fn Reporter.write_rows<known>(
  self,
  text: [u8],
  batch: [Sheet],
  scores: [Size],
  flags: [Bool],
  edit rows: [u8],
  edit counters: Counters,
) -> Size {
  require scores.size == batch.size, flags.size == batch.size, batch.size <= marker.most_counted
  proved require @marker.suits(known), keys.are_scores(scores, @all_keys.printed, text, batch)
  proved require every at, sheet in batch {
    @can_read(text, sheet) and flags[at] == @doubts(text, sheet)
  }

  claim result <= rows.size and rows[..result] == batch.flat_map(sheet => @row_for(text, sheet))

  simd512.enable()
  var end: Size = 0
  for at, sheet in batch {
    invariant end <= rows.size and rows[..end] == batch[..at].flat_map(done => @row_for(text, done))

    index = sheet.version else continue
    cells = @cells[2 * scores[at] + Int(flags[at])]
    end = @write_row<known>(text, sheet, index, cells, end, edit rows, edit counters)
  }

  end
}

// Returns the rows of review.csv for a batch, in the order of their lines.
fn Reporter.queries_for(
  self,
  text: [u8],
  batch: Batch,
  scores: [Size],
  doubts: [Doubt],
) -> List<Query> {
  proved require every doubt in doubts { doubt.sheet < batch.sheets.size }

  claim result.size == doubts.size + batch.damaged.size
  claim every line: Size {
    is_listed(line, result)
      == (doubts.any(doubt => batch.sheets[doubt.sheet].line == line)
        or batch.damaged.any(damaged => damaged.line == line))
  }

  var queries = doubts.map(doubt => {
    sheet = batch.sheets[doubt.sheet]
    code_query(text, sheet, sheet.version.map(_ => scores[doubt.sheet]), doubt.best)
  })

  queries.append(batch.damaged.map(damaged => damage_query(text, damaged, @master.questions.size)))
  queries.sort_by(query => query.line)
  queries
}

// Adds the totals and the reviews of a batch to the part, and returns which sheets are in doubt.
fn Reporter.review<known>(
  self,
  text: [u8],
  batch: Batch,
  scores: [Size],
  edit part: Part,
) -> List<Bool> {
  proved require @marker.suits(known)
  proved require keys.are_scores(scores, @all_keys.printed, text, batch.sheets)

  claim result.size == batch.sheets.size
  claim every at, sheet in batch.sheets { result[at] == @doubts(text, sheet) }
  claim part.buffer == old part.buffer and part.rows_size == old part.rows_size
  claim identical(part.roll, old part.roll)
  claim part.lines_before == old part.lines_before and part.outcomes == old part.outcomes
  claim @has_counted(text, batch.sheets, batch.damaged.size, old part.totals, part.totals)
  claim @has_listed(
    text,
    batch.sheets,
    batch.damaged.map(found => found.line),
    old part.queries,
    part.queries,
  )

  doubts = @checker.doubts<known>(@all_keys, text, batch.sheets, scores)
  var flags = List.filled(batch.sheets.size, false), uncoded = 0
  for done, doubt in doubts {
    invariant every at, flag in flags {
      flag == any i in 0..done { doubts[i].sheet == at }
    }

    invariant flags.count(flag => flag) == done
    invariant uncoded == flagged_uncoded(flags, batch.sheets, batch.sheets.size)

    proof one_more_flag(flags, batch.sheets, doubt.sheet, batch.sheets.size)
    flags[doubt.sheet] = true
    if batch.sheets[doubt.sheet].version is none { uncoded += 1 }
  }

  prove flags == batch.sheets.map(sheet => @doubts(text, sheet))
  prove doubts.size == batch.sheets.count(sheet => @doubts(text, sheet))
  prove every n in 0..=batch.sheets.size {
    flagged_uncoded(flags, batch.sheets, n)
      == batch.sheets[..n].count(sheet => sheet.version is none)
  }

  edit totals = part.totals
  totals.marks_earned += scores.sum()
  totals.scored += batch.sheets.size - uncoded
  totals.flagged += doubts.size - uncoded
  totals.unscored += uncoded + batch.damaged.size
  part.queries.append(@queries_for(text, batch, scores, doubts))
  flags
}

// The number of sheets before `end` that have their flag set, and no version.
spec fn flagged_uncoded(flags: [Bool], batch: [Sheet], end: Int) -> Int {
  range_list(0, end)
    .count(at => flags.get(at) == true and batch.get(at) is some(sheet) and sheet.version is none)
}

proof fn one_more_flag(flags: [Bool], batch: [Sheet], at: Size, end: Size) {
  require at < flags.size, flags.size == batch.size, not flags[at]
  decreases end

  claim flagged_uncoded(flags.with_item_at(at, true), batch, end)
    == flagged_uncoded(flags, batch, end) + Int(at < end and batch[at].version is none)

  if end > 0 { one_more_flag(flags, batch, at, end - 1) }
}

// Adds the sheets that are scored to the roll.
fn enroll(text: [u8], batch: [Sheet], edit roll: Roll) {
  claim roll.sheets == old roll.sheets + batch.flat_map(sheet => enrolled(text, sheet))

  for at, sheet in batch {
    invariant roll.sheets == old roll.sheets + batch[..at].flat_map(done => enrolled(text, done))

    if sheet.version is not none { roll.add(sheet.line, candidate_on(text, sheet)) }
  }
}

// Adds what comes of each ruling on the batch's lines to the part, and applies them to the batch.
fn Reporter.rule_on(self, text: [u8], edit batch: Batch, edit part: Part) {
  proved require every sheet in batch.sheets { batch.from_line <= sheet.line < batch.line_count }
  proved require every found in batch.damaged { batch.from_line <= found.line < batch.line_count }

  claim identical(part, Part { ..old part, outcomes: part.outcomes })
  claim batch == Batch { ..old batch, sheets: batch.sheets, damaged: batch.damaged }
  claim batch.sheets == ruled.sheets_left(old batch.sheets, @rulings.on_sheets, part.lines_before)
  claim batch.damaged.map(found => found.line) == ruled.lines_left(
    (old batch).damaged.map(found => found.line),
    @rulings.on_sheets,
    part.lines_before,
  )

  offset = part.lines_before
  given = @rulings.on_lines(offset + batch.from_line, offset + batch.line_count)
  proof ruled.only_own_rulings_matter(
    batch.sheets,
    batch.damaged.map(found => found.line),
    given,
    @rulings.on_sheets,
    offset,
  )
  if given.is_empty() { return }

  part.outcomes.append(
    given.map(ruling => ruled.outcome_of(ruling, ruling.line - offset, text, batch, @all_keys))
  )

  ruled.apply(given, offset, edit batch)
}

fn Reporter.report_batch<known>(
  self,
  text: [u8],
  batch: Batch,
  edit part: Part,
  edit counters: Counters,
) {
  proved require @marker.suits(known), every sheet in batch.sheets { @can_read(text, sheet) }

  claim @has_gained(text, batch.sheets, batch.damaged.map(found => found.line), old part, part)

  scores = @all_keys.scores<known>(text, batch.sheets)
  flags = @review<known>(text, batch, scores, edit part)
  edit rows = part.buffer[part.rows_size..]
  part.rows_size += @write_rows<known>(text, batch.sheets, scores, flags, edit rows, edit counters)
  part.totals.tally.drain(edit counters)
  if @finds_repeats { enroll(text, batch.sheets, edit part.roll) }
}

fn Reporter.report_with<known>(self, text: [u8], edit part: Part) {
  proved require @marker.suits(known), text.size >= padding

  claim @has_reported(text, old part, part)

  question_count = @master.questions.size
  lines = text[..text.size - padding]

  // A sheet has at least three bytes besides its marks. It gains its cells, and perhaps a ruled
  // code and a newline.
  most_growth = Int(@cells[2 * question_count + 1].size) + "{@all_keys.version_count}".size + 1
  room = lines.size + lines.size / (question_count + 3) * most_growth + lanes
  part.buffer.grow_to(part.rows_size + room, 0)

  first_line = part.totals.lines
  spec scanned = @lines_in(text, first_line)
  var batch = Batch { first_line, from_line: first_line, line_count: first_line }
  var counters = @marker.empty_counters()
  while batch.scan<known>(lines, batch_lines, question_count, @all_keys.version_count) {
    invariant batch.is_in(scanned) and @has_added(text, batch.line_count, old part, part)

    proof ruled.what_is_left_joins(
      scanned, first_line, batch.from_line, batch.line_count, @rulings.on_sheets, part.lines_before,
    )
    @rule_on(text, edit batch, edit part)
    spec before = part
    @report_batch<known>(text, batch, edit part, edit counters)
    proof gains_join(
      self,
      text,
      ruled.sheets_left(
        scanned.sheets(first_line, batch.from_line),
        @rulings.on_sheets,
        part.lines_before,
      ),
      ruled.lines_left(
        scanned.damaged_lines(first_line, batch.from_line),
        @rulings.on_sheets,
        part.lines_before,
      ),
      batch.sheets,
      batch.damaged.map(found => found.line),
      old part,
      before,
      part,
    )
  }

  part.totals.lines = batch.line_count
}

// Adds a piece's next lines to its part. `text` has whole lines, and then `padding` bytes of
// anything.
pub fn Reporter.report_on(self, text: [u8], edit part: Part) {
  require text.size >= padding

  claim @has_reported(text, old part, part)

  match @marker.known_rows() {
    1 => @report_with<1>(text, edit part)
    2 => @report_with<2>(text, edit part)
    else => @report_with<0>(text, edit part)
  }
}

fn outcome_name(outcome: u8) -> Text {
  if outcome == marks.blank { return "blank" }
  if outcome == marks.double { return "double" }
  if outcome == marks.stray { return "stray" }
  "{Char(outcome)}"
}

fn verdict_on(entry: scheme.Entry, outcome: u8) -> Str {
  if entry.is_withdrawn() { return "withdrawn" }
  if not marks.earns_mark(entry, outcome) { return "no" }
  if entry.is_credited { "credited" } else { "yes" }
}

// Returns `total / count` to one decimal place, or nothing if there's nothing to divide among.
fn average(total: Int, count: Int) -> Text {
  if count == 0 { return "" }
  tenths = (20 * total + count) / (2 * count)
  "{tenths / 10}.{tenths % 10}"
}

pub fn Reporter.options_csv(self, totals: Totals) -> Text {
  var csv = "question,option,right,sheets,percent\n"
  for at, question in @master.questions {
    counts = @marker.counts_of(totals.tally, at, question.options.size, totals.scored)
    for i, outcome in marker.outcomes_of(question) {
      count = counts[i]
      is_right = verdict_on(@rulings.scheme.questions[at], outcome)
      percent = average(100 * count, totals.scored)
      csv.add("{at + 1},{outcome_name(outcome)},{is_right},{count},{percent}\n")
    }
  }

  csv
}

// Unlike `with_noun`, this puts no commas in the number, as the summary's others have none.
fn counted(count: Int, noun: Str) -> Text { "{count} {noun}{if count == 1 { "" } else { "s" }}" }

pub fn Reporter.summary(self, totals: Totals) -> Text {
  mean = ", with a mean of {average(totals.marks_earned, totals.scored)} out of {@rulings.scheme.full_marks()}"
  var lines = "{totals.scored} scored{if totals.scored > 0 { mean } else { "" }}\n"
    + "{totals.flagged} of those flagged, as another version gives at least {@checker.margin} more\n"
    + "{totals.unscored} not scored"
  if totals.repeated > 0 { lines.add("\n{totals.repeated} repeated") }
  if @rulings.count is some(count) {
    void = @rulings.on_sheets.count(ruling => ruling.version is none)
    lines.add("\n{counted(count, "ruling")} applied, {counted(void, "sheet")} void")
  }

  lines
}
