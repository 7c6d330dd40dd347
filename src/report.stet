// Takes a piece of a scanner's output, a batch of lines at a time, through the rulings and the
// marking, and collects what it adds to the reports. The files that are named below each write one
// report, except report_rules.stet, which says what the reports have to hold.
part report_options, report_review, report_rules, report_scores, report_summary

import cpu/simd512
import ./exam { Exam }
import ./keys { Fit, Keys }
import ./marker { Counters, Marker, Tally }
import ./marks
import ./repeats { Roll, Scored }
import ./row { lanes }
import ./ruled { Outcome }
import ./rulings { Rulings }
import ./scheme
import ./sheets { Batch, Damage, DamagedLine, Sheet, candidate_of_sheet, label, padding }
import ./source { Source }
import ./suspects { Checker, Doubt, Margin }
import ./version { Version }

// A batch's lines and its rows of scores.csv stay in a core's nearest cache.
const batch_lines = 128

// `cells` has those for each score, first without a flag and then with one.
pub type Reporter {
  master: Exam,
  pub readonly rulings: Rulings,
  versions: ProofOnly<List<Version>>,
  marker: Marker,
  all_keys: Keys,
  checker: Checker,
  cells: List<Cells>,
  pub readonly finds_repeats: Bool,
}
  claim every printed in @versions { version.is_fair(printed, @master) }
  claim @all_keys.printed.size == @versions.size
  claim every at, key in @all_keys.printed { @rulings.scheme.has_key(key, @versions[at]) }
  claim every ruling in @rulings.on_sheets {
    if ruling.version is some(index) { index < @versions.size }
  }
  claim @all_keys.question_count == @master.questions.size
  claim every i, cells in @cells { cells.show(i / 2, i % 2 == 1) }
  claim @checker.printed == @all_keys.printed
  claim @marker.question_count == @master.questions.size and @marker.versions == @versions

pub fn Reporter.new(
  master: Exam,
  versions: [Version],
  take given: Rulings,
  margin: Margin,
  finds_repeats: Bool = true,
) -> Reporter {
  proved require every printed in versions { version.is_fair(printed, master) }
  require every ruling in given.on_sheets {
    if ruling.version is some(index) { index < versions.size }
  }

  claim result.master == master and result.versions == versions and result.checker.margin == margin
  claim result.rulings == given

  keys = versions.map(printed => given.scheme.key_for(printed))
  Reporter {
    master,
    rulings: given,
    versions: proof_only(versions),
    marker: Marker.new(master, versions),
    all_keys: Keys.new(keys),
    checker: Checker.new(keys, margin),
    cells: List.filled_by(2 * master.questions.size + 2, i => Cells.new(i / 2, i % 2 == 1)),
    finds_repeats,
  }
}

// `handed_in` counts the sheets and damaged lines before any ruling, so it has the void ones too.
// Flagged and repeated sheets are among the scored ones. Repeats are only counted at the end.
pub data Totals {
  lines: Size = 0,
  handed_in: Int = 0,
  scored: Int = 0,
  flagged: Int = 0,
  unscored: Int = 0,
  repeated: Int = 0,
  marks_earned: Int = 0,
  tally: Tally,
}

pub fn Reporter.empty_totals(self) -> Totals { Totals { tally: @marker.empty_tally() } }

pub fn Totals.add(edit self, other: Totals) {
  @lines += other.lines
  @handed_in += other.handed_in
  @scored += other.scored
  @flagged += other.flagged
  @unscored += other.unscored
  @repeated += other.repeated
  @marks_earned += other.marks_earned
  @tally.add(other.tally)
}

// What one piece of the input adds to the reports. Its lines are numbered from the piece's start,
// and `ruling_offset` is what has to be added to such a number to look up that line's ruling. Its
// rows of scores.csv are the first `rows_size` bytes of `buffer`, and `roll` has its scored sheets,
// if the reporter finds repeats. `outcomes` has what came of each ruling on its lines.
pub type Part {
  ruling_offset: Size,
  pub readonly outcomes: List<Outcome>,
  pub readonly totals: Totals,
  pub readonly roll: Roll,
  queries: List<Query>,
  buffer: List<u8>,
  rows_size: Size,
}
  claim @rows_size <= @buffer.size

// Whether a piece can only be reported on once the lines before it have been counted.
pub fn Reporter.needs_lines_counted(self) -> Bool { not @rulings.on_sheets.is_empty() }

// `buffer` is one to use again, and may hold anything. `counted` is the number of lines before the
// piece, if they were counted. If they weren't, no line has a ruling, so any offset will do.
pub fn Reporter.empty_part(self, take buffer: List<u8>, counted: Size?) -> Part {
  require counted is not none or not @needs_lines_counted()

  Part {
    ruling_offset: counted else 0,
    outcomes: [],
    totals: @empty_totals(),
    roll: Roll.new(),
    queries: [],
    buffer,
    rows_size: 0,
  }
}

pub fn Part.into_buffer(take self) -> List<u8> { take @buffer }

// Adds the sheets that are scored to the roll.
fn enroll(text: [u8], batch: [Sheet], edit roll: Roll) {
  claim roll.sheets == old roll.sheets + batch.flat_map(sheet => enrolled(text, sheet))

  for at, sheet in batch {
    invariant roll.sheets == old roll.sheets + batch[..at].flat_map(done => enrolled(text, done))

    if sheet.version is not none { roll.add(sheet.line, candidate_of_sheet(text, sheet)) }
  }
}

// Adds what comes of each ruling on the batch's lines to the part, and applies them to the batch.
fn Reporter.rule_on(self, text: [u8], edit batch: Batch, edit part: Part) {
  proved require every sheet in batch.sheets { batch.from_line <= sheet.line < batch.line_count }
  proved require every found in batch.damaged { batch.from_line <= found.line < batch.line_count }

  claim identical(part, Part { ..old part, outcomes: part.outcomes })
  claim batch == Batch { ..old batch, sheets: batch.sheets, damaged: batch.damaged }
  claim batch.sheets == ruled.sheets_left(old batch.sheets, @rulings.on_sheets, part.ruling_offset)
  claim batch.damaged.map(found => found.line) == ruled.lines_left(
    (old batch).damaged.map(found => found.line),
    @rulings.on_sheets,
    part.ruling_offset,
  )

  offset = part.ruling_offset
  given = @rulings.on_lines(offset + batch.from_line, offset + batch.line_count)
  proof ruled.only_own_rulings_matter(
    batch.sheets,
    batch.damaged.map(found => found.line),
    given,
    @rulings.on_sheets,
    offset,
  )
  if given.is_empty() { return }

  part.outcomes.append(
    given.map(ruling => ruled.outcome_of(ruling, ruling.line - offset, text, batch, @all_keys))
  )

  ruled.apply(given, offset, edit batch)
}

fn Reporter.report_batch<known>(
  self,
  text: [u8],
  batch: Batch,
  edit part: Part,
  edit counters: Counters,
) {
  proved require @marker.suits(known), every sheet in batch.sheets { @can_read(text, sheet) }

  claim @has_gained(text, batch.sheets, batch.damaged.map(found => found.line), old part, part)

  scores = @all_keys.scores<known>(text, batch.sheets)
  flags = @review<known>(text, batch, scores, edit part)
  edit rows = part.buffer[part.rows_size..]
  part.rows_size += @write_rows<known>(text, batch.sheets, scores, flags, edit rows, edit counters)
  part.totals.tally.drain(edit counters)
  if @finds_repeats { enroll(text, batch.sheets, edit part.roll) }
}

fn Reporter.report_with<known>(self, text: [u8], edit part: Part) {
  proved require @marker.suits(known), text.size >= padding

  claim @has_reported(text, old part, part)

  question_count = @master.questions.size
  lines = text[..text.size - padding]

  // A sheet has at least three bytes besides its marks. It gains its cells, and perhaps a ruled
  // code and a newline.
  most_growth = Int(@cells[2 * question_count + 1].size) + "{@all_keys.version_count}".size + 1
  room = lines.size + lines.size / (question_count + 3) * most_growth + lanes
  part.buffer.grow_to(part.rows_size + room, 0)

  first_line = part.totals.lines
  spec scanned = @lines_in(text, first_line)
  var batch = Batch { first_line, from_line: first_line, line_count: first_line }
  var counters = @marker.empty_counters()
  while batch.scan<known>(lines, batch_lines, question_count, @all_keys.version_count) {
    invariant batch.is_in(scanned) and @has_added(text, batch.line_count, old part, part)

    proof ruled.what_is_left_joins(
      scanned, first_line, batch.from_line, batch.line_count, @rulings.on_sheets,
      part.ruling_offset,
    )
    part.totals.handed_in += batch.sheets.size + batch.damaged.size
    @rule_on(text, edit batch, edit part)
    spec before = part
    @report_batch<known>(text, batch, edit part, edit counters)
    proof gains_join(
      self,
      text,
      ruled.sheets_left(
        scanned.sheets(first_line, batch.from_line),
        @rulings.on_sheets,
        part.ruling_offset,
      ),
      ruled.lines_left(
        scanned.damaged_lines(first_line, batch.from_line),
        @rulings.on_sheets,
        part.ruling_offset,
      ),
      batch.sheets,
      batch.damaged.map(found => found.line),
      old part,
      before,
      part,
    )
  }

  part.totals.lines = batch.line_count
}

// Adds a piece's next lines to its part. `text` has whole lines, and then `padding` bytes of
// anything.
pub fn Reporter.report_on(self, text: [u8], edit part: Part) {
  require text.size >= padding

  claim @has_reported(text, old part, part)

  match @marker.known_rows() {
    1 => @report_with<1>(text, edit part)
    2 => @report_with<2>(text, edit part)
    else => @report_with<0>(text, edit part)
  }
}
