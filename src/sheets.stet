// Finds the answer sheets in a scanner's output, which has a line such as `c104,2,BA-D*C` for each.
import cpu/simd512
import ./marks
import ./row { ByteSet, lanes }
import ./source { Source, can_be_in_field, first_comma, second_comma }

// The bytes that have to follow a text's last line, since lines are read a row at a time.
pub const padding = lanes

const header = "candidate,version,answers"
const byte_order_mark = "\u{feff}"

const mark_bytes = ascii_set_where(c => c is 'A'..='Z' or c == marks.blank or c == marks.double)

// A field is copied to the reports as it is, so it can't hold anything that CSV would have to
// quote.
const field_ends = ascii_set_where(c => c is ',' | '"' or c < ' ' or c == 127)

// A sheet's place in its text. The candidate and the code are from `start` to `marks_at`, with a
// comma after each. `version` counts from 0, and is none if the code isn't any version's. If
// the sheet `is_ruled`, its version is from a ruling, and not from that code.
pub data Sheet { line: Size, start: Size, marks_at: Size, version: Size?, is_ruled: Bool = false }

pub type Damage =
  | shared_line
  | bad_fields
  | no_candidate
  | bad_mark(place: Int)
  | wrong_length(marks: Int)

pub data DamagedLine { line: Size, start: Size, damage: Damage }

// What lines `from_line..line_count` of a text hold. `next` is where the next one starts, and
// `first_line` is the number of the one that the text begins with.
pub data Batch {
  sheets: List<Sheet> = [],
  damaged: List<DamagedLine> = [],
  first_line: Size = 0,
  from_line: Size = 0,
  line_count: Size = 0,
  next: Size = 0,
}

// Whether the batch has kept its place in the text.
pub spec fn Batch.is_in(self, scanned: Source) -> Bool {
  scanned.first_line == @first_line
    and @first_line <= @from_line <= @line_count
    and @next == scanned.start_of(@line_count)
}

// Whether the batch has each sheet and each damaged line among its lines, once and in order.
pub spec fn Batch.is_from(self, scanned: Source) -> Bool {
  @is_in(scanned)
    and @sheets == scanned.sheets(@from_line, @line_count)
    and @damaged.map(found => found.line) == scanned.damaged_lines(@from_line, @line_count)
}

// Returns the position of the comma that ends the field at `from`.
fn field_end(line: [u8], from: Size) -> Size? {
  claim if result is some(end) { end == source.find_from(line, from, ',') }
  claim (result is not none)
    == (source.find_from(line, from, ',') < line.size
      and every at in from..source.find_from(line, from, ',') { can_be_in_field(line[at]) })

  end = from + try line[from..].find_in(field_ends)
  if line[end] == ',' { end } else { none }
}

inline fn version_for(code: [u8], version_count: Size) -> Size? {
  claim result == source.version_named(code, version_count)

  number = if code is [digit] and digit.is_digit() {
    digit - '0'
  } else {
    try code.parse_digits(10)
  }

  if 1 <= number <= version_count { number - 1 } else { none }
}

// Returns where a line's marks begin, and the version that its code names.
fn read_line(line: [u8], question_count: Size, version_count: Size) -> (Size, Size?) fails Damage {
  claim if succeeds { result.0 + question_count == line.size }
  claim if succeeds and result.1 is some(index) { index < version_count }
  claim succeeds == source.has_sheet_fields(line, question_count)
  claim if succeeds {
    result.0 == second_comma(line) + 1
      and result.1
        == source.version_named(line[first_comma(line) + 1..second_comma(line)], version_count)
  }

  candidate_end = field_end(line, 0) else fail :bad_fields
  code_end = field_end(line, candidate_end + 1) else fail :bad_fields
  if candidate_end == 0 { fail :no_candidate }

  marks_at = code_end + 1
  marks_end = line.skip(marks_at, mark_bytes)
  if marks_end < line.size { fail :bad_mark(place: marks_end - marks_at + 1) }
  if marks_end - marks_at != question_count { fail :wrong_length(marks: marks_end - marks_at) }

  (marks_at, version_for(line[candidate_end + 1..code_end], version_count))
}

// A sheet has two commas. Sheets share a line if a newline was lost, or lines end in a lone CR.
fn may_hold_several(line: [u8]) -> Bool { line.count(byte => byte == ',') >= 4 }

const mark_set = ByteSet.of(mark_bytes)
const field_end_set = ByteSet.of(field_ends)

// Returns the positions of the first two bytes that can't be in a field. One that isn't in the
// line's first row is given as `lanes`.
inline fn first_field_ends(line: [u8]) -> (Size, Size) {
  require line.size >= lanes

  claim result.0 <= lanes and result.1 <= lanes
  claim if result.1 < lanes {
    result.0 < result.1 and every at in 0..result.1 { at == result.0 or can_be_in_field(line[at]) }
  }

  ends = field_end_set.bits_in(row.load(line, 0))
  proof lowest_two_bits(ends)
  (ends.trailing_zeros(), (ends & (ends -% 1)).trailing_zeros())
}

proof fn lowest_two_bits(bits: u64) {
  spec first = bits.trailing_zeros()
  spec second = (bits & (bits -% 1)).trailing_zeros()
  claim if second < 64 { first < second }
  claim every k in 0..64 {
    if k < second and k != first { not has_bit(bits, k) }
  }
}

// Returns 0 only if the line has a mark for each question from `marks_at` on.
inline fn non_marks(line: [u8], marks_at: Size, row_count: Size, last_lanes: u64) -> u64 {
  require marks_at + row_count * lanes <= line.size

  claim if result == 0 {
    every at in 0..row_count * lanes {
      if at / lanes < row_count - 1 or has_bit(last_lanes, at % lanes) {
        marks.is_mark(line[marks_at + at])
      }
    }
  }

  var others: u64 = 0
  for at in 0..row_count {
    invariant if others == 0 {
      every done in 0..at * lanes {
        if done / lanes < row_count - 1 or has_bit(last_lanes, done % lanes) {
          marks.is_mark(line[marks_at + done])
        }
      }
    }

    used = if at == row_count - 1 { last_lanes } else { ~u64(0) }
    found = mark_set.bits_in(row.load(line, marks_at + at * lanes))
    others |= ~found & used
  }

  others
}

// A line that passes the tests in `scan_usual_lines` is the sheet that it's taken for.
proof fn usual_line_is_sheet(
  scanned: Source,
  sheet: Sheet,
  line: [u8],
  candidate_end: Size,
  code_end: Size,
  end: Size,
) {
  spec text = scanned.text
  spec size = code_end + 1 + scanned.question_count

  require sheet.line >= scanned.first_line, sheet.start == scanned.start_of(sheet.line)
  require sheet.start + line.size <= text.size, line == text[sheet.start..][..line.size]
  require 0 < candidate_end < code_end, size <= end < line.size, line[0] != 0xef
  require line[candidate_end] == ',', line[code_end] == ',', line[end] == '\n'
  require end == size or (end == size + 1 and line[size] == '\r')
  require every at in 0..code_end { at == candidate_end or can_be_in_field(line[at]) }
  require every at in 0..scanned.question_count { marks.is_mark(line[code_end + 1 + at]) }
  require not source.is_header(line[..size])
  require sheet.marks_at == sheet.start + code_end + 1, not sheet.is_ruled
  require sheet.version
    == source.version_named(line[candidate_end + 1..code_end], scanned.version_count)

  claim scanned.start_of(sheet.line + 1) == sheet.start + end + 1
  claim not source.is_damaged(source.content(text, sheet.start), scanned.question_count)
  claim source.sheet_at(
    text, sheet.start, sheet.line, scanned.question_count, scanned.version_count,
  ) == sheet
}

// Adds the usual lines that come next to the batch. It stops at another kind of line, or once the
// text has had `last_line` lines. A usual line is an undamaged sheet whose candidate and code fit
// in one row, that has no byte order mark, and that isn't at the very end of the text.
simd fn scan_usual_lines<known>(
  text: [u8],
  last_line: Size,
  question_count: Size,
  version_count: Size,
  edit batch: Batch,
) {
  spec scanned = Source { text, first_line: (old batch).first_line, question_count, version_count }
  proved require row.suits(known, question_count), batch.is_from(scanned)

  claim batch.is_from(scanned) and batch.from_line == old batch.from_line
  claim batch.next >= old batch.next

  simd512.enable()
  row_count = row.count_for<known>(question_count)
  reach = (row_count + 1) * lanes + 2
  last_lanes = row.last_lanes(question_count)
  var start = batch.next, line_count = batch.line_count
  while line_count < last_line and start + reach <= text.size {
    line = text[start..][..reach]
    (candidate_end, code_end) = first_field_ends(line)
    if code_end == lanes or line[candidate_end] != ',' or line[code_end] != ',' { break }
    if candidate_end == 0 or line[0] == byte_order_mark[0] { break }

    marks_at = code_end + 1
    others = non_marks(line, marks_at, row_count, last_lanes)
    var end = marks_at + question_count
    if line[end] == '\r' { end += 1 }
    if others != 0 or line[end] != '\n' { break }
    if line[..marks_at + question_count].equals_no_case_ascii(header) { break }

    version = version_for(line[candidate_end + 1..code_end], version_count)
    sheet = Sheet { line: line_count, start, marks_at: start + marks_at, version }
    proof usual_line_is_sheet(scanned, sheet, line, candidate_end, code_end, end)
    batch.sheets.push(sheet)
    line_count += 1
    start += end + 1
  }

  batch.line_count = line_count
  batch.next = start
}

// Adds the next line to the batch, whatever it is.
fn scan_any_line(text: [u8], question_count: Size, version_count: Size, edit batch: Batch) {
  spec scanned = Source { text, first_line: (old batch).first_line, question_count, version_count }
  proved require batch.is_from(scanned)

  claim batch.is_from(scanned) and batch.from_line == old batch.from_line
  claim batch.next > old batch.next

  (line, from) = (batch.line_count, batch.next)
  start = if text[from..].starts_with(byte_order_mark) { from + byte_order_mark.size } else { from }
  end = start + text[start..].find_or_end('\n')
  (batch.line_count, batch.next) = (line + 1, end + 1)

  content = text[start..end].strip_suffix("\r") else text[start..end]
  prove start == source.content_start(text, from)
  prove end == source.find_from(text, from, '\n')
  if content.is_empty() or content.equals_no_case_ascii(header) { return }

  (marks_at, version) = read_line(content, question_count, version_count) catch first_fault {
    prove source.sheet_at(text, from, line, question_count, version_count) is none
    damage = if may_hold_several(content) { Damage.shared_line } else { first_fault }
    batch.damaged.push(DamagedLine { line, start, damage })
    return
  }

  sheet = Sheet { line, start, marks_at: start + marks_at, version }
  prove source.sheet_at(text, from, line, question_count, version_count) == sheet
  batch.sheets.push(sheet)
}

// Replaces the batch's lines with the text's next `most_lines`, and returns false if there are
// none. Empty lines and headers are skipped wherever they are, so that files can be joined end to
// end.
pub fn Batch.scan<known>(
  edit self,
  text: [u8],
  most_lines: Size,
  question_count: Size,
  version_count: Size,
) -> Bool {
  spec scanned = Source { text, first_line: (old @first_line), question_count, version_count }
  proved require row.suits(known, question_count), @is_in(scanned)

  // No line is passed over, between batches or within one.
  claim @is_from(scanned) and @from_line == old @line_count
  claim result or (@next >= text.size and @line_count == old @line_count)

  @sheets.clear()
  @damaged.clear()
  @from_line = @line_count
  if @next >= text.size { return false }

  last_line = @line_count + most_lines
  loop {
    scan_usual_lines<known>(text, last_line, question_count, version_count, edit self)
    if @line_count >= last_line or @next >= text.size { return true }
    scan_any_line(text, question_count, version_count, edit self)
  }
}

// Returns the line's first field, or nothing if that isn't well formed. The line may be the last
// one, and have no comma, so the search leaves out the `padding` that ends `text`.
pub fn candidate_of_damaged_line(text: [u8], damaged: DamagedLine) -> [u8] {
  require damaged.start + padding <= text.size

  rest = text[damaged.start..text.size - padding]
  if field_end(rest, 0) is some(end) { rest[..end] } else { rest[..0] }
}

// A sheet's candidate is known to be well formed, so this only looks for its comma.
pub fn candidate_of_sheet(text: [u8], sheet: Sheet) -> [u8] {
  claim result == text[sheet.start..source.find_from(text, sheet.start, ',')]

  text[sheet.start..].cut(',').0
}

// Returns the sheet's candidate and version code just as they were scanned, each with its comma.
pub fn label(text: [u8], sheet: Sheet) -> [u8] { text[sheet.start..sheet.marks_at] }
