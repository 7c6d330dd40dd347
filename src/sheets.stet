// Finds the answer sheets in a scanner's output, which has a line such as `c104,2,BA-D*C` for each.
import cpu/simd512
import ./marks
import ./row { ByteSet, lanes }

const header = "candidate,version,answers"
const byte_order_mark = "\u{feff}"

const mark_bytes = ascii_set_where(c => c is 'A'..='Z' or c == marks.blank or c == marks.double)

// A field is copied to the reports as it is, so it can't hold anything that CSV would have to
// quote.
const field_ends = ascii_set_where(c => c is ',' | '"' or c < ' ' or c == 127)

// A sheet's place in its text. The candidate and the code are from `start` to `marks_at`, with a
// comma after each. `version` counts from 0, and is none if the code isn't any version's.
pub data Sheet { line: Size, start: Size, marks_at: Size, version: Size? }

pub type Damage = bad_fields | no_candidate | bad_mark(place: Int) | wrong_length(marks: Int)

pub data DamagedLine { line: Size, start: Size, damage: Damage }

// What some lines of a text hold. `line_count` is the number of the text's lines that have been
// read, and `next` is where the next one starts. Lines count from where `line_count` began.
pub data Batch {
  sheets: List<Sheet> = [],
  damaged: List<DamagedLine> = [],
  line_count: Size = 0,
  next: Size = 0,
}

pub spec fn have_known_versions(batch: [Sheet], version_count: Int) -> Bool {
  every sheet in batch {
    if sheet.version is some(index) { index < version_count }
  }
}

// Returns the position of the comma that ends the field at `from`.
fn field_end(line: [u8], from: Size) -> Size? {
  end = from + try line[from..].find_in(field_ends)
  if line[end] == ',' { end } else { none }
}

inline fn version_for(code: [u8], version_count: Size) -> Size? {
  number = if code is [digit] and digit.is_digit() {
    digit - '0'
  } else {
    try code.parse_digits(10)
  }

  if 1 <= number <= version_count { number - 1 } else { none }
}

// Returns where a line's marks begin, and the version that its code names.
fn read_line(line: [u8], question_count: Size, version_count: Size) -> (Size, Size?) fails Damage {
  claim if succeeds { result.0 + question_count == line.size }
  claim if succeeds and result.1 is some(index) { index < version_count }

  candidate_end = field_end(line, 0) else fail :bad_fields
  code_end = field_end(line, candidate_end + 1) else fail :bad_fields
  if candidate_end == 0 { fail :no_candidate }

  marks_at = code_end + 1
  marks_end = line.skip(marks_at, mark_bytes)
  if marks_end < line.size { fail :bad_mark(place: marks_end - marks_at + 1) }
  if marks_end - marks_at != question_count { fail :wrong_length(marks: marks_end - marks_at) }

  (marks_at, version_for(line[candidate_end + 1..code_end], version_count))
}

const mark_set = ByteSet.of(mark_bytes)
const field_end_set = ByteSet.of(field_ends)

// Adds the usual lines from `from` on to the batch, and returns where it stopped, which is at
// another kind of line, or once the text has had `last_line` lines. A usual line is an undamaged
// sheet whose candidate and code fit in one row, that has no byte order mark, and that isn't at the
// very end of the text.
simd fn scan_usual_lines<known>(
  text: [u8],
  from: Size,
  last_line: Size,
  question_count: Size,
  version_count: Size,
  edit batch: Batch,
) -> Size {
  proved require have_known_versions(batch.sheets, version_count)

  claim result >= from and have_known_versions(batch.sheets, version_count)

  simd512.enable()
  row_count = row.count_for<known>(question_count)
  reach = (row_count + 1) * lanes + 2
  last_lanes = row.last_lanes(question_count)
  var start = from, line_count = batch.line_count
  while line_count < last_line and start + reach <= text.size {
    line = text[start..][..reach]
    ends = field_end_set.bits_in(row.load(line, 0))
    candidate_end = ends.trailing_zeros()
    code_end = (ends & (ends -% 1)).trailing_zeros()
    if code_end == lanes or line[candidate_end] != ',' or line[code_end] != ',' { break }
    if candidate_end == 0 or line[0] == byte_order_mark[0] { break }

    marks_at = code_end + 1
    var others: u64 = 0
    for at in 0..row_count {
      used = if at == row_count - 1 { last_lanes } else { ~u64(0) }
      others |= ~mark_set.bits_in(row.load(line, marks_at + at * lanes)) & used
    }

    var end = marks_at + question_count
    if line[end] == '\r' { end += 1 }
    if others != 0 or line[end] != '\n' { break }

    version = version_for(line[candidate_end + 1..code_end], version_count)
    batch.sheets.push(Sheet { line: line_count, start, marks_at: start + marks_at, version })
    line_count += 1
    start += end + 1
  }

  batch.line_count = line_count
  start
}

// Adds the line at `from` to the batch, whatever it is, and returns where the next one starts.
fn scan_any_line(
  text: [u8],
  from: Size,
  question_count: Size,
  version_count: Size,
  edit batch: Batch,
) -> Size {
  proved require have_known_versions(batch.sheets, version_count)

  claim result > from and have_known_versions(batch.sheets, version_count)

  line = batch.line_count
  batch.line_count += 1
  start = if text[from..].starts_with(byte_order_mark) { from + byte_order_mark.size } else { from }
  end = start + text[start..].find_or_end('\n')

  content = text[start..end].strip_suffix("\r") else text[start..end]
  (marks_at, version) = read_line(content, question_count, version_count) catch damage {
    if not content.is_empty() and not content.equals_no_case_ascii(header) {
      batch.damaged.push(DamagedLine { line, start, damage })
    }

    return end + 1
  }

  batch.sheets.push(Sheet { line, start, marks_at: start + marks_at, version })
  end + 1
}

// Replaces the batch's lines with the text's next `most_lines`, and returns false if there are
// none. Empty lines and headers are skipped wherever they are, so that files can be joined end to
// end.
pub fn Batch.scan<known>(
  edit self,
  text: [u8],
  most_lines: Size,
  question_count: Size,
  version_count: Size,
) -> Bool {
  claim have_known_versions(@sheets, version_count)

  @sheets.clear()
  @damaged.clear()
  if @next >= text.size { return false }

  last_line = @line_count + most_lines
  loop {
    @next =
      scan_usual_lines<known>(text, @next, last_line, question_count, version_count, edit self)
    if @line_count >= last_line or @next >= text.size { return true }
    @next = scan_any_line(text, @next, question_count, version_count, edit self)
  }
}

// Returns the first field of the line at `start`, or nothing if it isn't a well-formed field.
pub fn candidate_at(text: [u8], start: Size) -> [u8] {
  require start <= text.size

  rest = text[start..]
  if field_end(rest, 0) is some(end) { rest[..end] } else { rest[..0] }
}
