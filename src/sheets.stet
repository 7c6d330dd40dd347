// Finds the answer sheets in a scanner's output, which has a line such as `c104,2,BA-D*C` for each.
import masks
import ./marks

const header = "candidate,version,answers"
const byte_order_mark = "\u{feff}"

const mark_bytes = ascii_set_where(c => c is 'A'..='Z' or c == marks.blank or c == marks.double)

// A field is copied to the reports as it is, so it can't hold anything that CSV would have to
// quote.
const field_ends = ascii_set_where(c => c is ',' | '"' or c < ' ' or c == 127)

// A sheet's place in its batch. The candidate and the code are from `start` to `marks_at`, with a
// comma after each. `version` counts from 0, and is none if the code isn't any version's.
pub data Sheet { line: Size, start: Size, marks_at: Size, version: Size? }

pub type Damage = bad_fields | no_candidate | bad_mark(place: Int) | wrong_length(marks: Int)

pub data DamagedLine { line: Size, start: Size, damage: Damage }

// What a run of whole lines holds. Lines count from 0, at the start of that run.
pub data Batch { sheets: List<Sheet>, damaged: List<DamagedLine>, line_count: Size }

// Returns the position of the comma that ends the field at `from`.
fn field_end(line: [u8], from: Size) -> Size? {
  end = from + try line[from..].find_in(field_ends)
  if line[end] == ',' { end } else { none }
}

inline fn version_for(code: [u8], version_count: Size) -> Size? {
  number = if code is [digit] and digit.is_digit() {
    digit - '0'
  } else {
    try code.parse_digits(10)
  }

  if 1 <= number <= version_count { number - 1 } else { none }
}

// Returns where a line's marks begin, and the version that its code names.
fn read_line(line: [u8], question_count: Size, version_count: Size) -> (Size, Size?) fails Damage {
  claim if succeeds { result.0 + question_count == line.size }
  claim if succeeds and result.1 is some(index) { index < version_count }

  candidate_end = field_end(line, 0) else fail :bad_fields
  code_end = field_end(line, candidate_end + 1) else fail :bad_fields
  if candidate_end == 0 { fail :no_candidate }

  marks_at = code_end + 1
  marks_end = line.skip(marks_at, mark_bytes)
  if marks_end < line.size { fail :bad_mark(place: marks_end - marks_at + 1) }
  if marks_end - marks_at != question_count { fail :wrong_length(marks: marks_end - marks_at) }

  (marks_at, version_for(line[candidate_end + 1..code_end], version_count))
}

// The bytes that one vector holds.
const block = 32

// Returns a bit for each of a block's bytes that's in the set.
inline fn bits_where(bytes: [u8], is_in_set: fn(u8) -> Bool) -> u32 {
  require bytes.size == block

  // Testing in a loop of its own is what keeps this in vectors.
  var found = [u8(0); block]
  for k in 0..block {
    found[k] = if is_in_set(bytes[k]) { 255 } else { 0 }
  }

  masks.bitmask_x32(k => found[k] >= 128)
}

inline fn is_mark(c: u8) -> Bool { (c -% 'A' < 26) | (c == marks.blank) | (c == marks.double) }

// Whether the first `count` bytes are all marks. It reads up to a block past them.
inline fn are_marks(bytes: [u8], count: Size) -> Bool {
  require bytes.size >= count + block

  var others: u32 = 0, at: Size = 0
  while at + block <= count {
    others |= ~bits_where(bytes[at..at + block], is_mark)
    at += block
  }

  first_other = (~bits_where(bytes[at..at + block], is_mark)).trailing_zeros()
  others == 0 and first_other >= count - at
}

// Adds the usual lines from `from` on to the batch, and returns where the first other line starts.
// A usual line is an undamaged sheet whose candidate and code fit in one block, that has no byte
// order mark, and that isn't at the very end of the text.
simd fn scan_usual_lines(
  text: [u8],
  from: Size,
  question_count: Size,
  version_count: Size,
  edit batch: Batch,
) -> Size {
  claim result >= from

  var start = from
  while start + question_count + 2 * block <= text.size {
    line = text[start..][..question_count + 2 * block]
    ends = bits_where(line[..block], c => (c < ' ') | (c == ',') | (c == '"') | (c == 127))
    candidate_end = ends.trailing_zeros()
    code_end = (ends & (ends -% 1)).trailing_zeros()
    if code_end == block or line[candidate_end] != ',' or line[code_end] != ',' { break }
    if candidate_end == 0 or line[0] == byte_order_mark[0] { break }

    marks_at = code_end + 1
    if not are_marks(line[marks_at..], question_count) { break }
    var end = marks_at + question_count
    if line[end] == '\r' { end += 1 }
    if line[end] != '\n' { break }

    version = version_for(line[candidate_end + 1..code_end], version_count)
    batch.sheets.push(Sheet { line: batch.line_count, start, marks_at: start + marks_at, version })
    batch.line_count += 1
    start += end + 1
  }

  start
}

// Adds the line at `from` to the batch, whatever it is, and returns where the next one starts.
fn scan_any_line(
  text: [u8],
  from: Size,
  question_count: Size,
  version_count: Size,
  edit batch: Batch,
) -> Size {
  claim result > from

  line = batch.line_count
  batch.line_count += 1
  start = if text[from..].starts_with(byte_order_mark) { from + byte_order_mark.size } else { from }
  end = start + text[start..].find_or_end('\n')

  content = text[start..end].strip_suffix("\r") else text[start..end]
  (marks_at, version) = read_line(content, question_count, version_count) catch damage {
    if not content.is_empty() and not content.equals_no_case_ascii(header) {
      batch.damaged.push(DamagedLine { line, start, damage })
    }

    return end + 1
  }

  batch.sheets.push(Sheet { line, start, marks_at: start + marks_at, version })
  end + 1
}

// Empty lines and headers are skipped wherever they are, so that files can be joined end to end.
pub fn scan(text: [u8], question_count: Size, version_count: Size) -> Batch {
  var batch = Batch { sheets: [], damaged: [], line_count: 0 }, next: Size = 0
  while next < text.size {
    next = scan_usual_lines(text, next, question_count, version_count, edit batch)
    if next < text.size {
      next = scan_any_line(text, next, question_count, version_count, edit batch)
    }
  }

  batch
}

// Returns the first field of the line at `start`, or nothing if it isn't a well-formed field.
pub fn candidate_at(text: [u8], start: Size) -> [u8] {
  require start <= text.size

  rest = text[start..]
  if field_end(rest, 0) is some(end) { rest[..end] } else { rest[..0] }
}
