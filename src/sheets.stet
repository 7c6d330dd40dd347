// Finds the answer sheets in a scanner's output, which has a line such as `c104,2,BA-D*C` for each.
import ./marks

const header = "candidate,version,answers"
const byte_order_mark = "\u{feff}"

const mark_bytes = ascii_set_where(c => c is 'A'..='Z' or c == marks.blank or c == marks.double)

// A field is copied to the reports as it is, so it can't hold anything that CSV would have to
// quote.
const field_ends = ascii_set_where(c => c is ',' | '"' or c < ' ' or c == 127)

// A sheet's place in its batch. The candidate and the code are from `start` to `marks_at`, with a
// comma after each. `version` counts from 0, and is none if the code isn't any version's.
pub data Sheet { line: Size, start: Size, marks_at: Size, version: Size? }

pub type Damage = bad_fields | no_candidate | bad_mark(place: Int) | wrong_length(marks: Int)

pub data DamagedLine { line: Size, start: Size, damage: Damage }

// What a run of whole lines holds. Lines count from 0, at the start of that run.
pub data Batch { sheets: List<Sheet>, damaged: List<DamagedLine>, line_count: Size }

// Returns the position of the comma that ends the field at `from`.
fn field_end(line: [u8], from: Size) -> Size? {
  end = from + try line[from..].find_in(field_ends)
  if line[end] == ',' { end } else { none }
}

// Returns where a line's marks begin, and the version that its code names.
fn read_line(line: [u8], question_count: Size, version_count: Size) -> (Size, Size?) fails Damage {
  claim if succeeds { result.0 + question_count == line.size }
  claim if succeeds and result.1 is some(index) { index < version_count }

  candidate_end = field_end(line, 0) else fail :bad_fields
  code_end = field_end(line, candidate_end + 1) else fail :bad_fields
  if candidate_end == 0 { fail :no_candidate }

  marks_at = code_end + 1
  marks_end = line.skip(marks_at, mark_bytes)
  if marks_end < line.size { fail :bad_mark(place: marks_end - marks_at + 1) }
  if marks_end - marks_at != question_count { fail :wrong_length(marks: marks_end - marks_at) }

  code = line[candidate_end + 1..code_end].parse_digits(10)
  if code is some(number) and 1 <= number <= version_count { return (marks_at, number - 1) }
  (marks_at, none)
}

// Empty lines and headers are skipped wherever they are, so that files can be joined end to end.
pub fn scan(text: [u8], question_count: Size, version_count: Size) -> Batch {
  var batch = Batch { sheets: [], damaged: [], line_count: 0 }, next: Size = 0
  while next < text.size {
    line = batch.line_count
    start = if text[next..].starts_with(byte_order_mark) {
      next + byte_order_mark.size
    } else {
      next
    }

    size = text[start..].find_or_end('\n')
    next = start + size + 1
    batch.line_count += 1

    content = text[start..start + size].strip_suffix("\r") else text[start..start + size]
    (marks_at, version) = read_line(content, question_count, version_count) catch damage {
      if not content.is_empty() and not content.equals_no_case_ascii(header) {
        batch.damaged.push(DamagedLine { line, start, damage })
      }

      continue
    }

    batch.sheets.push(Sheet { line, start, marks_at: start + marks_at, version })
  }

  batch
}

// Returns the first field of the line at `start`, or nothing if it isn't a well-formed field.
pub fn candidate_at(text: [u8], start: Size) -> [u8] {
  require start <= text.size

  rest = text[start..]
  if field_end(rest, 0) is some(end) { rest[..end] } else { rest[..0] }
}
