// What a scanner's output holds, line by line. Only claims use this: src/sheets.stet is proved to
// find the same sheets, and shares no code with it.
import ./marks { are_marks }
import ./sheets { Sheet }

// The position of the first such byte from `from` on, or the end of the text.
pub spec fn find_from(text: [u8], from: Int, byte: u8) -> Int {
  opaque

  claim 0 <= result <= text.size and (result == text.size or text[result] == byte)
  claim if 0 <= from <= text.size {
    from <= result and every at in from..result { text[at] != byte }
  }

  if 0 <= from <= text.size { from + text[from..].find_or_end(byte) } else { text.size }
}

pub spec fn can_be_in_field(byte: u8) -> Bool {
  byte != ',' and byte != '"' and byte >= ' ' and byte != 127
}

pub spec fn first_comma(line: [u8]) -> Int { find_from(line, 0, ',') }
pub spec fn second_comma(line: [u8]) -> Int { find_from(line, first_comma(line) + 1, ',') }

pub spec fn is_header(line: [u8]) -> Bool { line.equals_no_case_ascii("candidate,version,answers") }

// Whether the line has a candidate, any code, and a mark for each question.
pub spec fn has_sheet_fields(line: [u8], question_count: Int) -> Bool {
  0 < first_comma(line) < second_comma(line) < line.size
    and (every at in 0..second_comma(line) { at == first_comma(line) or can_be_in_field(line[at]) })
    and second_comma(line) + 1 + question_count == line.size
    and are_marks(line[second_comma(line) + 1..])
}

// A header can have a sheet's fields, as `ANSWERS` reads as seven marks.
pub spec fn is_sheet(line: [u8], question_count: Int) -> Bool {
  has_sheet_fields(line, question_count) and not is_header(line)
}

pub spec fn is_damaged(line: [u8], question_count: Int) -> Bool {
  not is_sheet(line, question_count) and line.size > 0 and not is_header(line)
}

// The version, counted from 0, that a code names.
pub spec fn version_named(code: [u8], version_count: Size) -> Size? {
  if code.parse_digits(10) is some(number) and 1 <= number <= version_count {
    number - 1
  } else {
    none
  }
}

// Where the line at `from` starts, once any byte order mark is left out.
pub spec fn content_start(text: [u8], from: Int) -> Int {
  if appears_at(text, "\u{feff}", from) { from + 3 } else { from }
}

// The line at `from`, with no byte order mark and no line ending.
pub spec fn content(text: [u8], from: Int) -> [u8] {
  (start, end) = (content_start(text, from), find_from(text, from, '\n'))
  if not (0 <= start < end) { return [] }
  if text[end - 1] == '\r' { text[start..end - 1] } else { text[start..end] }
}

// Whether this is the first field of the line whose content is at `start`.
pub spec fn has_candidate(text: [u8], start: Size, candidate: [u8]) -> Bool {
  start <= text.size and text[start..find_from(text, start, ',')] == candidate
}

// The sheet on the line at `from`, if it has one.
pub spec fn sheet_at(
  text: [u8],
  from: Int,
  line: Size,
  question_count: Size,
  version_count: Size,
) -> Sheet? {
  opaque

  require text.size <= 1 << 56

  claim if result is some(sheet) {
    sheet.line == line
      and not sheet.is_ruled
      and is_readable(sheet, text, question_count, version_count)
  }

  (start, found) = (content_start(text, from), content(text, from))
  if not is_sheet(found, question_count) { return none }
  version = version_named(found[first_comma(found) + 1..second_comma(found)], version_count)
  Sheet { line, start, marks_at: start + second_comma(found) + 1, version }
}

// What the marking relies on.
pub spec fn is_readable(
  sheet: Sheet,
  text: [u8],
  question_count: Size,
  version_count: Size,
) -> Bool {
  sheet.start <= sheet.marks_at
    and sheet.marks_at + question_count <= text.size
    and (every at in sheet.marks_at..sheet.marks_at + question_count { marks.is_mark(text[at]) })
    and if sheet.version is some(index) { index < version_count }
}

// A text whose lines are numbered from `first_line`.
pub spec data Source { text: List<u8>, first_line: Size, question_count: Size, version_count: Size }
  where text.size <= 1 << 56

pub spec fn Source.start_of(self, line: Int) -> Int {
  decreases line - @first_line
  claim result >= 0

  if line <= @first_line { 0 } else { find_from(@text, @start_of(line - 1), '\n') + 1 }
}

// The sheets on lines `from..to`, in order.
pub spec fn Source.sheets(self, from: Size, to: Size) -> List<Sheet> {
  decreases to
  claim every sheet in result { is_readable(sheet, @text, @question_count, @version_count) }
  claim every sheet in result { from <= sheet.line < to and not sheet.is_ruled }

  if to <= from { return [] }
  last = sheet_at(@text, @start_of(to - 1), to - 1, @question_count, @version_count)
  if last is some(sheet) { @sheets(from, to - 1) + [sheet] } else { @sheets(from, to - 1) }
}

// The numbers of the lines in `from..to` that aren't sheets, empty or headers.
pub spec fn Source.damaged_lines(self, from: Size, to: Size) -> List<Size> {
  decreases to
  claim every line in result { from <= line < to }

  if to <= from { return [] }
  earlier = @damaged_lines(from, to - 1)
  if is_damaged(content(@text, @start_of(to - 1)), @question_count) {
    earlier + [Size(to - 1)]
  } else {
    earlier
  }
}

pub proof fn lines_join(scanned: Source, from: Size, middle: Size, to: Size) {
  require from <= middle <= to
  decreases to

  claim scanned.sheets(from, to) == scanned.sheets(from, middle) + scanned.sheets(middle, to)
  claim scanned.damaged_lines(from, to)
    == scanned.damaged_lines(from, middle) + scanned.damaged_lines(middle, to)

  if middle < to { lines_join(scanned, from, middle, to - 1) }
}
