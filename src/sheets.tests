// Reads all of a text as one batch.
fn scan(text: [u8], question_count: Size, version_count: Size) -> Batch {
  var batch = Batch {}
  _ = batch.scan<0>(text, text.size, question_count, version_count)
  batch
}

test "finds each sheet, and skips headers and empty lines" {
  text = "\u{feff}Candidate,Version,Answers\r\n\r\nann,2,A-*\r\ncandidate,version,answers\nbo,,ZZZ"
  batch = scan(text, 3, 2)
  expect batch == Batch {
    sheets: [
      Sheet { line: 2, start: 32, marks_at: 38, version: 1 },
      Sheet { line: 4, start: 69, marks_at: 73, version: none },
    ],
    damaged: [],
    line_count: 5,
    next: text.size + 1,
  }

  expect candidate_of_sheet(text, batch.sheets[1]) == "bo".bytes
}

// The padding may hold anything, even what would end a field.
fn damaged_candidate(line: Str) -> Text {
  padded = concat([line, ",".repeat(padding)])
  candidate_of_damaged_line(padded, scan(line, 3, 4).damaged[0]).utf8_lossy()
}

test damaged_candidate {
  "bo,,ZZ"     => "bo"
  "bo"         => ""
  `"bo",1,ABC` => ""
}

fn version_named(code: Str) -> Size? { scan("Zoë,{code},ABC\n", 3, 4).sheets[0].version }

test version_named {
  "1"                    => 0
  "04"                   => 3
  "0"                    => none
  "5"                    => none
  ""                     => none
  "*"                    => none
  "+1"                   => none
  "1 "                   => none
  "18446744073709551617" => none
}

fn damage_in(line: Str) -> Damage { scan(line, 3, 4).damaged[0].damage }

test damage_in {
  "ann"         => :bad_fields
  "ann,ABC"     => :bad_fields
  `"ann",1,ABC` => :bad_fields
  "a\tnn,1,ABC" => :bad_fields
  ",1,ABC"      => :no_candidate
  "ann,1,AbC"   => :bad_mark(2)
  "ann,1,A C"   => :bad_mark(2)
  "ann,1,éA"    => :bad_mark(1)
  "ann,1,ABC,"  => :bad_mark(4)
  "ann,1,ABC,," => :shared_line
  "ann,1,AB"    => :wrong_length(2)
  "ann,1,ABCD"  => :wrong_length(4)
}

table Piece       | text: Str {
  sheet           | "a,1,AB\n"
  comma           | ","
  mark            | "A"
  digit           | "1"
  newline         | "\n"
  carriage_return | "\r"
  quote           | `"`
}

test "every line that isn't empty is a sheet or is reported" (pieces: List<Piece>) {
  text = pieces.map(piece => piece.text).join("")
  batch = scan(text, 2, 1)
  found = batch.sheets.map(sheet => sheet.line) + batch.damaged.map(damaged => damaged.line)

  var expected = List<Size>()
  for at, line in text.split('\n').list() {
    if line != "" and line != "\r" { expected.push(at) }
  }

  expect found.sorted() == expected
}

fn scan_slowly(text: [u8], question_count: Size) -> Batch {
  var batch = Batch {}
  while batch.next < text.size { scan_any_line(text, question_count, 4, edit batch) }

  batch
}

test "any one byte that's changed in a usual line is read as it is in any other line" {
  question_count = each(1, 64, 67)
  label = each("ann,2,", "a".repeat(60) + ",02,", "a".repeat(61) + ",02,")
  line = label + "A".repeat(question_count) + each("\n", "\r\n")
  for at in 0..line.size {
    var text = concat([line, line, "#".repeat(3 * lanes)])
    for byte in 0..256 {
      text[at] = u8(byte)
      expect scan(text, question_count, 4) == scan_slowly(text, question_count)
    }
  }
}

test "a header is skipped in any case, wherever it is, and whatever the number of questions" (
  capitals: u32,
) {
  question_count = each(1..10)
  var line = each("candidate,version,answers", "candidate,version,ANSWERS").bytes.list()
  for at, edit byte in line {
    if (capitals >> at) & 1 == 1 { byte = byte.upper_ascii() }
  }

  // Only the header itself is skipped. Lines near the end aren't read by the vector code.
  sheet = "CANDIDATE,VERSION2,{"A".repeat(question_count)}\n"
  ending = each("\n", "\r\n")
  batch = scan(concat([line, ending, sheet.repeat(9), line]), question_count, 4)
  expect batch.sheets.map(found => found.line) == [1, 2, 3, 4, 5, 6, 7, 8, 9]
  expect batch.damaged.is_empty()
}
