// Generates exams and sheets for the other tests.
import io
import random { Rng }
import ./exam { Exam }
import ./pieces { Input }
import ./plain
import ./row
import ./rulings { Rulings }
import ./scheme { Scheme }
import ./sheets { Batch, Sheet }
import ./shuffle
import ./version { Version }

pub const sample_exam: Str = embed "../sample/exam.txt"
pub const sample_sheets: Str = embed "../sample/sheets.csv"

// Returns the text of an exam with some passages and fixed options, and sometimes all 26 letters.
// The text of question 7 is "q7", and that of its option 2 is "q7o2".
pub fn any_exam_text(question_count: Size, edit rng: Rng) -> Text {
  var source = "", left_in_passage = 0
  is_usual = rng.chance(0.5)
  for question in 0..question_count {
    if left_in_passage == 0 and rng.chance(0.2) {
      left_in_passage = min(rng.between(1, 4), question_count - question)
      source.add("passage: p{question}\n")
    }

    source.add("question: q{question}\n")
    option_count = if not is_usual and rng.chance(0.1) {
      rng.between(6, 26)
    } else {
      rng.between(2, 5)
    }

    key = rng.below(option_count)
    for option in 0..option_count {
      source.add(if option == key { "*" } else { "-" })
      source.add(if rng.chance(0.15) { "!" } else { "" })
      source.add(" q{question}o{option}\n")
    }

    if left_in_passage == 1 { source.add("end\n") }
    if left_in_passage > 0 { left_in_passage -= 1 }
  }

  source
}

pub fn any_exam(question_count: Size, edit rng: Rng) -> Exam {
  exam.parse(any_exam_text(question_count, edit rng))
}

// Returns the exam's own scheme, or one in which questions are withdrawn or credited, and options
// are accepted.
pub fn any_scheme(master: Exam, edit rng: Rng) -> Scheme {
  var ruled = Scheme.of(master)
  share = [0.0, 0.1, 0.6][rng.below(3)]
  share_credited = [0.0, 0.3, 1.0][rng.below(3)]
  kept = rng.below(master.questions.size)
  for at, edit entry in ruled.questions {
    if not rng.chance(share) { continue }
    if at != kept and rng.chance(0.4) {
      entry.right.clear()
    } else if rng.chance(share_credited) {
      entry.is_credited = true
    } else {
      for _ in 0..rng.between(1, entry.option_count) {
        _ = entry.right.push_unique(rng.below(entry.option_count))
      }
    }
  }

  ruled
}

// An exam, three versions of it, and a batch of sheets with any marks and codes.
pub data Sitting {
  master: Exam,
  ruled: Scheme,
  versions: List<Version>,
  text: List<u8>,
  batch: List<Sheet>,
}

pub fn any_sitting(question_count: Size, sheet_count: Size, edit rng: Rng) -> Sitting {
  master = any_exam(question_count, edit rng)
  versions = shuffle.make_versions(master, 3, rng.next())
  var text = List<u8>()
  for candidate in 0..sheet_count {
    text.extend("c{candidate},{rng.below(4)},")
    for _ in 0..question_count {
      text.push(if rng.chance(0.2) { exam.letter(rng.below(26)) } else { "ABC-*"[rng.below(5)] })
    }

    text.push('\n')
  }

  var batch = Batch {}
  _ = batch.scan<0>(text, sheet_count, question_count, 3)
  text.grow_by(row.lanes, 'A')
  Sitting { master, ruled: any_scheme(master, edit rng), versions, text, batch: batch.sheets }
}

pub fn Sitting.marks_on(self, sheet: Sheet) -> [u8] {
  @text[sheet.marks_at..][..@master.questions.size]
}

fn any_label(version: Size, version_count: Size, edit rng: Rng) -> Text {
  candidate = if rng.chance(0.8) {
    "{rng.below(100_000)}"
  } else {
    "é7"[..2 + rng.below(2)].repeat(rng.below(36))
  }

  code = if rng.chance(0.85) { version + 1 } else { rng.below(version_count + 2) }
  "{candidate},{"0".repeat(if rng.chance(0.9) { 0 } else { rng.below(70) })}{code},"
}

// Bytes that mean something in a line, and the neighbors of those that a field or a mark can have.
const odd_bytes =
  concat([",\"\n\r\t\0\u{1f} !)+./09:@AZ[a~\u{7f}\u{feff}", [u8(0x80), 0xad, 0xc1, 0xff]])

// Returns a scanner's output for candidates from weak to perfect. Some sheets have wrong codes, and
// some lines are damaged, or begin or end in an unusual way.
pub fn any_scan(master: Exam, versions: [Version], line_count: Size, edit rng: Rng) -> List<u8> {
  var text = List<u8>()
  keys = versions.map(printed => printed.key(master))
  for _ in 0..line_count {
    start = text.size
    if rng.chance(0.03) { text.extend("\u{feff}") }
    if rng.chance(0.02) { text.extend("Candidate,Version,Answers\n\n") }

    version = rng.below(versions.size)
    text.extend(any_label(version, versions.size, edit rng))
    known = 1.2 * rng.float()
    for right in keys[version] {
      guess = if rng.chance(0.1) { exam.letter(rng.below(26)) } else { "ABCDE-*"[rng.below(7)] }
      text.push(if rng.float() < known { right } else { guess })
    }

    text.extend(if rng.chance(0.1) { "\r\n" } else { "\n" })
    at = rng.between(
      start,
      if rng.chance(0.5) { text.size - 1 } else { min(start + 9, text.size - 1) },
    )
    odd = odd_bytes[rng.below(odd_bytes.size)]
    match rng.below(20) {
      0 => text[at] = odd
      1 => text.insert(at, odd)
      2 => text.remove(at)
      else => {}
    }
  }

  if rng.chance(0.5) { text.pop() }
  text
}

// Returns the text of a ruling that voids the line, or gives it a version.
pub fn ruling_on(at: Int, candidate: [u8], version: Int?) -> List<u8> {
  index = version else return concat(["void,{at + 1},", candidate])
  concat(["version,{at + 1},", candidate, ",{index + 1}"])
}

// Returns the text of some rulings that fit the exam and the scan, in any order.
pub fn any_rulings(master: Exam, versions: [Version], scan: [u8], edit rng: Rng) -> List<u8> {
  var lines = List<List<u8>>()
  for at, entry in any_scheme(master, edit rng).questions {
    if entry.is_withdrawn() { lines.push(concat(["withdraw,{at + 1}"])) }
    if entry.is_credited { lines.push(concat(["credit,{at + 1}"])) }
    for option in entry.right.filter(option => option != master.questions[at].key) {
      lines.push(concat(["accept,{at + 1},{Char(exam.letter(option))}"]))
    }
  }

  share = [0.02, 0.3, 1.0][rng.below(3)]
  for line in plain.reports_on(master, versions, Rulings.without_file(master), 1, scan).lines {
    is_void = line.is_damaged or rng.chance(0.3)
    version = if is_void { none } else { rng.below(versions.size) }
    if rng.chance(share) { lines.push(ruling_on(line.at, line.candidate, version)) }
  }

  rng.shuffle(edit lines)
  lines.join(if rng.chance(0.5) { "\n" } else { "\r\n" })
}

// Joins lines as an editor might show them, with some comments and empty lines, and any line ends.
// Also returns the first line, as newlines count them, that has more after a carriage return.
pub fn with_any_line_ends(lines: [Str], edit rng: Rng) -> (Text, Int?) {
  var shown = List<Str>()
  for line in lines {
    while rng.chance(0.4) { shown.push(["# Agreed", "#", ""][rng.below(3)]) }
    shown.push(line)
  }

  var text = "", first_joined: Int? = none
  share_lone = [0.0, 0.1, 0.9][rng.below(3)]
  for line in shown {
    if text.ends_with("\r") and not line.is_empty() and first_joined is none {
      first_joined = text.count("\n") + 1
    }

    // Rulings allow only one return before a newline, except in a comment.
    most_returns = if line.starts_with("#") { 3 } else if text.ends_with("\r") { 0 } else { 1 }
    is_lone = most_returns > 0 and rng.chance(share_lone)
    text.add(line)
    text.add(if is_lone { "\r" } else { "\r".repeat(rng.between(0, most_returns)) + "\n" })
  }

  (text, first_joined)
}

// Opens a file so that it's read as a pipe is.
pub fn as_pipe(path: Path) -> Input { Input { origin: :stream(io.open(path)), opened: none } }
