// Scores a scanner's output a line at a time, with no thought for speed. The fast code is tested
// against this, and shares only the one-sheet marking with it.
import ./exam { Exam }
import ./marks
import ./rulings { Rulings }
import ./scheme { Scheme }
import ./version { Version }

// A line that may be ruled on, counted from 0, with its candidate as review.csv would show it.
pub data Line { at: Size, candidate: List<u8>, is_damaged: Bool }

// The rows of four reports, and each scored sheet's answers in the master order.
pub data Reports {
  scores: List<u8> = [],
  review: List<u8> = [],
  repeats: List<u8> = [],
  ruled: List<u8> = [],
  answers: List<List<u8>> = [],
  lines: List<Line> = [],
}

fn is_field(field: [u8]) -> Bool { field.all(c => c != '"' and c >= ' ' and c != 127) }

fn damage_in(line: [u8], question_count: Size) -> Text? {
  fields = line.split(',').list()
  if fields.size >= 5 { return "this line may hold several sheets" }
  if fields.size < 3 or not is_field(fields[0]) or not is_field(fields[1]) {
    return "expected three fields with no quotes or control characters"
  }

  if fields[0].is_empty() { return "the candidate is missing" }
  sheet = line[fields[0].size + fields[1].size + 2..]
  if sheet.find_where(c => c is not 'A'..='Z' | '-' | '*') is some(at) {
    return "mark {at + 1} isn't a capital letter or - or *"
  }

  if sheet.size != question_count {
    return "expected {question_count} marks but found {sheet.size}"
  }

  none
}

// This takes it that each ruling fits its line.
pub fn reports_on(
  master: Exam,
  versions: [Version],
  given: Rulings,
  margin: Int,
  text: [u8],
) -> Reports {
  var reports = Reports {}
  var first_lines = Map<[u8], Int>()
  for at, whole_line in text.split('\n').list() {
    unmarked = whole_line.strip_prefix("\u{feff}") else whole_line
    line = unmarked.strip_suffix("\r") else unmarked
    if line.is_empty() or line.equals_no_case_ascii("candidate,version,answers") { continue }

    fields = line.split(',').list()
    ruling = given.on_sheets.first_where(each_one => each_one.line == at)
    if damage_in(line, master.questions.size) is some(damage) {
      candidate = if fields.size > 1 and is_field(fields[0]) { fields[0] } else { line[..0] }
      reports.lines.push(Line { at, candidate, is_damaged: true })
      if ruling is none {
        reports.review.append(concat(["{at + 1},", candidate, ",,,,,not scored: {damage}\n"]))
      } else {
        reports.ruled.append(concat(["{at + 1},", candidate, ",,void,\n"]))
      }

      continue
    }

    reports.lines.push(Line { at, candidate: fields[0], is_damaged: false })
    var label = concat([fields[0], ",", fields[1], ","]), code = fields[1].parse_digits(10) else 0
    scores =
      versions.map(printed => marks.score(given.scheme, marks.unscramble(printed, fields[2])))
    if ruling is some(found) {
      index = found.version else {
        reports.ruled.append(concat(["{at + 1},", label, "void,\n"]))
        continue
      }

      code = index + 1
      reports.ruled.append(concat(["{at + 1},", label, "{code},{scores[index]}\n"]))
      label = concat([fields[0], ",{code},"])
    }

    best = scores.max() else panic("there are no versions")
    fit = "{(scores.find(best) else 0) + 1},{best}"
    if not (1 <= code <= versions.size) {
      cells = ",{fit},not scored: no version has this code\n"
      reports.review.append(concat(["{at + 1},", label, cells]))
      continue
    }

    if first_lines.get(fields[0]) is some(first_line) {
      reports.repeats.append(concat(["{at + 1},", fields[0], ",{first_line}\n"]))
    } else {
      first_lines[fields[0]] = at + 1
    }

    score = scores[code - 1]
    answers = marks.unscramble(versions[code - 1], fields[2])
    flagged = if best - score >= margin and ruling is none { "yes" } else { "no" }
    reports.scores.append(concat([label, "{score},{flagged},", answers, "\n"]))
    reports.answers.push(answers)
    if flagged == "yes" {
      cells = "{score},{fit},the version code may be wrong\n"
      reports.review.append(concat(["{at + 1},", label, cells]))
    }
  }

  reports
}

// Returns the first four cells of each row of options.csv.
pub fn Reports.option_counts(self, master: Exam, ruled: Scheme) -> List<Text> {
  var rows = List<Text>()
  for at, question in master.questions {
    letters = List.filled_by(question.options.size, i => exam.letter(i))
    names = letters.map(letter => "{Char(letter)}") + ["blank", "double", "stray"]
    for i, answer in letters + ['-', '*', '?'] {
      count = @answers.count(answers => answers[at] == answer)
      right = ruled.questions[at].right
      is_right = if ruled.questions[at].is_credited {
        if names[i] is "blank" | "double" { "no" } else { "credited" }
      } else {
        if right.any(option => option == i) { "yes" } else { "no" }
      }

      rows.push(
        "{at + 1},{names[i]},{if right.is_empty() { "withdrawn" } else { is_right }},{count}"
      )
    }
  }

  rows
}
