import random
import sim
import system { FakeDisk }
import ./exam
import ./helpers { any_exam, any_rulings, any_scan, as_pipe, ruling_on, sample_exam, sample_sheets }
import ./marks
import ./plain
import ./rulings { Mistake, Rulings }
import ./shuffle
import ./version { Version }

with Fs, Disk, FileInfo, FileControl = FakeDisk.new()

fn rulings_from(text: List<u8>?, master: exam.Exam, version_count: Size) -> Rulings {
  written = text else return Rulings.without_file(master)
  rulings.parse("rulings.csv", written, master, version_count)
}

fn sample_reporter(finds_repeats: Bool = true, ruled_by: List<u8>? = none) -> Reporter {
  master = exam.parse(sample_exam)
  given = rulings_from(ruled_by, master, 4)
  Reporter.new(master, shuffle.make_versions(master, 4, 2027), given, 6, finds_repeats)
}

// These fit the sample's sheets twice over.
const sample_rulings = concat(["void,16,gus\nwithdraw,7\nversion,6,eli,2\nversion,15,fay,1"])

// The names are spelled out here, so that a slip in `ReportFile` would show.
fn reports_in(folder: Str) -> List<List<u8>?> {
  names = ["scores.csv", "options.csv", "review.csv", "repeats.csv", "ruled.csv"]
  names.map(name => Fs.files.get("{folder}/{name}").map(bytes => copy bytes))
}

fn expect_any_order_to_agree(ruled_by: List<u8>?) {
  Fs.files["in"] = copy sample_sheets.repeat(2).bytes
  reporter = sample_reporter(ruled_by: ruled_by)
  _ = save_reports(reporter, pieces.open("in"), "whole")
  simulate(() => {
    _ = save_reports(reporter, pieces.open("in"), "cut", 30) catch _ { return }
    expect reports_in("cut") == reports_in("whole")
  })
}

fn expect_plain_reports(
  master: exam.Exam,
  versions: [Version],
  margin: Int,
  text: [u8],
  piece_size: Size,
  ruled_by: List<u8>? = none,
) {
  Fs.files["in"] = copy text
  given = rulings_from(ruled_by, master, versions.size)
  reporter = Reporter.new(master, versions, given, margin)
  expected = plain.reports_on(master, versions, given, margin, text)
  if expected.lines.is_empty() {
    expect save_reports(reporter, pieces.open("in"), "out", piece_size) fails NoSheets {}
    expect save_reports(reporter, as_pipe("in"), "piped", piece_size) fails NoSheets {}
    return
  }

  totals = save_reports(reporter, pieces.open("in"), "out", piece_size)

  // A pipe's pieces are cut by other code than a file's.
  expect save_reports(reporter, as_pipe("in"), "piped", piece_size) == totals
  expect reports_in("piped") == reports_in("out")

  // Looking for repeats changes no other report.
  unsearched = Reporter.new(master, versions, given, margin, finds_repeats: false)
  expect save_reports(unsearched, pieces.open("in"), "piped", piece_size)
    == Totals { ..totals, repeated: 0 }
  expect reports_in("piped") == reports_in("out")[..3] + [none] + reports_in("out")[4..]

  expect io.read("out/scores.csv") == concat([report.scores_header, expected.scores])
  expect io.read("out/review.csv") == concat([report.review_header, expected.review])
  expect io.read("out/repeats.csv") == concat([repeats.header, expected.repeats])
  expect reports_in("out")[4] == ruled_by.map(_ => concat([ruled.header, expected.ruled]))
  expect io.read_text("out/options.csv").lines()[1..].map(row => "{row.cut_last(',').0}")
    == expected.option_counts(master, given.scheme)

  listed = expected.review.utf8_lossy()
  expect totals.handed_in == expected.lines.size
  expect totals.scored == expected.answers.size
  expect totals.flagged == listed.count(",the version code may be wrong\n")
  expect totals.unscored == listed.count(",not scored: ")
  expect totals.repeated == expected.repeats.count(byte => byte == '\n')
  expect totals.marks_earned == expected.answers.sum(answers => marks.score(given.scheme, answers))
}

fn rows_without(candidate: [u8], report_path: Path) -> List<List<u8>> {
  rows = io.read(report_path)
  rows.split('\n').filter(row => row.cut(',').0 != candidate).map(row => copy row)
}

// Returns the score and the answers of each sheet in the file "in".
fn score_cells(master: exam.Exam, versions: [Version], ruled_by: [u8]) -> List<(Int, List<u8>)> {
  reporter =
    Reporter.new(master, versions, rulings.parse("rulings.csv", ruled_by, master, versions.size), 6)
  _ = save_reports(reporter, pieces.open("in"), "out")
  rows = io.read("out/scores.csv")
  rows.trim_end().split('\n').list()[1..].map(row => {
    cells = row.split(',').list()
    (cells[2].to_int() else panic("a score is a number"), copy cells[4])
  })
}

fn expect_one_run_whatever_fails(ruled_by: List<u8>?) {
  Fs.files["old.csv"] = copy "zed,1,------------\n".bytes
  Fs.files["new.csv"] = copy sample_sheets.repeat(2).bytes
  reporter = sample_reporter(finds_repeats: each(true, false), ruled_by: ruled_by)
  _ = save_reports(reporter, pieces.open("new.csv"), "new")
  _ = save_reports(
    sample_reporter(ruled_by: concat(["version,1,zed,2"])),
    pieces.open("old.csv"),
    "out",
  )
  runs = [reports_in("out"), reports_in("new")]

  always(
    () => {
      found = reports_in("out")
      is_from_one_run =
        runs.any(run => [0, 1, 2, 3, 4].all(i => found[i] is none or found[i] == run[i]))
      is_from_one_run and (found[0] is none or runs.has(found))
    },
    () => {
      simulate(() => sim.with_crashes(() => {
        _ = save_reports(reporter, pieces.open("new.csv"), "out") catch _ { return }
        expect reports_in("out") == runs[1]
      }))

      Disk.restart(Sim.below(9))
    },
  )
}

type QuestionCount = Int where 4 <= it <= 70

test "the reports don't depend on how the input is cut into pieces" {
  Fs.files["in"] = copy sample_sheets.repeat(10).trim_end().bytes
  reporter = sample_reporter()
  whole = save_reports(reporter, pieces.open("in"), "whole")
  expect save_reports(reporter, pieces.open("in"), "cut", each(1, 20, 21, 100)) == whole
  expect reports_in("cut") == reports_in("whole")
}

test "the reports don't depend on the order in which cores take pieces and reuse buffers" {
  expect_any_order_to_agree(ruled_by: none)
}

test "the reports don't depend on the cores' order when rulings need the lines counted" {
  expect_any_order_to_agree(ruled_by: sample_rulings)
}

test "the sample gets the plain version's reports" {
  master = exam.parse(sample_exam)
  versions = shuffle.make_versions(master, 4, 2027)
  expect_plain_reports(master, versions, each(1, 6), sample_sheets, piece_bytes)
}

test "any sitting gets the plain version's reports" (
  size: QuestionCount,
  line_count: u8,
  seed: u64,
) {
  var rng = random.new(seed)
  master = any_exam(size, edit rng)
  versions = shuffle.make_versions(master, rng.between(1, min(size - 1, 12)), seed)
  text = any_scan(master, versions, line_count, edit rng)
  piece_size = if rng.chance(0.5) { piece_bytes } else { rng.between(50, 5000) }
  margin = rng.between(1, size)
  expect_plain_reports(master, versions, margin, text, piece_size)
  expect_plain_reports(
    master,
    versions,
    margin,
    text,
    piece_size,
    any_rulings(master, versions, text, edit rng),
  )
}

test "a sitting with a batch fed again gets the plain version's reports" (
  piece_size: u8,
  seed: u64,
) {
  var rng = random.new(seed)
  master = exam.parse(sample_exam)
  versions = shuffle.make_versions(master, 4, 2027)
  (jammed, other) =
    (any_scan(master, versions, 20, edit rng), any_scan(master, versions, 9, edit rng))
  text = concat([jammed, "\n", other, "\n", jammed[rng.below(jammed.size)..]])
  expect_plain_reports(master, versions, 6, text, 50 + Int(piece_size))
  expect_plain_reports(
    master,
    versions,
    6,
    text,
    50 + Int(piece_size),
    any_rulings(master, versions, text, edit rng),
  )
}

test "an exam that ends at the edge of a row gets the plain version's reports" {
  var rng = random.new(each(1, 2, 3, 4))
  master = any_exam(each(63, 64, 65, 128, 129, 256, 257), edit rng)
  versions = shuffle.make_versions(master, 3, 1)
  text = any_scan(master, versions, 300, edit rng)
  expect_plain_reports(master, versions, 15, text, piece_bytes)
  expect_plain_reports(
    master,
    versions,
    15,
    text,
    piece_bytes,
    any_rulings(master, versions, text, edit rng),
  )
}

test "the shortest lines, whose rows grow most, get the plain version's reports if all are alike" {
  master = exam.parse("question: Is it?\n* Yes\n- No")
  text = "a,{each(1, 2)},A\n".repeat(1000)
  expect_plain_reports(master, shuffle.make_versions(master, 2, 1), 1, text.trim_end(), piece_bytes)
}

test "the shortest lines with no code get the plain version's reports if each is ruled a long one" {
  master = exam.parse("question: Which?\n* a\n" + "- b\n".repeat(5))
  count = each(1, 1000)
  given = List.filled_by(count, at => ruling_on(at, "a", 100)).join("\n")
  text = "a,,A\n".repeat(count)
  expect_plain_reports(
    master,
    shuffle.make_versions(master, 101, 1),
    1,
    text.trim_end(),
    piece_bytes,
    given,
  )
}

test "a plan with too many versions to compare their keys gets the plain version's reports" {
  var rng = random.new(1)
  master = any_exam(8, edit rng)
  versions = shuffle.make_versions(master, 501, 1)
  expect_plain_reports(master, versions, 3, any_scan(master, versions, 60, edit rng), piece_bytes)
}

test "a sheet or a damaged line that's longer than a run gets the plain version's reports" {
  master = exam.parse(sample_exam)
  long_line = "c".repeat(70_000) + each(",1,ACBBCBDABDBD", ",1,ACBB", "")
  text = "{sample_sheets}{long_line}\n{sample_sheets}{long_line}"
  expect_plain_reports(master, shuffle.make_versions(master, 4, 2027), 6, text, piece_bytes)
}

test "a ruling is refused just if it doesn't fit its line, and changes no other sheet's row" (
  piece_size: u8,
  seed: u64,
) {
  var rng = random.new(seed)
  master = exam.parse(sample_exam)
  versions = shuffle.make_versions(master, 4, 2027)
  text = any_scan(master, versions, 12, edit rng)
  Fs.files["in"] = copy text
  lines = plain.reports_on(master, versions, Rulings.without_file(master), 6, text).lines
  _ = save_reports(sample_reporter(), pieces.open("in"), "out")
  before = reports_in("out")

  // The ruling has some line's candidate, and often the number of a line near it.
  named = lines[rng.below(lines.size)]
  at = if rng.chance(0.6) { named.at } else { max(named.at + rng.between(-2, 2), 0) }
  version = if rng.chance(0.5) { none } else { rng.below(4) }
  fits = lines.any(
    line => line.at == at
      and line.candidate == named.candidate
      and (version is none or not line.is_damaged)
  )

  reporter = sample_reporter(ruled_by: concat(["\n", ruling_on(at, named.candidate, version)]))
  if not fits {
    expect save_reports(reporter, pieces.open("in"), "out", 1 + Int(piece_size)) fails Misfit {
      mistake: Mistake { line: 2, .. },
      ..,
    }

    expect reports_in("out") == before
    return
  }

  others = rows_without(named.candidate, "out/scores.csv")
  _ = save_reports(reporter, pieces.open("in"), "out", 1 + Int(piece_size))
  expect rows_without(named.candidate, "out/scores.csv") == others
}

test "one more credit gives its mark to each letter that lacked it, and changes no other score" (
  size: QuestionCount,
  seed: u64,
) {
  var rng = random.new(seed)
  master = any_exam(size, edit rng)
  versions = shuffle.make_versions(master, 3, seed)
  text = any_scan(master, versions, 30, edit rng)
  Fs.files["in"] = copy text
  question = rng.below(size)

  // The credit comes first, and the other rulings leave its question alone.
  others = any_rulings(master, versions, text, edit rng)
    .split('\n')
    .filter(ruling => {
      fields = ruling.trim().split(',').list()
      fields[0] is "void" | "version" or fields.get(1)?.to_int() != question + 1
    })
    .map(ruling => copy ruling)
    .join("\n")

  before = score_cells(master, versions, others)
  after = score_cells(master, versions, concat(["credit,{question + 1}\n", others]))
  expect after == before.map(((score, answers)) => {
    answer = answers[question]
    gains = answer is not '-' | '*' and answer != exam.letter(master.questions[question].key)
    (score + Int(gains), answers)
  })
}

test "a file is synced once it has grown enough, and not again until it grows" {
  file = io.create_new("draft", replacing: none)
  for size in [sync_bytes - 1, sync_bytes] {
    file.resize(size)
    _ = tasks.within(1s, () => sync_as_it_grows(file))
    expect Disk.sync_yielding.calls.size == size / sync_bytes
  }
}

test "whatever fails, a folder never mixes two runs, or has scores without the other reports" {
  expect_one_run_whatever_fails(ruled_by: none)
}

test "whatever fails in a run with rulings, a folder never mixes two runs, or has scores alone" {
  expect_one_run_whatever_fails(ruled_by: sample_rulings)
}
