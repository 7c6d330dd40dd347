// Streams a file of sheets through all cores, and saves the reports in a folder.
import io
import tasks
import ./blocks { Blocks }
import ./pieces { Input, piece_bytes }
import ./repeats { Register }
import ./report { Part, Reporter, Totals }
import ./ruled { Outcome }
import ./rulings
import ./sheets
import ./spares { Spares }

// A run may go without an optional report, and then leaves none of that name.
table ReportFile | file_name: Str | is_optional: Bool {
  scores         | "scores.csv"   | false
  options        | "options.csv"  | false
  review         | "review.csv"   | false
  repeats        | "repeats.csv"  | true
  ruled          | "ruled.csv"    | true
}

const block_bytes = 64 * 1024
const sync_bytes = 4 * 1024 * 1024

fn ReportFile.path_in(self, folder: Path) -> Path { "{folder}/{@file_name}" }

// A report is written under this name until all of them are complete.
fn ReportFile.draft_in(self, folder: Path) -> Path { "{folder}/.{@file_name}.partial" }

// Returns the report, if any, that would replace this file, either itself or with its draft.
pub fn report_replacing(file: Path, folder: Path) -> Text? {
  for which in ReportFile.all {
    if io.is_same_file(file, which.path_in(folder))
        or io.is_same_file(file, which.draft_in(folder)) {
      return "{which.file_name}"
    }
  }

  none
}

// The reports that a run has begun to write.
type Drafts { folder: Path, started: List<ReportFile> = [] }

fn Drafts.start(edit self, which: ReportFile) -> io.File {
  @started.push(which)
  io.remove(which.draft_in(@folder))
  io.create_new(which.draft_in(@folder), replacing: which.path_in(@folder))
}

// An interrupted run may have left drafts of the reports that this one goes without.
fn Drafts.remove_leftovers(self) {
  for which in ReportFile.all {
    if which.is_optional and not @started.has(which) { io.remove(which.draft_in(@folder)) }
  }
}

// This follows a failure, which is the one to report. The next run removes any draft that's left.
fn Drafts.abandon(self) {
  for which in ReportFile.all {
    io.remove(which.draft_in(@folder)) catch _ {}
  }
}

// Wherever this is stopped, the folder never has reports from two different runs, and if it has
// scores.csv, it has them all. So the old scores.csv is the first to go, and the new one is the
// last to arrive.
fn Drafts.publish(self) {
  scores = ReportFile.scores
  io.remove(scores.path_in(@folder))
  for which in ReportFile.all {
    if which != scores { io.remove(which.path_in(@folder)) }
  }

  for which in @started {
    if which != scores { io.rename(which.draft_in(@folder), which.path_in(@folder)) }
  }

  io.rename(scores.draft_in(@folder), scores.path_in(@folder))
}

// Syncs a file each time it has grown by `sync_bytes`, until the task is canceled. The disk then
// works while the cores do, and the sync that counts, at the end, has little left to wait for.
fn sync_as_it_grows(file: io.File) {
  var synced: Size = 0
  while tasks.sleep(2ms) is :woke {
    size = file.size() catch _ { continue }
    if size - synced >= sync_bytes {
      // If this fails, so does every later write or sync of the file, and those are reported.
      file.sync() catch _ {}
      synced = size
    }
  }
}

locked port Rows = Spares

type Output {
  scores: Blocks,
  review: Blocks,
  totals: Totals,
  register: Register,
  outcomes: List<Outcome> = [],
}

// The input is empty, or has only empty lines and headers.
pub data NoSheets {}

// A ruling in this file doesn't fit its line of the sheets.
pub data Misfit { file_name: Text, mistake: rulings.Mistake }

fn write(file: io.File, edit blocks: Blocks, bytes: [u8]) {
  blocks.add(bytes, (at, block) => file.write_at(at, block))
}

fn write_rows(
  reporter: Reporter,
  input: Input,
  piece_size: Size,
  scores: io.File,
  review: io.File,
) -> Output {
  var empty = Output {
    scores: Blocks.new(block_bytes),
    review: Blocks.new(block_bytes),
    totals: reporter.empty_totals(),
    register: Register.new(),
  }

  write(scores, edit empty.scores, report.scores_header)
  write(review, edit empty.review, report.review_header)

  var output = with Rows = Spares.new(2 * piece_size) {
    pieces.fold(
      input,
      piece_size,
      sheets.padding,
      counts_lines: reporter.needs_lines_counted(),
      empty,
      counted => reporter.empty_part(Rows.get(), counted),
      (edit part, text) => reporter.report_on(text, edit part),
      (edit so_far, take part) => {
        write(scores, edit so_far.scores, part.score_rows())
        write(review, edit so_far.review, part.review_rows(so_far.totals.lines))
        so_far.register.add(part.roll, so_far.totals.lines)
        so_far.outcomes.extend(part.outcomes)
        so_far.totals.add(part.totals)
        Rows.put_back(part.into_buffer())
      },
    )
  }

  output.scores.flush((at, rest) => scores.write_at(at, rest))
  output.review.flush((at, rest) => review.write_at(at, rest))
  output
}

// Returns the number of repeats.
fn write_repeats(register: Register, file: io.File) -> Size {
  found = register.repeats()
  file.add(repeats.header)
  for chunk in found.chunks(4096) {
    var rows = List<u8>()
    for repeat in chunk { repeat.add_row(edit rows) }
    file.add(rows)
  }

  file.sync()
  found.size
}

// Fails if any ruling wasn't applied.
fn write_ruled(reporter: Reporter, outcomes: [Outcome], file: io.File) {
  rows = ruled.rows(reporter.rulings.on_sheets, outcomes)
  file.add(ruled.header)
  file.add(rows)
  file.sync()
}

fn write_drafts(reporter: Reporter, input: Input, piece_size: Size, edit drafts: Drafts) -> Totals {
  (scores, review) = (drafts.start(:scores), drafts.start(:review))
  output = tasks.cancel_when(
    () => write_rows(reporter, input, piece_size, scores, review),
    () => sync_as_it_grows(scores),
  )

  if output.totals.handed_in == 0 { fail NoSheets {} }
  if reporter.rulings.file is some(given) {
    write_ruled(reporter, output.outcomes, drafts.start(:ruled)) catch rulings.Mistake(mistake) {
      fail Misfit { file_name: given.name, mistake }
    }
  }

  var totals = output.totals
  if reporter.finds_repeats {
    totals.repeated = write_repeats(output.register, drafts.start(:repeats))
  }

  drafts.remove_leftovers()

  options = drafts.start(:options)
  options.add(reporter.options_csv(totals))
  options.sync()
  scores.sync()
  review.sync()
  totals
}

// Replaces the folder's reports, or fails and leaves them as they were if the sheets or the rulings
// are refused. Runs into one folder take turns.
pub fn save_reports(
  reporter: Reporter,
  input: Input,
  folder: Path,
  piece_size: Size = piece_bytes,
) -> Totals {
  io.make_folders(folder)
  _lock = io.lock("{folder}/")

  var drafts = Drafts { folder }
  totals = write_drafts(reporter, input, piece_size, edit drafts) catch e {
    drafts.abandon()
    fail e
  }

  drafts.publish()
  totals
}
