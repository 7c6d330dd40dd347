// Streams a file of sheets through all cores, and saves the reports in a folder.
import io
import tasks
import ./blocks { Blocks }
import ./pieces { Input, piece_bytes }
import ./repeats { Register }
import ./report { Part, Reporter, Totals }
import ./ruled { Outcome }
import ./sheets
import ./spares { Spares }

const report_names = ["scores.csv", "options.csv", "review.csv", "repeats.csv", "ruled.csv"]

const block_bytes = 64 * 1024
const sync_bytes = 4 * 1024 * 1024

// A report is written under this name until all of them are complete.
fn draft(folder: Path, name: Str) -> Path { "{folder}/.{name}.partial" }

// Returns the report, if any, that would replace this file, either itself or with its draft.
pub fn report_replacing(file: Path, folder: Path) -> Text? {
  for name in report_names {
    if io.is_same_file(file, "{folder}/{name}") or io.is_same_file(file, draft(folder, name)) {
      return "{name}"
    }
  }

  none
}

fn start_draft(folder: Path, name: Str) -> io.File {
  io.remove(draft(folder, name))
  io.create_new(draft(folder, name), replacing: "{folder}/{name}")
}

// Syncs a file each time it has grown by `sync_bytes`, until the task is canceled. The disk then
// works while the cores do, and the sync that counts, at the end, has little left to wait for.
fn sync_as_it_grows(file: io.File) {
  var synced: Size = 0
  while tasks.sleep(2ms) is :woke {
    size = file.size() catch _ { continue }
    if size - synced >= sync_bytes {
      // If this fails, so does every later write or sync of the file, and those are reported.
      file.sync() catch _ {}
      synced = size
    }
  }
}

locked port Rows = Spares

type Output {
  scores: Blocks,
  review: Blocks,
  totals: Totals,
  register: Register,
  outcomes: List<Outcome> = [],
}

// The input is empty, or has only empty lines and headers.
pub data NoSheets {}

// A damaged line counts as a sheet. A void one is in neither total, but its ruling has found it.
fn Output.has_sheets(self) -> Bool {
  @totals.scored + @totals.unscored > 0
    or @outcomes.any(outcome => outcome is not :refused(:no_sheet))
}

fn write(file: io.File, edit blocks: Blocks, bytes: [u8]) {
  blocks.add(bytes, (at, block) => file.write_at(at, block))
}

fn write_rows(
  reporter: Reporter,
  input: Input,
  piece_size: Size,
  scores: io.File,
  review: io.File,
) -> Output {
  var empty = Output {
    scores: Blocks.new(block_bytes),
    review: Blocks.new(block_bytes),
    totals: reporter.empty_totals(),
    register: Register.new(),
  }

  write(scores, edit empty.scores, report.scores_header)
  write(review, edit empty.review, report.review_header)

  var output = with Rows = Spares.new(2 * piece_size) {
    pieces.fold(
      input,
      piece_size,
      sheets.padding,
      counts_lines: reporter.needs_lines_counted(),
      empty,
      counted => reporter.empty_part(Rows.get(), counted),
      (edit part, text) => reporter.report_on(text, edit part),
      (edit so_far, take part) => {
        write(scores, edit so_far.scores, part.score_rows())
        write(review, edit so_far.review, part.review_rows(so_far.totals.lines))
        so_far.register.add(part.roll, so_far.totals.lines)
        so_far.outcomes.extend(part.outcomes)
        so_far.totals.add(part.totals)
        Rows.put_back(part.into_buffer())
      },
    )
  }

  output.scores.flush((at, rest) => scores.write_at(at, rest))
  output.review.flush((at, rest) => review.write_at(at, rest))
  output
}

// Returns the number of repeats.
fn write_repeats(register: Register, file: io.File) -> Size {
  found = register.repeats()
  file.add(repeats.header)
  for chunk in found.chunks(4096) {
    var rows = List<u8>()
    for repeat in chunk { repeat.add_row(edit rows) }
    file.add(rows)
  }

  file.sync()
  found.size
}

// Fails if any ruling wasn't applied.
fn write_ruled(reporter: Reporter, outcomes: [Outcome], file: io.File) {
  rows = ruled.rows(reporter.rulings.on_sheets, outcomes)
  file.add(ruled.header)
  file.add(rows)
  file.sync()
}

fn is_wanted(name: Str, reporter: Reporter) -> Bool {
  match name {
    "repeats.csv" => reporter.finds_repeats
    "ruled.csv" => reporter.rulings.count is not none
    else => true
  }
}

fn write_drafts(reporter: Reporter, input: Input, piece_size: Size, folder: Path) -> Totals {
  (scores, review) = (start_draft(folder, "scores.csv"), start_draft(folder, "review.csv"))
  output = tasks.cancel_when(
    () => write_rows(reporter, input, piece_size, scores, review),
    () => sync_as_it_grows(scores),
  )

  if not output.has_sheets() { fail NoSheets {} }
  if is_wanted("ruled.csv", reporter) {
    write_ruled(reporter, output.outcomes, start_draft(folder, "ruled.csv"))
  }

  var totals = output.totals
  if is_wanted("repeats.csv", reporter) {
    totals.repeated = write_repeats(output.register, start_draft(folder, "repeats.csv"))
  }

  // An interrupted run may have left drafts of the others.
  for name in report_names {
    if not is_wanted(name, reporter) { io.remove(draft(folder, name)) }
  }

  options = start_draft(folder, "options.csv")
  options.add(reporter.options_csv(totals))
  options.sync()
  scores.sync()
  review.sync()
  totals
}

// The folder never has reports from two different runs, and if it has scores.csv, it has them all.
// So the old scores.csv is the first to go, and the new one is the last to arrive.
pub fn save_reports(
  reporter: Reporter,
  input: Input,
  folder: Path,
  piece_size: Size = piece_bytes,
) -> Totals {
  io.make_folders(folder)
  _lock = io.lock("{folder}/")

  totals = write_drafts(reporter, input, piece_size, folder) catch e {
    // The first failure is the one to report. The next run removes any draft that's left.
    for name in report_names {
      io.remove(draft(folder, name)) catch _ {}
    }

    fail e
  }

  for name in report_names { io.remove("{folder}/{name}") }
  for _, name in reverse report_names {
    if is_wanted(name, reporter) { io.rename(draft(folder, name), "{folder}/{name}") }
  }

  totals
}
