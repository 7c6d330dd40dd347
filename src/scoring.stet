// Streams a file of sheets through all cores, and saves the three reports in a folder.
import cores
import io
import streams
import system
import tasks
import ./report { Part, Reporter, Totals }

pub const report_names = ["scores.csv", "options.csv", "review.csv"]

// A piece and all that's made from it fit in one core's cache.
pub const piece_bytes = 256 * 1024

const sync_bytes = 16 * 1024 * 1024

type Input { file: io.Reader, lines: streams.LineReader }

// Returns the next run of whole lines, or none at the end.
fn Input.next(edit self) -> List<u8>? {
  has_more = @lines.next(() => @file.next()) catch streams.LineTooLong(_) {
    panic("lines have no limit")
  }

  if has_more { @lines.take_line_with_ending() } else { none }
}

// A report is written under this name until all three are complete.
fn draft(folder: Path, name: Str) -> Path { "{folder}/.{name}.partial" }

fn start_draft(folder: Path, name: Str, first_rows: Str) -> io.File {
  io.remove(draft(folder, name))
  file = io.create_new(draft(folder, name), replacing: "{folder}/{name}")
  file.add(first_rows)
  file
}

// Syncs a file each time it has grown by `sync_bytes`, until the task is canceled. The disk then
// works while the cores do, and the sync that counts, at the end, has little left to wait for.
fn sync_as_it_grows(file: io.File) {
  var synced: Size = 0
  while tasks.sleep(2ms) is :woke {
    size = file.size() catch _ { continue }
    if size - synced >= sync_bytes {
      // If this fails, so does every later write or sync of the file, and those are reported.
      file.sync() catch _ {}
      synced = size
    }
  }
}

fn write_rows(reporter: Reporter, take input: Input, scores: io.File, review: io.File) -> Totals {
  (totals, _) = cores.fold_stream(
    input,
    Input.next,
    :in_order,
    reporter.empty_totals(),
    (take piece) => reporter.report_on(piece),
    (edit so_far, take part) => {
      scores.add(part.score_rows)
      review.add(part.review_rows(so_far.lines))
      so_far.add(part.totals)
    },
  )

  totals
}

fn write_drafts(reporter: Reporter, take input: Input, folder: Path) -> Totals {
  scores = start_draft(folder, "scores.csv", report.scores_header)
  review = start_draft(folder, "review.csv", report.review_header)
  var unread: Input? = input
  totals = tasks.cancel_when(
    () => write_rows(reporter, unread.take() else panic("this runs once"), scores, review),
    () => sync_as_it_grows(scores),
  )

  options = start_draft(folder, "options.csv", reporter.options_csv(totals))
  options.sync()
  scores.sync()
  review.sync()
  totals
}

// The folder never has reports from two different runs, and if it has scores.csv, it has all three.
// So the old scores.csv is the first to go, and the new one is the last to arrive.
pub fn save_reports(
  reporter: Reporter,
  take file: io.Reader,
  folder: Path,
  piece_size: Size = piece_bytes,
) -> Totals {
  io.make_folders(folder)
  _lock = io.lock("{folder}/")

  input = Input { file, lines: streams.LineReader.new_batching(system.no_limit, piece_size) }
  totals = write_drafts(reporter, input, folder) catch e {
    // The first failure is the one to report. The next run removes any draft that's left.
    for name in report_names {
      io.remove(draft(folder, name)) catch _ {}
    }

    fail e
  }

  for name in report_names { io.remove("{folder}/{name}") }
  for _, name in reverse report_names { io.rename(draft(folder, name), "{folder}/{name}") }
  totals
}
