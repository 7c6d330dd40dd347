// Streams a file of sheets through all cores, and saves the three reports in a folder.
import io
import tasks
import ./pieces { Input, piece_bytes }
import ./report { Part, Reporter, Totals }
import ./spares { Spares }

pub const report_names = ["scores.csv", "options.csv", "review.csv"]

const sync_bytes = 16 * 1024 * 1024

// A report is written under this name until all three are complete.
fn draft(folder: Path, name: Str) -> Path { "{folder}/.{name}.partial" }

fn start_draft(folder: Path, name: Str, first_rows: Str) -> io.File {
  io.remove(draft(folder, name))
  file = io.create_new(draft(folder, name), replacing: "{folder}/{name}")
  file.add(first_rows)
  file
}

// Syncs a file each time it has grown by `sync_bytes`, until the task is canceled. The disk then
// works while the cores do, and the sync that counts, at the end, has little left to wait for.
fn sync_as_it_grows(file: io.File) {
  var synced: Size = 0
  while tasks.sleep(2ms) is :woke {
    size = file.size() catch _ { continue }
    if size - synced >= sync_bytes {
      // If this fails, so does every later write or sync of the file, and those are reported.
      file.sync() catch _ {}
      synced = size
    }
  }
}

locked port Rows = Spares

fn write_rows(
  reporter: Reporter,
  take input: Input,
  piece_size: Size,
  scores: io.File,
  review: io.File,
) -> Totals {
  with Rows = Spares.new() {
    pieces.fold(
      input,
      piece_size,
      report.padding,
      reporter.empty_totals(),
      piece => reporter.report_on(piece, Rows.get()),
      (edit so_far, take part) => {
        scores.add(part.score_rows)
        review.add(part.review_rows(so_far.lines))
        so_far.add(part.totals)
        Rows.put_back(take part.score_rows)
      },
    )
  }
}

fn write_drafts(reporter: Reporter, take input: Input, piece_size: Size, folder: Path) -> Totals {
  scores = start_draft(folder, "scores.csv", report.scores_header)
  review = start_draft(folder, "review.csv", report.review_header)
  var unread: Input? = input
  totals = tasks.cancel_when(
    () => write_rows(
      reporter,
      unread.take() else panic("this runs once"),
      piece_size,
      scores,
      review,
    ),
    () => sync_as_it_grows(scores),
  )

  options = start_draft(folder, "options.csv", reporter.options_csv(totals))
  options.sync()
  scores.sync()
  review.sync()
  totals
}

// The folder never has reports from two different runs, and if it has scores.csv, it has all three.
// So the old scores.csv is the first to go, and the new one is the last to arrive.
pub fn save_reports(
  reporter: Reporter,
  take input: Input,
  folder: Path,
  piece_size: Size = piece_bytes,
) -> Totals {
  io.make_folders(folder)
  _lock = io.lock("{folder}/")

  totals = write_drafts(reporter, input, piece_size, folder) catch e {
    // The first failure is the one to report. The next run removes any draft that's left.
    for name in report_names {
      io.remove(draft(folder, name)) catch _ {}
    }

    fail e
  }

  for name in report_names { io.remove("{folder}/{name}") }
  for _, name in reverse report_names { io.rename(draft(folder, name), "{folder}/{name}") }
  totals
}
