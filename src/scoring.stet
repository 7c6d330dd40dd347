// Streams a file of sheets through all cores, and saves the three reports in a folder.
import io
import parallel
import streams
import system
import ./report { Reporter, Totals }

pub const report_names = ["scores.csv", "options.csv", "review.csv"]

// A piece and all that's made from it fit in one core's cache.
pub const piece_bytes = 256 * 1024
const pieces_at_once = 32

type Input { file: io.Reader, lines: streams.LineReader }

// Returns the next few runs of whole lines, or an empty list at the end.
fn Input.next_pieces(edit self) -> List<List<u8>> {
  var pieces = List<List<u8>>()
  while pieces.size < pieces_at_once {
    has_more = @lines.next(() => @file.next()) catch streams.LineTooLong(_) {
      panic("lines have no limit")
    }

    if not has_more { break }
    pieces.push(@lines.take_line_with_ending())
  }

  pieces
}

fn write_rows(
  reporter: Reporter,
  edit input: Input,
  add_scores: fn([u8]) fails io.Error,
  add_review: fn([u8]) fails io.Error,
) -> Totals {
  add_scores(report.scores_header)
  add_review(report.review_header)

  var totals = reporter.empty_totals()
  loop {
    pieces = input.next_pieces()
    if pieces.is_empty() { return totals }

    for part in parallel.map(pieces, piece => reporter.report_on(piece)) {
      add_scores(part.score_rows)
      add_review(part.review_rows(totals.lines))
      totals.add(part.totals)
    }
  }
}

// The folder never has reports from two different runs, and if it has scores.csv, it has all three.
// So the old reports go once the input has been read, and the new scores.csv is saved last.
pub fn save_reports(
  reporter: Reporter,
  take file: io.Reader,
  folder: Path,
  piece_size: Size = piece_bytes,
) -> Totals {
  io.make_folders(folder)
  _lock = io.lock("{folder}/")

  var input = Input { file, lines: streams.LineReader.new_batching(system.no_limit, piece_size) }
  var totals = reporter.empty_totals()
  io.save_with("{folder}/scores.csv", add_scores => {
    io.save_with("{folder}/review.csv", add_review => {
      totals = write_rows(reporter, edit input, add_scores, add_review)
      io.remove("{folder}/scores.csv")
      io.remove("{folder}/options.csv")
    })

    io.save("{folder}/options.csv", reporter.options_csv(totals))
  })

  totals
}
