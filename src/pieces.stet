// Cuts a scanner's output into pieces, each a run of whole lines, and works on them on all cores.
import cores
import io
import streams
import system
import tasks
import ./spares { Spares }

// Smaller pieces take a tenth longer, as they're written one at a time, and larger ones gain
// nothing.
pub const piece_bytes = 512 * 1024

// A piece is read and worked on in runs of lines of about this size, to need less memory.
const run_bytes = 64 * 1024

// Where the bytes come from. Only a `file` can be read from anywhere, and so on all cores at once.
// The others have to be read in order, as a pipe does.
pub type Origin = file(io.File, size: Size) | stream(io.File) | standard_input

// `opened` is how the input was at first, if it's a regular file, as any origin may be.
pub data Input { origin: Origin, opened: io.Stat? }

fn Origin.open_file(self) -> read io.File? {
  match self {
    :file(file, _) | :stream(file) => file
    :standard_input => none
  }
}

fn stat_of(file: read io.File?) -> io.Stat? {
  stat = if file is some(found) { found.stat() } else { try io.stat("/dev/stdin") }
  if stat.kind is :file { stat } else { none }
}

// Opens standard input if there's no path.
pub fn open(path: Path?) -> Input {
  file = if path is some(named) { some(io.open(named)) } else { io.open_stdin() }
  opened = stat_of(file)
  origin: Origin = match (take file, opened) {
    // Some files that the system makes up as they're read say that they're empty.
    (some(found), some(stat)) if stat.size > 0 => :file(found, stat.size)
    (some(found), _) => :stream(found)
    (none, _) => :standard_input
  }

  Input { origin, opened }
}

// This asks the open file and not its name, so it doesn't matter if another has taken its place.
fn Input.fail_if_changed(self) {
  opened = @opened else return
  file = @origin.open_file()
  now = stat_of(file)
  if now?.size != opened.size or now?.modified != opened.modified {
    fail io.Error { path: file?.name else "standard input", reason: :changed }
  }
}

type Span { at: Size, size: Size }

// A file that ends too soon has been cut short.
fn read_fully(file: io.File, at: Size, edit into: [u8]) {
  if file.read_at(at, edit into) < into.size { fail file.error(:changed) }
}

// Returns where the line that has the byte at `from` ends.
fn line_end(file: io.File, file_size: Size, from: Size) -> Size {
  var at = from, step: Size = 512
  while at < file_size {
    var bytes = List.filled(min(step, file_size - at), u8(0))
    read_fully(file, at, edit bytes)
    if bytes.find('\n') is some(found) { return at + found + 1 }
    at += bytes.size
    step = min(2 * step, piece_bytes)
  }

  file_size
}

fn next_span(file: io.File, file_size: Size, piece_size: Size, edit at: Size) -> Span? {
  if at >= file_size { return none }
  start = at
  at = line_end(file, file_size, start + piece_size)
  Span { at: start, size: at - start }
}

// Passes a span to `work` in runs of whole lines, each followed by `padding` bytes of `buffer`.
fn each_run(file: io.File, span: Span, padding: Size, edit buffer: List<u8>, work: fn([u8])) {
  end = span.at + span.size
  var at = span.at, most: Size = run_bytes
  while at < end {
    read_size = min(most, end - at)
    buffer.grow_to(read_size + padding, 0)
    read_fully(file, at, edit buffer[..read_size])

    // A line that's cut short is read again, with the next run.
    last = if at + read_size == end { read_size - 1 } else { buffer[..read_size].find_last('\n') }
    if last is some(found) {
      work(buffer[..found + 1 + padding])
      at += found + 1
    } else {
      most = span.size  // This line is longer than a run.
    }
  }
}

// A piece that has been read. It's the first `size` bytes of `text`.
type Piece { lines_before: Size, size: Size, text: List<u8> }

// How much of a file has been read, in bytes and in lines.
type Progress { at: Size = 0, lines: Size = 0 }

simd fn count_newlines(text: [u8]) -> Size { text.count(byte => byte == '\n') }

fn next_piece(
  file: io.File,
  file_size: Size,
  piece_size: Size,
  padding: Size,
  edit so_far: Progress,
) -> Piece? {
  span = try next_span(file, file_size, piece_size, edit so_far.at)
  var text = Texts.get()
  text.grow_to(span.size + padding, 0)
  read_fully(file, span.at, edit text[..span.size])

  lines_before = so_far.lines
  so_far.lines += count_newlines(text[..span.size])
  Piece { lines_before, size: span.size, text }
}

type Stream { reader: io.Reader, lines: streams.LineReader }

fn Stream.next_piece(edit self) -> Piece? {
  lines_before = @lines.number
  has_more = @lines.next(() => @reader.next()) catch streams.LineTooLong(_) {
    panic("lines have no limit")
  }

  if not has_more { return none }
  text = @lines.take_line_with_ending()
  Piece { lines_before, size: text.size, text }
}

// Counts how many more pieces may be started before an earlier one has been added.
type Room { free: Size, freed: tasks.Notify }

fn Room.try_enter(edit self) -> Bool {
  if @free == 0 { return false }
  @free -= 1
  true
}

fn Room.leave(edit self) {
  @free += 1
  @freed.wake_all()
}

locked port InProgress = Room { try_enter, leave }

// Like `cores.fold_stream`, which would keep four items for each core. Adding is the slowest stage,
// so those would only take up memory as they waited.
inline fn fold_with_few_waiting<T: Owned, Q: Owned, S: Owned, R: Copy + Owned>(
  take source: Q,
  next: concurrent fn(edit Q) -> T? fails io.Error,
  take initial: S,
  work: concurrent fn(take T) -> R fails io.Error,
  add: concurrent fn(edit S, take R) fails io.Error,
) -> S {
  freed = tasks.Notify.new()
  (total, _) = with InProgress = Room { free: cores.count() + 2, freed } {
    cores.fold_stream(
      source,
      (edit rest) => {
        // If the wait is canceled, the fold is failing, and one more piece does no harm.
        _ = freed.wait_until(test: () => InProgress.try_enter())
        next(edit rest)
      },
      :in_order,
      initial,
      work,
      (edit so_far, take done) => {
        add(edit so_far, done)
        InProgress.leave()
      },
    )
  }

  total
}

locked port Texts = Spares

// The fastest way to `fold`. Each core reads its own pieces, so none knows the lines before its
// own.
inline fn fold_side_by_side<S: Owned, R: Copy + Owned>(
  file: io.File,
  file_size: Size,
  piece_size: Size,
  padding: Size,
  take initial: S,
  start: concurrent fn(Size?) -> R,
  work: concurrent fn(edit R, [u8]),
  add: concurrent fn(edit S, take R) fails io.Error,
) -> S {
  with Texts = Spares.new(run_bytes + padding) {
    fold_with_few_waiting(
      Size(0),
      (edit at) => next_span(file, file_size, piece_size, edit at),
      initial,
      (take span) => {
        var done = start(none), buffer = Texts.get()
        each_run(file, span, padding, edit buffer, run => work(edit done, run))
        Texts.put_back(buffer)
        done
      },
      add,
    )
  }
}

// The cores take turns to read a file's next piece and count its lines.
inline fn fold_in_turns<S: Owned, R: Copy + Owned>(
  file: io.File,
  file_size: Size,
  piece_size: Size,
  padding: Size,
  take initial: S,
  start: concurrent fn(Size?) -> R,
  work: concurrent fn(edit R, [u8]),
  add: concurrent fn(edit S, take R) fails io.Error,
) -> S {
  with Texts = Spares.new(2 * piece_size + padding) {
    fold_with_few_waiting(
      Progress {},
      (edit so_far) => next_piece(file, file_size, piece_size, padding, edit so_far),
      initial,
      (take piece) => {
        var done = start(piece.lines_before)
        work(edit done, piece.text[..piece.size + padding])
        Texts.put_back(take piece.text)
        done
      },
      add,
    )
  }
}

// The cores take turns to read a stream, whose lines are always counted.
inline fn fold_stream<S: Owned, R: Copy + Owned>(
  take reader: io.Reader,
  piece_size: Size,
  padding: Size,
  take initial: S,
  start: concurrent fn(Size?) -> R,
  work: concurrent fn(edit R, [u8]),
  add: concurrent fn(edit S, take R) fails io.Error,
) -> S {
  fold_with_few_waiting(
    Stream { reader, lines: streams.LineReader.new_batching(system.no_limit, piece_size) },
    Stream.next_piece,
    initial,
    (take piece) => {
      // Padding may move the text, so it's added here, where the other cores needn't wait for it.
      piece.text.grow_by(padding, 0)
      var done = start(piece.lines_before)
      work(edit done, piece.text)
      done
    },
    add,
  )
}

// Makes a result for each piece of about `piece_size` bytes, and passes those to `add` in order. A
// result begins as `start(lines_before)`, and `work` adds each of the piece's runs of whole lines
// to it. A run is followed by `padding` bytes, which may hold anything. `lines_before` may be none
// without `counts_lines`, which takes longer. It fails with `:changed` if a file has been written
// to since it was opened.
pub inline fn fold<S: Owned, R: Copy + Owned>(
  input: Input,
  piece_size: Size,
  padding: Size,
  counts_lines: Bool,
  take initial: S,
  start: concurrent fn(Size?) -> R,
  work: concurrent fn(edit R, [u8]),
  add: concurrent fn(edit S, take R) fails io.Error,
) -> S {
  input.fail_if_changed()  // It may have been opened long ago, and then needn't be read in vain.

  total = match input.origin {
    :file(file, size) if counts_lines =>
      fold_in_turns(file, size, piece_size, padding, initial, start, work, add)
    :file(file, size) =>
      fold_side_by_side(file, size, piece_size, padding, initial, start, work, add)
    :stream(file) => fold_stream(file.reader(), piece_size, padding, initial, start, work, add)
    :standard_input => fold_stream(io.stdin(), piece_size, padding, initial, start, work, add)
  }

  input.fail_if_changed()
  total
}
