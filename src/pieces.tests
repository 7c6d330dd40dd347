import system { FakeDisk }
import ./helpers { as_pipe }

with Fs, Disk, FileInfo, FileControl = FakeDisk.new()

fn runs_of(input: Input, piece_size: Size) -> List<List<u8>> {
  fold(
    input,
    piece_size,
    3,
    counts_lines: false,
    List<List<u8>>(),
    _ => List<List<u8>>(),
    (edit runs, run) => runs.push(copy run[..run.size - 3]),
    (edit all, take runs) => all.append(runs),
  )
}

test "pieces are runs of whole lines, with every byte once" (lengths: List<u8>, piece_size: u8) {
  text = lengths.map(length => "x".repeat(Int(length) % 16 * Int(length))).join("\n")
  Fs.files["in"] = copy text.bytes
  input = if each(true, false) { open("in") } else { as_pipe("in") }
  found = runs_of(input, 1 + Int(piece_size))
  expect found.flatten() == text.bytes
  for at, piece in found { expect piece.ends_with("\n") or at == found.size - 1 }
}

test "a large piece is cut into runs of whole lines, even around a line that's longer than a run" {
  long_line = "y".repeat(each(run_bytes - 1, run_bytes, 5 * run_bytes))
  short_lines = "{"x".repeat(99)}\n".repeat(each(0, 1000))
  text = "{short_lines}{long_line}\n{short_lines}{long_line}"
  Fs.files["in"] = copy text.bytes
  found = runs_of(open("in"), piece_bytes)
  expect found.flatten() == text.bytes
  expect found[..found.size - 1].all(run => run.ends_with("\n"))
}

test "a file that's longer or shorter than when it was opened has changed" {
  Fs.files["in"] = copy "one\ntwo\n".bytes
  (first, second) = (open("in"), open("in"))
  io.open_to_write("in").add("three\n")
  expect runs_of(first, 2) fails io.Error { reason: :changed, .. }

  io.open_to_write("in").resize(6)
  expect runs_of(second, 2) fails io.Error { reason: :changed, .. }
}

test "if lines are counted, each piece is told how many come before it" (
  lengths: List<u8>,
  piece_size: u8,
) {
  text = lengths.map(length => "x".repeat(Int(length) % 16)).join("\n")
  Fs.files["in"] = copy text.bytes
  input = if each(true, false) { open("in") } else { as_pipe("in") }
  found = fold(
    input,
    1 + Int(piece_size),
    0,
    counts_lines: true,
    List<(Size?, List<u8>)>(),
    lines_before => (lines_before, List<u8>()),
    (edit piece, run) => piece.1.extend(run),
    (edit all, take piece) => all.push(piece),
  )

  var earlier = List<u8>()
  for (lines_before, piece) in found {
    expect lines_before == earlier.split('\n').count() - 1
    earlier.extend(piece)
  }

  expect earlier == text.bytes
}

type Change = add_to | cut_short | overwrite | save_again

fn change_in_place(path: Path, change: Change, old_size: Size) {
  _ = tasks.sleep(1s)
  file = io.open_to_write(path)
  match change {
    :add_to => file.add("new\n")
    :cut_short => file.resize(old_size / 2)
    :overwrite => file.write_at(0, "y".repeat(old_size))
    :save_again => {
      file.resize(0)
      file.add("y\n".repeat(old_size))
    }
  }
}

test "whenever and however a file is written to, it's read as it was opened, or not at all" (
  lengths: List<u8>,
  piece_size: u8,
  change: Change,
  pieces_before: u8,
  counts_lines: Bool,
) {
  text = lengths.map(length => "x".repeat(Int(length) % 16) + "\n").join("")
  Fs.files["in"] = copy text.bytes
  input = open("in")
  moment = Int(pieces_before) % 4
  if moment == 0 { change_in_place("in", change, text.size) }

  (found, _) = fold(
    input,
    1 + Int(piece_size) % 16,
    0,
    counts_lines,
    (List<u8>(), 0),
    _ => List<u8>(),
    (edit piece, run) => piece.extend(run),
    (edit so_far, take piece) => {
      so_far.0.append(piece)
      so_far.1 += 1
      if so_far.1 == moment { change_in_place("in", change, text.size) }
    },
  ) catch io.Error { reason: :changed, .. } {
    expect Disk.resize.calls.size + Disk.write_at.calls.size > 0
    return
  }

  // A change may come too late to matter, but not if nothing had been read.
  expect found == text.bytes and (moment > 0 or io.read("in") == text.bytes)
}
