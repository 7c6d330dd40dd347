import system { FakeDisk }

with Fs, Disk, FileInfo, FileControl = FakeDisk.new()

fn pieces_of(take input: Input, piece_size: Size) -> List<List<u8>> {
  fold(
    input,
    piece_size,
    3,
    List<List<u8>>(),
    piece => copy piece[..piece.size - 3],
    (edit all, take piece) => all.push(piece),
  )
}

test "pieces are runs of whole lines, with every byte once" (lengths: List<u8>, piece_size: u8) {
  text = lengths.map(length => "x".repeat(Int(length) % 16 * Int(length))).join("\n")
  Fs.files["in"] = copy text.bytes
  input = if each(true, false) { open("in") } else { Input.stream(io.reader("in")) }
  found = pieces_of(input, 1 + Int(piece_size))
  expect found.flatten() == text.bytes
  for at, piece in found { expect piece.ends_with("\n") or at == found.size - 1 }
}

test "a file is read to the size it had when it was opened, and fails if it's shorter" {
  Fs.files["in"] = copy "one\ntwo\n".bytes
  (first, second) = (open("in"), open("in"))
  io.open_to_write("in").add("three\n")
  expect pieces_of(first, 2).flatten() == "one\ntwo\n".bytes

  io.open_to_write("in").resize(6)
  expect pieces_of(second, 2) fails io.Error { reason: :busy, .. }
}
