test "every byte is written once, in order, and only the last write isn't of whole blocks" (
  parts: List<List<u8>>,
) {
  block_size = each(1, 4, 7)
  var blocks = Blocks.new(block_size), file = List<u8>()
  for part in parts {
    blocks.add(part, (at, bytes) => {
      expect at == file.size and bytes.size % block_size == 0
      file.extend(bytes)
    })
  }

  blocks.flush((at, bytes) => {
    expect at == file.size and bytes.size < block_size
    file.extend(bytes)
  })

  expect file == parts.flatten()
}
