// Cuts what's written to a file into blocks of one size. The kernel keeps a write in large pages
// only as far as it's aligned, so whole blocks cost it less than ragged pieces do.

// `held` has the bytes that come after the `written` ones.
pub type Blocks { block_size: Size, written: Size = 0, held: List<u8> = [] } where block_size > 0

pub fn Blocks.new(block_size: Size) -> Blocks { Blocks { block_size } }

// Passes each block that these bytes complete to `write_at`, with its offset, and holds the rest.
pub fn Blocks.add<E>(edit self, bytes: [u8], write_at: fn(Size, [u8]) fails E) {
  var rest = bytes
  while rest.size >= @block_size - @held.size {
    missing = @block_size - @held.size
    if @held.is_empty() {
      whole = rest.size / @block_size * @block_size
      write_at(@written, rest[..whole])
      @written += whole
      rest = rest[whole..]
    } else {
      @held.extend(rest[..missing])
      @flush(write_at)
      rest = rest[missing..]
    }
  }

  @held.extend(rest)
}

pub fn Blocks.flush<E>(edit self, write_at: fn(Size, [u8]) fails E) {
  write_at(@written, @held)
  @written += @held.size
  @held.clear()
}
