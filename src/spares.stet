// Large buffers are used again and again, since clearing a new one costs as much as filling it.
pub port type Spares { buffers: List<List<u8>> }

pub fn Spares.new() -> Spares { Spares { buffers: [] } }

// Returns the buffer that was put back last, which is the likeliest to be in a cache still.
pub fn Spares.get(edit self) -> List<u8> { @buffers.pop() else [] }

pub fn Spares.put_back(edit self, take buffer: List<u8>) { @buffers.push(buffer) }

// Gives a buffer this size, without clearing what it already holds.
pub fn resize(edit buffer: List<u8>, size: Size) {
  // The sizes asked for differ a little, and a buffer that has to move would double.
  if buffer.is_empty() { buffer.reserve_exact(size + size / 16) }
  buffer.grow_to(size, 0)
  buffer.truncate(size)
}
