// Large buffers are used again and again, since clearing a new one costs as much as filling it.
pub port type Spares { capacity: Size, buffers: List<List<u8>> }

// A new buffer has room for `capacity` bytes, which take no memory until they're used.
pub fn Spares.new(capacity: Size) -> Spares { Spares { capacity, buffers: [] } }

// Returns a buffer that may hold anything. The last one put back is the likeliest to be in a cache.
pub fn Spares.get(edit self) -> List<u8> {
  if @buffers.pop() is some(used) { return used }
  var buffer = List<u8>()
  buffer.reserve_exact(@capacity)
  buffer
}

// A buffer that a huge line has stretched isn't kept.
pub fn Spares.put_back(edit self, take buffer: List<u8>) {
  if buffer.size <= 4 * @capacity { @buffers.push(buffer) }
}
