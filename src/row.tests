test "a set finds its members, and no other byte" {
  members = each(ascii_set("ABZ-*"), ascii_set_where(c => c < ' ' or c == 127))
  for first in 0..256 by lanes {
    bytes = filled_by(lanes, k => u8(first + k))[0]
    found = ByteSet.of(members).bits_in(bytes)
    for k, byte in bytes { expect ((found >> k) & 1 == 1) == members.has(byte) }
  }
}

test last_lanes {
  1   => 1
  63  => 0x7fff_ffff_ffff_ffff
  64  => 0xffff_ffff_ffff_ffff
  65  => 1
  120 => 0x00ff_ffff_ffff_ffff
}

test "only capitals are taken for letters" {
  first = each(0, 64, 128, 192)
  bytes = filled_by(lanes, k => u8(first + k))[0]
  for k, byte in bytes {
    expect ((letter_bits(bytes) >> k) & 1 == 1) == (byte is 'A'..='Z')
  }
}
