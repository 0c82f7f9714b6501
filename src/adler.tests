fn plain_adler(bytes: [u8]) -> u32 {
  var low = 1, high = 0
  for byte in bytes {
    low = (low + byte) % 65_521
    high = (high + low) % 65_521
  }

  u32(high * 65_536 + low)
}

expect Adler.of("Wikipedia").value() == 0x11e6_0398

test "two pieces give the plain checksum of the whole" (
  first: List<u8>,
  second: List<u8>,
  times: u8,
) {
  long = second.repeat(times)
  expect Adler.of(first).then(Adler.of(long)).value() == plain_adler(first + long)
}

test "the largest sums fit" {
  bytes = List.filled(2 * step * steps_per_run + 70, u8(255))
  expect Adler.of(bytes).value() == plain_adler(bytes)
}
