// The example in section 3.2.2 of RFC 1951, with each code reversed.
expect codes([3, 3, 3, 3, 3, 2, 4, 4]) == [0b010, 0b110, 0b001, 0b101, 0b011, 0, 0b0111, 0b1111]
expect lengths_for([8, 0, 1, 2, 4], 15) == [1, 0, 3, 3, 2]

test "the ranges follow each other" {
  for i in 0..27 {
    expect length_range(i).base + (1 << length_range(i).extra_bits) == length_range(i + 1).base
  }

  for i in 0..30 {
    end = if i == 29 { max_distance + 1 } else { distance_range(i + 1).base }
    expect distance_range(i).base + (1 << distance_range(i).extra_bits) == end
  }
}

test "any counts get a complete code within the limit" (powers: [u8; 19]) {
  counts = powers.map(power => (1 << (power % 30)) - 1)
  lengths = lengths_for(counts, 7)
  expect lengths.sum(length => if length == 0 { 0 } else { 128 >> length }) == 128
  for symbol, length in lengths { expect length <= 7 and (length > 0 or counts[symbol] == 0) }
}
