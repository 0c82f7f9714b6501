import random
import ./samples

test "each repeat is true, within deflate's limits, and after the one before" (seed: u32) {
  var rng = random.new(seed), done = 0
  block = samples.mixed_bytes(edit rng, 1 << rng.below(17))
  for Repeat { at, size, distance } in find_repeats(block) {
    expect at >= done and 3 <= size <= max_match and 1 <= distance <= max_distance
    expect block[at..at + size] == block[at - distance..at - distance + size]
    done = at + size
  }
}

test "short repeats are found where literals are costly" {
  var rng = random.new(1)
  words = List.filled_by(200, _ => rng.bytes(5))
  block = List.filled_by(4000, _ => words[rng.below(200)]).flatten()
  expect find_repeats(block).sum(repeat => repeat.size) > block.size * 3 / 4
}
