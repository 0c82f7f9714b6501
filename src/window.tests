import random

test "tokens expand as they would a byte at a time, however they're taken" (seed: u32) {
  var rng = random.new(seed), expected = List<u8>(), tokens = List<Token>()
  for _ in 0..rng.below(3000) {
    (literals, count) = (u32.wrap(rng.next()), if expected.is_empty() { 1 } else { rng.below(5) })
    expected.extend(literals.le_bytes()[..count])
    size = [0, 3 + rng.below(16), 3 + rng.below(256)][rng.below(3)]
    distance = 1 + rng.below(min(expected.size, 1 << rng.below(16)))
    for _ in 0..size { expected.push(expected[expected.size - distance]) }
    tokens.push(Token.new(literals, u32(count), u32(size), u32(distance)))
  }

  var window = Window.new(), found = List<u8>(), used = 0
  window.check(tokens)
  while found.size < expected.size {
    wanted = min(1 + rng.below(9000), expected.size - found.size)
    used += window.expand(tokens[used..], wanted)
    found.extend(window.ready()[..wanted])
    window.skip(wanted)
  }

  expect found == expected and window.ready().is_empty()
}

test "a copy can't reach before the first byte" {
  var window = Window.new()
  window.check([Token.new(0, 2, 3, 2), Token.new(0, 0, 100, 5)])
  expect window.check([Token.new(0, 1, 3, 107)]) fails TooFarBack {}
}
