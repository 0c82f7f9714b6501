import random
import ./outline
import ./plain
import ./samples

fn plain_cost(paste: plain.Paste) -> Int {
  paste.border().sum(sample => sample.difference.sum(level => level * level))
}

test "each placement in a block costs what the plain version says" (seed: u32) {
  var rng = random.new(seed)
  (source, traced) = (samples.noise(edit rng, 20, 15), samples.random_outline(edit rng, 20, 15))
  first = Position { x: rng.below(3), y: rng.below(3) }
  block = Block { first, width: rng.between(1, 60), height: rng.between(1, 5) }
  background = samples.noise(edit rng, first.x + block.width + 19, first.y + block.height + 14)
  costs = block_costs(background, samples.cut(source, traced).border, block)
  for _ in 0..6 {
    (x, y) = (rng.below(block.width), rng.below(block.height))
    at = Position { x: first.x + x, y: first.y + y }
    expect costs[y * block_size + x]
      == plain_cost(plain.Paste { background, source, corners: traced.corners, at })
  }
}

test "beyond any side of the frame, a point is measured against the nearest pixel" (seed: u32) {
  var rng = random.new(seed)
  (source, traced) = (samples.noise(edit rng, 20, 15), samples.random_outline(edit rng, 20, 15))
  background = samples.noise(edit rng, rng.between(1, 40), rng.between(1, 20))
  first = Position { x: rng.between(-25, 30), y: rng.between(-20, 20) }
  block = Block { first, width: rng.between(1, 20), height: rng.between(1, 5) }
  costs = block_costs(background, samples.cut(source, traced).border, block)
  for _ in 0..6 {
    (x, y) = (rng.below(block.width), rng.below(block.height))
    at = Position { x: first.x + x, y: first.y + y }
    expect costs[y * block_size + x]
      == plain_cost(plain.Paste { background, source, corners: traced.corners, at })
  }
}

test "a long border, with the largest differences and a whole diagonal in each piece" {
  (under, top) = each((u8(0), u8(255)), (255, 0))
  traced = outline.parse("0 0\n300 300\n0 300\n0 200\n150 200\n0 101")
  cutout = samples.cut(samples.flat(301, 301, top), traced)
  block = Block { first: Position { x: 0, y: 0 }, width: block_size, height: 1 }
  costs = block_costs(samples.flat(300 + block_size, 301, under), cutout.border, block)
  expect cutout.border.size > 1024
  expect costs[..block_size].all(cost => cost == cutout.border.size * 3 * (255 * 255).pow(2))
}
