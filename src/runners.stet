// Decodes a block from six places at once, since each step has to wait for the one before it.
//
// Only the first runner starts at a known symbol. The others start at guesses, but a prefix code
// soon falls into step with itself. So where one runner stops, the next has nearly always started a
// step at that very bit, and from there on its steps are right. A guess that fails only wastes
// time.
import ./codebook { Codebook, Invalid }
import ./steps { Step, Tables }
import ./window { Token, Tokens }

const runner_count = 6
const min_steps = 32
const max_steps = 512

// A runner should take this many steps beyond the next one's start.
const overlap = 12

// A run ends if it takes more symbols than this to get from one runner's steps to the next's.
const max_bridge = 64

// No run reads this many bytes ahead, since a step takes at most 63 bits.
pub const reach = runner_count * max_steps * 8 + 64

// This keeps the runners' places in different sets of the cache.
const stride = max_steps + 16
type Column = [u32; runner_count * stride]

// `pace` is how many bits 16 steps have been taking.
pub type Runners { firsts: Column, seconds: Column, rests: Column, pace: Size = 256 }

pub fn Runners.new() -> Runners {
  zeros: Column = [0; runner_count * stride]
  Runners { firsts: zeros, seconds: zeros, rests: zeros }
}

inline fn Runners.step_at(self, place: Size) -> Step {
  Step { first: @firsts[place], second: @seconds[place], rest: @rests[place] }
}

// Keeps a step, and returns its size in bits.
inline fn Runners.record(edit self, place: Size, step: Step) -> u32 {
  (@firsts[place], @seconds[place], @rests[place]) = (step.first, step.second, step.rest)
  step.bits()
}

inline fn Runners.advance(
  edit self,
  input: [u8],
  tables: Tables,
  book: Codebook,
  place: Size,
  at: Size,
) -> Int {
  if tables.step(input, at) is some(step) { return at + @record(place, step) }
  at + @record(place, Step.single(book, input, at))
}

// Takes `count` steps from each of six places that are `gap` bits apart, and returns their ends.
simd fn Runners.race(
  edit self,
  input: [u8],
  tables: Tables,
  book: Codebook,
  at: Size,
  gap: Size,
  count: Size,
) -> [Int; runner_count] {
  require count <= max_steps, at < 8, gap <= 64 * max_steps, input.size == reach

  // A loop over the runners wouldn't be unrolled, and would keep their places in memory.
  var a = at, b = at + gap, c = at + 2 * gap, d = at + 3 * gap, e = at + 4 * gap, f = at + 5 * gap
  for i in 0..count {
    a = @advance(input, tables, book, i, a)
    b = @advance(input, tables, book, stride + i, b)
    c = @advance(input, tables, book, 2 * stride + i, c)
    d = @advance(input, tables, book, 3 * stride + i, d)
    e = @advance(input, tables, book, 4 * stride + i, e)
    f = @advance(input, tables, book, 5 * stride + i, f)
  }

  [a, b, c, d, e, f]
}

// Adds the tokens for the steps from `start` up to `end`, or up to a stop, whose place it returns.
simd fn Runners.add_tokens(self, start: Size, end: Size, edit tokens: Tokens) -> Size? {
  require start <= end <= runner_count * stride

  stop = @firsts[start..end].find_where(first => Step { first, second: 0, rest: 0 }.is_stop())
  count = stop else end - start
  tokens.make_room(count + 16)
  edit out = tokens.spare()
  for first in 0..count by 16 {
    var literals = [u32(0); 16], copying = [u32(0); 16]
    for k in 0..16 {
      token = @step_at(start + first + k).token()
      (literals[k], copying[k]) = (token.literals, token.copying)
    }

    edit part = out[first..][..16]
    for k in 0..16 {
      part[k] = Token { literals: literals[k], copying: copying[k] }
    }
  }

  tokens.keep(count)
  start + try stop
}

// Decodes about `wanted` bits from `at`, or fewer, and returns whether it reached the block's end.
pub fn Runners.decode(
  edit self,
  input: [u8],
  edit at: Size,
  tables: Tables,
  book: Codebook,
  wanted: Size,
  edit tokens: Tokens,
) -> Bool {
  count = (16 * wanted / runner_count / @pace + overlap).clamp(min_steps, max_steps)
  (start, gap) = (at, (count - overlap) * @pace / 16)
  ends = @race(input[start / 8..][..reach], tables, book, start % 8, gap, count)
  for runner in 0..runner_count {
    var place = runner * stride, own = start + runner * gap, bridged = 0
    end = place + count
    loop {
      while own < at and place < end {
        own += @step_at(place).bits()
        place += 1
      }

      if own <= at { break }
      if bridged == max_bridge { return false }
      step = Step.single(book, input, at)
      at += step.bits()
      if step.is_invalid() { fail Invalid {} }
      if step.is_stop() { return true }
      tokens.push(step.token())
      bridged += 1
    }

    if own < at { continue }
    if @add_tokens(place, end, edit tokens) is some(stop) {
      if @step_at(stop).is_invalid() { fail Invalid {} }
      for each in place..=stop { at += @step_at(each).bits() }
      return true
    }

    at = start.round_down(8) + ends[runner]
    @pace = (@pace + 16 * (at - start - runner * gap) / count) / 2
  }

  false
}
