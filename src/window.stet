// The second half of decompression, which turns tokens into bytes.
import ./huffman { max_distance, max_match }

// Up to four literals, and then perhaps a copy of earlier bytes. `copying` has the distance in its
// low 16 bits, then a byte with the count of literals, and then a byte with the copy's size.
pub data Token { literals: u32, copying: u32 }

// A copy that's longer than this, or overlaps itself, takes a slower path. Its token has `slow` set
// beside its count of literals, and its size is stored less 3.
const max_quick_size = 16
const slow = 0x80

// A token with nothing to copy still reads from somewhere. This is far from any recent write.
const idle_distance = 2000

// `size` is 0 if there's no copy, and then `distance` may be anything.
pub inline fn Token.new(literals: u32, count: u32, size: u32, distance: u32) -> Token {
  reach = if size == 0 { idle_distance } else { distance }
  sizes = if size <= min(reach, max_quick_size) {
    count | (size <<% 8)
  } else {
    count | slow | ((size -% 3) <<% 8)
  }

  Token { literals, copying: reach | (sizes <<% 16) }
}

inline fn Token.distance(self) -> u16 { u16.wrap(@copying) }
inline fn Token.marked_count(self) -> u8 { u8.wrap(@copying >> 16) }
inline fn Token.stored_size(self) -> u8 { u8(@copying >> 24) }
inline fn Token.count(self) -> Size { Int(@marked_count() & ~slow) }

inline fn Token.size(self) -> Size {
  Int(@stored_size()) + if @marked_count() & slow == 0 { 0 } else { 3 }
}

// A list of tokens whose memory is reused without being cleared.
pub type Tokens { room: List<Token> = [], pub readonly size: Size = 0 } where size <= room.size

pub fn Tokens.new() -> Tokens { Tokens {} }
pub fn Tokens.items(self) -> [Token] { @room[..@size] }
pub fn Tokens.clear(edit self) { @size = 0 }

// Makes sure that `spare` has at least this many.
pub inline fn Tokens.make_room(edit self, count: Size) {
  @room.grow_to(@size + count, Token { literals: 0, copying: 0 })
}

// The tokens after the list's end, which may be anything until they're written and kept.
pub inline fn Tokens.spare(self) -> edit [Token] { @room[@size..] }
pub inline fn Tokens.keep(edit self, count: Size) { @size += count }

pub inline fn Tokens.push(edit self, token: Token) {
  @make_room(1)
  @spare()[0] = token
  @keep(1)
}

// A copy reached back before the stream's first byte.
pub type TooFarBack {}

// One token writes less than this far ahead.
const slack = max_match + 64

// No 16-bit distance reaches back this far, so a copy needs no check of its own.
const margin = 1 << 16

// The bytes from `start` up to `end` haven't been taken yet. There are always `margin` bytes
// before `end`, which are zeros at first.
pub type Window { bytes: List<u8>, start: Size, end: Size, history: Size = 0 }

pub fn Window.new() -> Window {
  Window { bytes: List.filled(margin, 0), start: margin, end: margin }
}

// Checks the next tokens before they're expanded. Only a stream's first bytes need it.
pub fn Window.check(edit self, tokens: [Token]) {
  for token in tokens {
    if @history >= max_distance { return }
    @history += token.count()
    if token.size() > 0 and token.distance() > @history { fail TooFarBack {} }
    @history += token.size()
  }
}

// Each pass copies all that's been written of the pattern, so an overlapping one doubles.
inline fn copy_slowly(edit bytes: [u8], at: Int, distance: Int, size: Int) {
  var done = 0
  while done < size {
    count = min(size - done, distance + done)
    bytes.copy_items(at - distance, at + done, count)
    done += count
  }
}

// Expands tokens from `start` on, until the bytes are nearly full. Returns how many it used, and
// where their bytes end.
simd fn expand_into(edit bytes: [u8], start: Size, tokens: [Token]) -> (Size, Size) {
  require start >= margin

  var at: Size = start
  for used, token in tokens {
    if at > bytes.size - slack { return (used, at) }
    bytes.store_le32(at, token.literals)
    if token.marked_count() <= 4 {
      at += token.marked_count()
      bytes.copy16(at - token.distance(), at)
      at += token.stored_size()
    } else {
      at += token.count()
      copy_slowly(edit bytes, at, token.distance(), token.size())
      at += token.size()
    }
  }

  (tokens.size, at)
}

// Expands tokens until `wanted` bytes are ready, or a few more. Returns how many tokens it used.
pub fn Window.expand(edit self, tokens: [Token], wanted: Size) -> Size {
  var used = 0
  while used < tokens.size and @end - @start < wanted {
    // It only grows with the bytes that really come, since `wanted` may be from a damaged header.
    size = min(@start + wanted, @end + (1 << 18)) + slack
    @bytes.grow_to(size, 0)
    (count, end) = expand_into(edit @bytes[..size], @end, tokens[used..])
    (used, @end) = (used + count, end)
  }

  used
}

pub fn Window.ready(self) -> [u8] { @bytes[@start..@end] }

// Makes sure that `padded` has this many more bytes than are ready.
pub fn Window.pad(edit self, count: Size) { @bytes.grow_to(@end + count, 0) }

// The bytes that are ready, and then some that may be anything.
pub fn Window.padded(self) -> [u8] { @bytes[@start..] }

// Drops the first `count` of the bytes that are ready.
pub fn Window.skip(edit self, count: Size) {
  require count <= @end - @start

  @start += count
  if @start < 2 * margin { return }
  shift = @start - margin
  kept = @start - max_distance
  @bytes.copy_items(kept, kept - shift, @end - kept)
  (@start, @end) = (margin, @end - shift)
}
