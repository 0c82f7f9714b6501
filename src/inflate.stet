// The first half of decompression, which turns a zlib stream into tokens as its bytes arrive.
import ./codebook { Codebook, Invalid, take_bits }
import ./runners { Runners }
import ./steps { Tables }
import ./window { Token, Tokens }

// No stage reads this many bytes ahead at a time, so the input is only checked between them.
const lookahead = runners.reach

// What comes next in the stream.
type Stage = opening | header | stored(left: Size) | coded | checksum | ended(checksum: u32)

// `at` counts bits. Once all the input has come, `end` is where it stops, and zeros follow.
pub type Decoder {
  input: List<u8> = [],
  at: Size = 0,
  end: Size? = none,
  stage: Stage = :opening,
  is_last_block: Bool = false,
  book: Codebook = codebook.fixed,
  tables: Box<Tables>,
  has_fixed_tables: Bool = false,
  runners: Box<Runners>,
  block_bits: Size = 0,  // so far
  last_block_bits: Size = 0,
}

pub fn Decoder.new() -> Decoder {
  Decoder { tables: Box.of(Tables.new()), runners: Box.of(Runners.new()) }
}

// Returns the checksum at the end of the stream, once that's been reached.
pub fn Decoder.checksum(self) -> u32? {
  if @stage is :ended(checksum) { checksum } else { none }
}

pub fn Decoder.needs_input(self) -> Bool {
  @end is none and @checksum() is none and @input.size - @at / 8 < lookahead
}

pub fn Decoder.add_input(edit self, bytes: [u8]) {
  require @end is none

  if @checksum() is not none { return }
  @input.remove_range(0, @at / 8)
  @at %= 8
  @input.extend(bytes)
}

pub fn Decoder.end_input(edit self) {
  @end = 8 * @input.size
  @input.grow_by(lookahead, 0)
}

fn Decoder.take_bits(edit self, count: Int) -> Int { take_bits(@input, edit @at, count) }

fn Decoder.read_opening(edit self) {
  (method, flags) = (@take_bits(8), @take_bits(8))
  is_deflate = method % 16 == 8 and method / 16 <= 7
  needs_dictionary = flags & 0x20 != 0
  if not is_deflate or needs_dictionary or (256 * method + flags) % 31 != 0 { fail Invalid {} }
  @stage = :header
}

fn Decoder.use_codes(edit self, book: Codebook, is_fixed: Bool) {
  (@book, @has_fixed_tables) = (book, is_fixed)
  @tables.fill(book)
}

fn Decoder.read_header(edit self) {
  @is_last_block = @take_bits(1) == 1
  @stage = :coded
  match @take_bits(2) {
    0 => {
      @at = @at.round_up(8)
      (size, inverted) = (@take_bits(16), @take_bits(16))
      if size ^ inverted != 0xffff { fail Invalid {} }
      @stage = :stored(size)
    }
    1 => if not @has_fixed_tables { @use_codes(codebook.fixed, is_fixed: true) }
    2 => @use_codes(Codebook.read_header(@input, edit @at), is_fixed: false)
    else => fail Invalid {}
  }
}

fn Decoder.end_block(edit self) {
  @stage = if @is_last_block { :checksum } else { :header }
}

fn Decoder.read_stored(edit self, left: Size, edit tokens: Tokens) {
  size = min(left, lookahead / 2)
  bytes = @input[@at / 8..][..size]
  tokens.make_room(size / 4)
  for i, edit token in tokens.spare()[..size / 4] {
    token = Token.new(bytes.load_le32(4 * i), 4, 0, 0)
  }

  tokens.keep(size / 4)
  for byte in bytes.last_items(size % 4) { tokens.push(Token.new(byte, 1, 0, 0)) }
  @at += 8 * size
  if size == left { @end_block() } else { @stage = :stored(left - size) }
}

// Whatever is decoded beyond a block's end is wasted, so this expects it to be like the last one.
fn Decoder.read_coded(edit self, edit tokens: Tokens) {
  (start, expected) = (@at, @last_block_bits + @last_block_bits / 64)
  wanted = if @block_bits < expected { expected - @block_bits } else { @block_bits - expected }
  has_ended = @runners.decode(@input, edit @at, @tables, @book, wanted, edit tokens)
  @block_bits += @at - start
  if has_ended {
    (@last_block_bits, @block_bits) = (@block_bits, 0)
    @end_block()
  }
}

// Adds tokens until there are `wanted` or some more, the stream ends, or it needs more input.
pub fn Decoder.decode(edit self, edit tokens: Tokens, wanted: Size) {
  while tokens.size < wanted and not @needs_input() {
    match @stage {
      :opening => @read_opening()
      :header => @read_header()
      :stored(left) => @read_stored(left, edit tokens)
      :coded => @read_coded(edit tokens)
      :checksum => {
        @at = @at.round_up(8)
        @stage = :ended(u32(@take_bits(32)).swap_bytes())
      }
      :ended(_) => return
    }

    if @end is some(end) and @at > end { fail Invalid {} }
  }
}
