// Reads a PNG's pixels as the file arrives. One core reads and decodes it, while another expands
// the tokens from just before, and undoes the filters. Neither keeps more than it needs.
part of png

const tokens_per_turn = 1 << 16

// The first stage. `offset` is how much of the file has been read.
type Front { offset: Size = 0, chunks: Chunks = Chunks {}, decoder: Decoder = Decoder.new() }

// Reads the next piece of the file. Its pixels are dropped unless they're `wanted`.
fn Front.read_piece<E>(edit self, wanted: Bool, read: nonblocking fn(Size) -> List<u8> fails E) {
  piece = read(@offset)
  @offset += piece.size
  edit decoder = @decoder
  @chunks.add(piece, part => if wanted { decoder.add_input(part) })
}

fn Front.decode<E>(edit self, edit tokens: Tokens, read: nonblocking fn(Size) -> List<u8> fails E) {
  tokens.clear()
  while tokens.size < tokens_per_turn and @decoder.checksum() is none {
    if not @decoder.needs_input() {
      @decoder.decode(edit tokens, tokens_per_turn)
    } else if @chunks.has_ended() {
      @decoder.end_input()
    } else {
      @read_piece(wanted: true, read)
    }
  }
}

// The rows as the file has them. Those of a plain RGB or RGBA picture need no more work, while the
// rest have to wait for the palette, or for the other passes.
type Stored { rows: List<Piece> = [], passes: List<List<List<u8>>> = [] }

// The second stage. It has done `line` lines of pass number `pass`.
type Back {
  header: Header,
  passes: List<Pass>,
  pass: Size = 0,
  line: Size = 0,
  window: Window = Window.new(),
  unfilter: Unfilter,
  checksum: Adler = Adler.new(),
  stored: Stored,
}

fn Back.new(header: Header) -> Back {
  passes = header.passes()
  unfilter = Unfilter.new(header.kind.channels, header.row_size(passes[0]))
  Back { header, passes, unfilter, stored: Stored { passes: List.filled(passes.size, []) } }
}

// Takes `count` lines from the window, which has them ready.
fn Back.take_lines(edit self, count: Size, size: Size, keep: fn(Int, Int) -> Columns) {
  @checksum = @checksum.then(Adler.of(@window.ready()[..size]))
  @window.pad(filters.padding)
  @unfilter.add(@window.padded(), count) catch _ { fail Invalid {} }
  @window.skip(size)
  if @header.is_plain() {
    Columns { left, end } = keep(@line, @line + count).within(@header.width)
    channels = @header.kind.channels
    for y in 0..count {
      bytes = @unfilter.row(y)[channels * left..channels * end]
      @stored.rows.push(Piece { left, pixels: plain_row(bytes, @header.kind) })
    }
  } else {
    for y in 0..count { @stored.passes[@pass].push(@unfilter.row(y)) }
  }

  @line += count
  if @line < @passes[@pass].rows { return }
  (@pass, @line) = (@pass + 1, 0)
  if @passes.get(@pass) is some(next) {
    @unfilter = Unfilter.new(@header.kind.channels, @header.row_size(next))
  }
}

fn Back.add(edit self, tokens: [Token], keep: fn(Int, Int) -> Columns) {
  @window.check(tokens) catch _ { fail Invalid {} }
  var used = 0
  while @pass < @passes.size {
    count = min(@passes[@pass].rows - @line, filters.rows_per_batch)
    size = count * (1 + @header.row_size(@passes[@pass]))
    used += @window.expand(tokens[used..], size)
    if @window.ready().size < size { return }
    @take_lines(count, size, keep)
  }

  // There mustn't be more pixels than the header says.
  _ = @window.expand(tokens[used..], 1)
  if not @window.ready().is_empty() { fail Invalid {} }
}

fn read_stored<E>(
  header: Header,
  edit front: Front,
  keep: pure fn(Int, Int) -> Columns,
  read: nonblocking fn(Size) -> List<u8> fails E,
) -> Stored {
  var back = Back.new(header), ready = Tokens.new(), next = Tokens.new()
  front.decode(edit ready, read)
  while front.decoder.checksum() is none {
    _ = parallel.both_complete(
      () => front.decode(edit next, read),
      () => back.add(ready.items(), keep),
    )
    swap(edit ready, edit next)
  }

  back.add(ready.items(), keep)
  if back.pass < back.passes.size or front.decoder.checksum() != back.checksum.value() {
    fail Invalid {}
  }

  take back.stored
}

// Returns the part of the picture that `keep` asks for, and its color space. `keep` is given some
// rows, from a top one up to an end. `read_at` returns some of the file's bytes from an offset on,
// which are empty only at its end.
//
// A problem with the chunks is reported before one with the pixels, wherever it is in the file.
pub fn read_excerpt<E>(
  keep: pure fn(Int, Int) -> Columns,
  read_at: nonblocking fn(Size) -> List<u8> fails E,
) -> (Excerpt, List<Chunk>) {
  var front = Front {}
  while front.chunks.found.is_empty() and not front.chunks.has_ended() {
    front.read_piece(wanted: true, read_at)
  }

  var stored: Stored? = none
  if (read_header(front.chunks.found) catch _ { none }) is some(header) {
    stored = read_stored(header, edit front, keep, read_at) catch Invalid {} { none }
  }

  while not front.chunks.has_ended() { front.read_piece(wanted: false, read_at) }
  header = read_header(front.chunks.found)
  extras = read_extras(header, front.chunks.found[1..])
  (to_excerpt(header, extras, stored else fail Problem.damaged, keep), extras.color_space)
}

pub fn read<E>(read_at: nonblocking fn(Size) -> List<u8> fails E) -> Png {
  (excerpt, color_space) = read_excerpt((_, _) => Columns { left: 0, end: 1 << 31 }, read_at)
  Excerpt { width, rows: pieces } = take excerpt
  var rows = List<Row>()
  for piece in take pieces { rows.push(take piece.pixels) }

  // allow(slow-guard): the rows' sizes are checked once for each file.
  Png { picture: Picture { width, rows }, color_space }
}
