// Splits a PNG file into its chunks as its bytes arrive, and checks their checksums.
part of png

// The parts of a file, of which the last three repeat.
type Field = opening | heading | body | checksum | ended

// `found` has the chunks so far, but for IEND and any IDAT after the first. An IDAT's body is
// passed on instead of being kept.
type Chunks {
  field: Field = :opening,
  left: Size = signature.size,  // of the field
  gathered: List<u8> = [],
  chunk: Chunk = Chunk { name: [], body: [] },
  crc: u32 = 0,
  has_pixels: Bool = false,
  found: List<Chunk> = [],
}

fn Chunks.has_ended(self) -> Bool { @field is :ended }

fn Chunks.finish_field(edit self) {
  match @field {
    :opening => {
      if @gathered != signature { fail Problem.not_png }
      (@field, @left) = (:heading, 8)
    }
    :heading => {
      @chunk = Chunk { name: @gathered[4..], body: [] }
      @crc = crc.crc32(0, @chunk.name)
      (@field, @left) = (:body, @gathered.load_be32(0))
    }
    :body => {
      @chunk.body = @gathered.take()
      (@field, @left) = (:checksum, 4)
    }
    :checksum => {
      if @gathered.load_be32(0) != @crc { fail Problem.damaged }
      (@field, @left) = (if @chunk.name == "IEND" { :ended } else { :heading }, 8)
      is_repeated = @chunk.name == "IDAT" and replace(edit @has_pixels, true)
      if not is_repeated and not @has_ended() { @found.push(@chunk) }
    }
    :ended => {}
  }

  @gathered.clear()
}

// Reads the file's next bytes, which are empty at its end.
fn Chunks.add(edit self, bytes: [u8], add_pixels: fn([u8])) {
  if bytes.is_empty() {
    fail if @field is :opening { Problem.not_png } else { Problem.cut_short }
  }

  var rest = bytes
  while not rest.is_empty() and not @has_ended() {
    part = rest.first_items(@left)
    (rest, @left) = (rest[part.size..], @left - part.size)
    if @field is :body { @crc = crc.crc32(@crc, part) }
    if @field is :body and @chunk.name == "IDAT" {
      add_pixels(part)
    } else {
      @gathered.extend(part)
    }

    if @left == 0 { @finish_field() }
  }
}
