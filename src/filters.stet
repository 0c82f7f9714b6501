// PNG's filters. A row of bytes is stored as a line, which has the number of a filter, and then the
// row's difference from what that filter predicts.
part wavefront

pub type Filter = unfiltered | left | above | average | paeth

pub inline fn Filter.predict(self, left: u8, above: u8, above_left: u8) -> u8 {
  match self {
    :unfiltered => 0
    :left => left
    :above => above
    :average => u8((Int(left) + above + 1) / 2) -% ((left ^ above) & 1)  // which stays in bytes
    // This is the standard's choice of whichever is nearest to left + above - above_left, in a form
    // that fits in bytes.
    :paeth => {
      (low, high) = (min(left, above), max(left, above))
      (rise, fall) = (high.saturating_sub(above_left), above_left.saturating_sub(low))
      lower = if rise <= fall.saturating_sub(rise) { low } else { above_left }
      if fall <= rise.saturating_sub(fall) { high } else { lower }
    }
  }
}

inline fn undo_by(filter: Filter, pixel_size: Size, stored: [u8], above: [u8], edit row: [u8]) {
  require 1 <= pixel_size <= row.size, above.size == row.size, stored.size == row.size

  for i in 0..pixel_size { row[i] = stored[i] +% filter.predict(0, above[i], 0) }
  for i in pixel_size..row.size {
    row[i] = stored[i] +% filter.predict(row[i - pixel_size], above[i], above[i - pixel_size])
  }
}

// Each filter gets a loop of its own. A shared one would work out every prediction for each byte.
fn undo(filter: Filter, pixel_size: Size, stored: [u8], above: [u8], edit row: [u8]) {
  match filter {
    :unfiltered => row.copy_from(stored)
    :left => undo_by(:left, pixel_size, stored, above, edit row)
    :above => undo_by(:above, pixel_size, stored, above, edit row)
    :average => undo_by(:average, pixel_size, stored, above, edit row)
    :paeth => undo_by(:paeth, pixel_size, stored, above, edit row)
  }
}

pub type UnknownFilter {}

pub const rows_per_batch = 16

// A whole batch reads and writes less than this many bytes beyond either end of a row.
pub const padding = 192

// Turns a picture's lines back into rows, a batch at a time. `rows` has the last row of the batch
// before, and then this batch's `count`, each with padding on both sides.
pub type Unfilter { pixel_size: Size, row_size: Size, rows: List<u8> = [], count: Size = 0 }

pub fn Unfilter.new(pixel_size: Size, row_size: Size) -> Unfilter {
  Unfilter { pixel_size, row_size }
}

fn Unfilter.stride(self) -> Size { @row_size + 2 * padding }

pub fn Unfilter.row(self, y: Size) -> [u8] { @rows[(y + 1) * @stride() + padding..][..@row_size] }

// Takes the next `count` lines, which have to be followed by `padding` bytes of anything.
pub fn Unfilter.add(edit self, lines: [u8], count: Size) {
  require count <= rows_per_batch

  (size, stride) = (@row_size, @stride())
  for y in 0..count {
    if lines[y * (1 + size)] >= Filter.all.size { fail UnknownFilter {} }
  }

  @rows.grow_to((count + 1) * stride, 0)
  @rows.copy_items(@count * stride, 0, stride)
  @count = count
  if count == rows_per_batch and @pixel_size >= 3 {
    return undo_batch(@pixel_size, size, lines, edit @rows)
  }

  for y in 0..count {
    (line, at) = (lines.chunk(y, 1 + size), (y + 1) * stride + padding)
    undo(
      Filter.all[line[0]],
      @pixel_size,
      line[1..],
      @rows[..at][at - stride..][..size],
      edit @rows[at..][..size],
    )
  }
}
