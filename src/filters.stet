// PNG's filters. A row of bytes is stored as a line, which has the number of a filter, and then the
// row's difference from what that filter predicts.

pub type Filter = unfiltered | left | above | average | paeth

pub inline fn Filter.predict(self, left: u8, above: u8, above_left: u8) -> u8 {
  match self {
    :unfiltered => 0
    :left => left
    :above => above
    :average => u8((Int(left) + above) / 2)
    :paeth => {
      left_error = (i16(above) - above_left).abs()
      above_error = (i16(left) - above_left).abs()
      corner_error = (i16(left) + above - above_left - above_left).abs()
      nearest = if above_error <= corner_error { above } else { above_left }
      if left_error <= min(above_error, corner_error) { left } else { nearest }
    }
  }
}

inline fn undo_by(filter: Filter, pixel_size: Size, stored: [u8], above: [u8], edit row: [u8]) {
  require 1 <= pixel_size <= row.size, above.size == row.size, stored.size == row.size

  for i in 0..pixel_size { row[i] = stored[i] +% filter.predict(0, above[i], 0) }
  for i in pixel_size..row.size {
    row[i] = stored[i] +% filter.predict(row[i - pixel_size], above[i], above[i - pixel_size])
  }
}

// Each filter gets a loop of its own. A shared one would work out every prediction for each byte.
fn undo(filter: Filter, pixel_size: Size, stored: [u8], above: [u8], edit row: [u8]) {
  match filter {
    :unfiltered => row.copy_from(stored)
    :left => undo_by(:left, pixel_size, stored, above, edit row)
    :above => undo_by(:above, pixel_size, stored, above, edit row)
    :average => undo_by(:average, pixel_size, stored, above, edit row)
    :paeth => undo_by(:paeth, pixel_size, stored, above, edit row)
  }
}

pub type UnknownFilter {}

pub const rows_per_batch = 16

// Turns a picture's lines back into rows, a batch at a time. `rows` has the last row of the batch
// before, and then this batch's `count`.
pub type Unfilter { pixel_size: Size, row_size: Size, rows: List<u8> = [], count: Size = 0 }

pub fn Unfilter.new(pixel_size: Size, row_size: Size) -> Unfilter {
  Unfilter { pixel_size, row_size }
}

pub fn Unfilter.row(self, y: Size) -> [u8] { @rows.chunk(y + 1, @row_size) }

// Takes the next lines, of which there may be up to `rows_per_batch`.
pub fn Unfilter.add(edit self, lines: [u8]) {
  size = @row_size
  count = lines.size / (1 + size)
  @rows.grow_to((count + 1) * size, 0)
  @rows.copy_items(@count * size, 0, size)
  @count = count
  for y, line in lines.chunks(1 + size) {
    filter = Filter.all.get(line[0]) else fail UnknownFilter {}
    at = (y + 1) * size
    undo(filter, @pixel_size, line[1..], @rows[at - size..at], edit @rows[at..at + size])
  }
}
