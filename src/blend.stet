// Pastes a cutout into a background, with its colors corrected to hide the seam. The result is made
// a band of rows at a time, and is never in memory as a whole.
import ./cutout { Cutout, Span }
import ./geometry { PlacedCoordinate, Point, Position, Rect }
import ./membrane { Membrane, band_height, steps_per_level }
import ./outline { Outline }
import ./picture { Color, Excerpt, Picture, Piece, Row, parts_per_level }
import ./placement { Placement, Search, cost_at, keeps_clear }
import ./shape { Shape }
import ./transform { Transform }

// A band of the result has at least this many pixels, if the picture does, so that it compresses
// well by itself.
const min_band_pixels = 32_768

// Returns the nearest level. A correction can take a color beyond black or white, so it's clamped.
inline fn corrected(level: u8, correction: i16) -> u8 {
  steps = i16(level) * steps_per_level +% correction
  u8(((steps +% steps_per_level / 2) / steps_per_level).clamp(0, 255))
}

// The same for a translucent pixel that's `difference` parts below the level under it. It's rounded
// just once, or the errors would add up to more than a level.
inline fn corrected_over(under: u8, difference: i32, correction: i16) -> u8 {
  whole = parts_per_level * steps_per_level
  pasted = Int(under) * parts_per_level - difference
  exact = pasted * steps_per_level + Int(correction) * parts_per_level
  u8(((exact + whole / 2) / whole).clamp(0, 255))
}

// Pastes the pixels of `top` from `left` on over `levels`, and corrects them.
simd fn paste(top: Row, left: Size, corrections: [i16], edit levels: [u8]) {
  require corrections.size == levels.size
  claim every i in 0..levels.size {
    if top.is_clear_at(left + i / 3) { levels[i] == (old levels)[i] }
  }

  colors = top.levels[3 * left..][..levels.size]
  if top.is_opaque() {
    for i in 0..levels.size { levels[i] = corrected(colors[i], corrections[i]) }
    return
  }

  for x, alpha in top.alphas[left..][..levels.size / 3] {
    if alpha == 0 { continue }
    under = Color.at(levels, x)
    [red, green, blue] = Color { ..Color.at(colors, x), alpha }.difference_from(under)
    levels[3 * x] = corrected_over(under.red, red, corrections[3 * x])
    levels[3 * x + 1] = corrected_over(under.green, green, corrections[3 * x + 1])
    levels[3 * x + 2] = corrected_over(under.blue, blue, corrections[3 * x + 2])
  }
}

// A pixel that's a border point takes just that point's correction.
fn paste_span(span: Span, top: Piece, corrections: [i16], edit levels: [u8]) {
  match span.zone {
    :blended_edge => {}
    :crisp_edge => paste(top.pixels, span.left - top.left, List.filled(levels.size, 0), edit levels)
    :interior | :after_point(_) => paste(
      top.pixels,
      span.left - top.left,
      corrections[3 * span.left..][..levels.size],
      edit levels,
    )
  }
}

// Returns the part of the cutout's row `y` that lands on a background this wide, from column
// `left`.
fn visible_piece(cutout: Cutout, y: Size, left: Int, width: Size) -> Piece {
  claim every x in result.left..result.end() {
    if cutout.view.color(x, y) returns color {
      color.alpha > 0 or result.pixels.is_clear_at(x - result.left)
    }
  }

  spans = cutout.spans[y]
  empty = Piece { left: 0, pixels: Row { levels: [] } }
  if spans.is_empty() { return empty }
  (start, end) = (max(spans[0].left, -left), min(spans[spans.size - 1].right + 1, width - left))
  if start >= end { return empty }
  Piece { left: start, pixels: cutout.view.row(y, start, end) }
}

// Pastes the spans' pixels into a row of the background, from its column `left` on. What's beyond
// either end of `top` is dropped.
fn paste_row(spans: [Span], top: Piece, corrections: [i16], left: Int, edit row: Row) {
  claim row.levels.size == old row.levels.size and row.alphas == old row.alphas
  claim every i in 0..row.levels.size {
    row.levels[i] == (old row.levels)[i]
      or any span in spans { 3 * (left + span.left) <= i < 3 * (left + span.right + 1) }
  }

  claim every i in 0..row.levels.size {
    x = i / 3 - left
    if not (top.left <= x < top.end()) or top.pixels.is_clear_at(x - top.left) {
      row.levels[i] == (old row.levels)[i]
    }
  }

  for span in spans {
    (first, last) = (max(span.left, top.left), min(span.right, top.end() - 1))
    if first > last { continue }
    edit levels = row.levels[3 * (left + first)..3 * (left + last + 1)]
    paste_span(Span { ..span, left: first, right: last }, top, corrections, edit levels)
  }
}

spec fn is_clear_black(color: Color) -> Bool {
  color.red == 0 and color.green == 0 and color.blue == 0 and color.alpha == 0
}

// Keeps the pixels of a row that the spans have, when they're counted from its column `left`, and
// makes the others clear black.
fn keep_spans(row: Row, spans: [Span], left: Int) -> Row {
  claim result.has_width(row.levels.size / 3)
  claim every x in 0..row.levels.size / 3 {
    if any span in spans { left + span.left <= x <= left + span.right } {
      result.color(x) == row.color(x)
    } else {
      is_clear_black(result.color(x))
    }
  }

  width = row.levels.size / 3
  var levels = List.filled(3 * width, u8(0)), alphas = List.filled(width, u8(0))
  for span in spans {
    (start, end) = (max(left + span.left, 0), min(left + span.right + 1, width))
    if start >= end { continue }
    levels[3 * start..3 * end].copy_from(row.levels[3 * start..3 * end])
    if row.is_opaque() {
      alphas[start..end].fill(255)
    } else {
      alphas[start..end].copy_from(row.alphas[start..end])
    }
  }

  if alphas.all(alpha => alpha == 255) { Row { levels } } else { Row { levels, alphas } }
}

// A cutout at its place on a background, ready to be blended in.
pub type Blend {
  background: read Picture,
  cutout: read Cutout,
  titles: List<Rect>,
  pub readonly placement: Placement,
  membrane: Membrane,
}
  claim every title in @titles { keeps_clear(@background, @cutout, @placement.at, title) }

// The rows from `top` up to `end`.
pub data Band { top: Size, end: Size } where top < end

// Whether the bands have each of the first `height` rows once, and in order.
spec fn divides_rows(bands: [Band], height: Int) -> Bool {
  if bands.size == 0 { return height == 0 }
  bands[0].top == 0
    and bands[bands.size - 1].end == height
    and (every i in 1..bands.size { bands[i].top == bands[i - 1].end })
    and every band in bands { band.end <= height }
}

fn Blend.at(background: Picture, cutout: Cutout, titles: [Rect], placement: Placement) -> Blend {
  proved require every title in titles { keeps_clear(background, cutout, placement.at, title) }

  at = placement.at
  visible = Rect {
    left: max(-at.x, 0),
    top: max(-at.y, 0),
    right: min(background.width - at.x, cutout.width) - 1,
    bottom: min(background.height() - at.y, cutout.height()) - 1,
  }

  membrane = Membrane.new(cutout, visible, point => {
    under = background.nearest_color(at.x + point.pixel.x, at.y + point.pixel.y)
    point.seam_color().difference_from(under)
  })

  Blend { background, cutout, titles, placement, membrane }
}

// Puts the cutout at the best placement that the search finds.
pub fn Blend.new(background: Picture, cutout: Cutout, search: Search) -> Blend {
  claim if succeeds { result.titles == search.titles }
  claim if succeeds {
    identical(result.background, background) and identical(result.cutout, cutout)
  }

  claim if succeeds { search.allows(background, cutout, result.placement.at) }
  claim every at: Position {
    if search.allows(background, cutout, at) {
      succeeds
        and cost_at(background, cutout, result.placement.at) <= cost_at(background, cutout, at)
    }
  }

  Blend.at(background, cutout, search.titles, search.best(background, cutout))
}

// Divides the picture's rows into bands that line up with the membrane's, so no work is repeated.
pub fn Blend.bands(self) -> List<Band> {
  claim divides_rows(result, @background.rows.size)

  height = min_band_pixels.ceil_div(@background.width).round_up(band_height)
  var bands = List<Band>()
  for top in -(-@placement.at.y).floor_mod(height)..@background.height() by height {
    bands.push(Band { top: max(top, 0), end: min(top + height, @background.height()) })
  }

  bands
}

// Returns the blended picture's rows in a band.
pub fn Blend.rows(self, band: Band) -> List<Row> {
  require band.end <= @background.rows.size
  claim result.size == band.end - band.top
  claim every y in band.top..band.end {
    (row, under) = (result[y - band.top], @background.rows[y])
    row.levels.size == under.levels.size and row.alphas == under.alphas
  }

  claim every y in band.top..band.end {
    every x in 0..@background.width {
      @cutout.covers(@placement.at, x, y)
        or result[y - band.top].color(x) == @background.color(x, y)
    }
  }

  // Where the mirrored and resized source is wholly clear, the background is as it was.
  claim every y in band.top..band.end {
    every x in 0..@background.width {
      if @cutout.covers(@placement.at, x, y)
          and @cutout.view.color(x - @placement.at.x, y - @placement.at.y) returns color {
        color.alpha > 0 or result[y - band.top].color(x) == @background.color(x, y)
      }
    }
  }

  // Whatever the search chose, each protected pixel is as it was.
  claim every title in @titles {
    every y in max(title.top, band.top)..min(title.bottom + 1, band.end) {
      every x in title.left..min(title.right + 1, @background.width) {
        result[y - band.top].color(x) == @background.color(x, y)
      }
    }
  }

  at = @placement.at
  var rows = copy @background.rows[band.top..band.end]
  (first, end) = (max(band.top - at.y, 0), min(band.end - at.y, @cutout.spans.size))
  if first >= end { return rows }

  pieces =
    List.filled_by(end - first, i => visible_piece(@cutout, first + i, at.x, @background.width))
  var corrections = @membrane.reader(first, pieces)
  for y in first..end {
    corrections.go_to(y)
    paste_row(
      @cutout.spans[y],
      pieces[y - first],
      corrections.row(y),
      at.x,
      edit rows[at.y + y - band.top],
    )
  }

  rows
}

// Returns the layer's rows in a band. They have the blended cutout, and nothing around it.
pub fn Blend.layer_rows(self, band: Band) -> List<Row> {
  require band.end <= @background.rows.size
  claim result.size == band.end - band.top
  claim every row in result { row.has_width(@background.width) }
  claim every y in band.top..band.end {
    every x in 0..@background.width {
      if @cutout.covers(@placement.at, x, y) {
        result[y - band.top].color(x) == @rows(band)[y - band.top].color(x)
      } else {
        is_clear_black(result[y - band.top].color(x))
      }
    }
  }

  at = @placement.at
  var rows = @rows(band)
  for i in 0..rows.size {
    y = band.top + i - at.y
    spans: [Span] = if 0 <= y < @cutout.height() { @cutout.spans[y] } else { [] }
    rows[i] = keep_spans(rows[i], spans, at.x)
  }

  rows
}

// Returns the whole picture: each band's rows, in turn. The command writes those same rows without
// ever holding them all, so this is for claims and tests.
pub fn Blend.picture(self) -> Picture {
  claim result.width == @background.width and result.rows.size == @background.rows.size
  claim every y in 0..result.rows.size { @keeps_background(y, result.rows[y]) }

  var rows = List<Row>()
  bands = @bands()
  for i, band in bands {
    invariant rows.size == if i == 0 { 0 } else { bands[i - 1].end }

    rows.append(@rows(band))
  }

  Picture { width: @background.width, rows }
}

spec fn Blend.keeps_background(self, y: Int, row: Row) -> Bool {
  0 <= y < @background.rows.size
    and row.levels.size == @background.rows[y].levels.size
    and row.alphas == @background.rows[y].alphas
    and every x in 0..@background.width {
      @cutout.covers(@placement.at, x, y) or row.color(x) == @background.color(x, y)
    }
}

// The rules on pixels, from the artist's outline to the whole picture.
pub proof fn only_the_enclosed_pixels_change(
  background: Picture,
  source: Excerpt,
  outline: Outline,
  transform: Transform,
  search: Search,
) {
  claim if Cutout.new(source, outline, transform) returns cutout
      and Shape.new(outline, transform) returns shape {
    if Blend.new(background, cutout, search) returns blend {
      if blend.picture() returns blended {
        at = blend.placement.at
        every y in 0..background.rows.size {
          every x in 0..background.width {
            is_unchanged = blended.color(x, y) == background.color(x, y)
            is_enclosed = shape.encloses_when_at(at, x, y)
            (is_enclosed or is_unchanged) and every title in search.titles {
              if title.has(Point { x, y }) { not is_enclosed }
            }
          }
        }
      }
    }
  }
}

// The layer has the result's pixels where the artist's outline encloses them, and nothing
// elsewhere.
pub proof fn the_layer_shows_just_the_enclosed_pixels(
  background: Picture,
  source: Excerpt,
  outline: Outline,
  transform: Transform,
  search: Search,
  band: Band,
) {
  require band.end <= background.rows.size
  claim if Cutout.new(source, outline, transform) returns cutout
      and Shape.new(outline, transform) returns shape {
    if Blend.new(background, cutout, search) returns blend {
      if blend.rows(band) returns blended and blend.layer_rows(band) returns layer {
        every y in band.top..band.end {
          every x in 0..background.width {
            if shape.encloses_when_at(blend.placement.at, x, y) {
              layer[y - band.top].color(x) == blended[y - band.top].color(x)
            } else {
              is_clear_black(layer[y - band.top].color(x))
            }
          }
        }
      }
    }
  }
}

// Whether laying `top` over an opaque color gives exactly `seen`, as the PNG standard has it.
spec fn shows_as(top: Color, under: Color, seen: Color) -> Bool {
  seen.alpha == 255
    and top.alpha * top.red + (255 - top.alpha) * under.red == 255 * seen.red
    and top.alpha * top.green + (255 - top.alpha) * under.green == 255 * seen.green
    and top.alpha * top.blue + (255 - top.alpha) * under.blue == 255 * seen.blue
}

// Wherever the background is opaque, an editor that lays the layer over it shows the result.
pub proof fn the_layer_over_the_background_is_the_result(blend: Blend, band: Band) {
  require band.end <= blend.background.rows.size
  claim if blend.rows(band) returns blended and blend.layer_rows(band) returns layer {
    every y in band.top..band.end {
      every x in 0..blend.background.width {
        under = blend.background.color(x, y)
        if under.alpha == 255 {
          shows_as(layer[y - band.top].color(x), under, blended[y - band.top].color(x))
        }
      }
    }
  }
}

// Some of what the outline encloses is on the background, and none is beyond the overhang.
pub proof fn the_outline_stays_within_the_overhang(
  background: Picture,
  source: Excerpt,
  outline: Outline,
  transform: Transform,
  search: Search,
) {
  claim if Cutout.new(source, outline, transform) returns cutout
      and Shape.new(outline, transform) returns shape {
    if search.best(background, cutout) returns chosen {
      (any x in 0..background.width {
        any y in 0..background.rows.size { shape.encloses_when_at(chosen.at, x, y) }
      })
        and every x: PlacedCoordinate {
          every y: PlacedCoordinate {
            if shape.encloses_when_at(chosen.at, x, y) {
              -search.overhang <= x < background.width + search.overhang
                and -search.overhang <= y < background.rows.size + search.overhang
            }
          }
        }
    }
  }
}
