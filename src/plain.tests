// The plain version: slow and obvious, and written apart from the code that it checks.
import ./geometry { Point, Position }
import ./outline { Corner }
import ./picture { Color, Picture }
import ./transform { Transform }

pub type Place = outside | inside | on_outline

// Finds a point's place by adding up the angles that the edges take up, as seen from it.
pub fn place_of(corners: [Corner], x: Int, y: Int) -> Place {
  var turn = 0.0
  for i, corner in corners {
    next = corners[(i + 1) % corners.size]
    (ax, ay, bx, by) = (corner.point.x - x, corner.point.y - y, next.point.x - x, next.point.y - y)
    (cross, dot) = (ax * by - ay * bx, ax * bx + ay * by)
    if cross == 0 and dot <= 0 { return :on_outline }
    turn += F64(cross).atan2(F64(dot))
  }

  if turn.abs() > 1.0 { :inside } else { :outside }
}

pub fn mirror(source: Picture) -> Picture {
  Picture.filled_by(source.width, source.height(), (x, y) => source.color(source.width - 1 - x, y))
}

// How much of a source pixel, `away` from the center of the resizing, is in the square of resized
// pixel number `at`. Lengths are multiplied by twice the scale, which is in thousandths.
fn overlap(away: Int, at: Int, scale: Int) -> Int {
  side = max(2000, 2 * scale)
  low = max(2000 * at - side / 2, (2 * away - 1) * scale)
  high = min(2000 * at + side / 2, (2 * away + 1) * scale)
  max(high - low, 0)
}

fn rounded(numerator: Int, denominator: Int) -> Int {
  numerator / denominator + if 2 * (numerator % denominator) >= denominator { 1 } else { 0 }
}

// Pixel x, y of the source, once that's resized about its pixel `left, top`.
pub fn resized_color(source: Picture, left: Int, top: Int, scale: Int, x: Int, y: Int) -> Color {
  var area = 0, opacity = 0, sums = [0; 3]
  for row in 0..source.height() {
    height = overlap(row - top, y, scale)
    if height == 0 { continue }
    for column in 0..source.width {
      shared = overlap(column - left, x, scale) * height
      if shared == 0 { continue }
      color = source.color(column, row)
      area += shared
      opacity += shared * color.alpha
      for c, level in channels(color) { sums[c] += shared * color.alpha * level }
    }
  }

  levels = sums.map(sum => if opacity == 0 { u8(0) } else { u8(rounded(sum, opacity)) })
  Color { ..Color.at(levels, 0), alpha: u8(rounded(opacity, area)) }
}

// The source and the outline are resized by `scale` thousandths, and the top left of the outline's
// box is put at `at` in the background.
pub data Paste {
  background: Picture,
  source: Picture,
  corners: List<Corner>,
  at: Position,
  scale: Int = 1000,
}

// A border point, from the top left of the box, with the background's color less the cutout's.
// That's in 255ths of a level, so it's exact at any opacity.
pub data Sample { x: F64, y: F64, difference: List<Int>, opacity: Int }

fn channels(color: Color) -> List<Int> { [Int(color.red), Int(color.green), Int(color.blue)] }

// A flip is done by mirroring the source and the outline beforehand.
pub fn Paste.transformed(self, transform: Transform) -> Paste {
  if not transform.is_flipped { return Paste { ..self, scale: transform.scale.parts } }
  corners = @corners.map(corner => {
    Corner { ..corner, point: Point { ..corner.point, x: @source.width - 1 - corner.point.x } }
  })

  Paste { ..self, source: mirror(@source), corners, scale: transform.scale.parts }
}

fn Paste.top_left(self) -> (Int, Int) {
  left = @corners.map(corner => corner.point.x).min() else panic("no corners")
  top = @corners.map(corner => corner.point.y).min() else panic("no corners")
  (left, top)
}

// Returns the resized corners, in thousandths of a pixel from the top left of the box.
pub fn Paste.resized_corners(self) -> List<Corner> {
  (left, top) = @top_left()
  @corners.map(corner => {
    point = Point { x: (corner.point.x - left) * @scale, y: (corner.point.y - top) * @scale }
    Corner { ..corner, point }
  })
}

// The place of the background's pixel x, y.
pub fn Paste.place_of(self, x: Int, y: Int) -> Place {
  place_of(@resized_corners(), 1000 * (x - @at.x), 1000 * (y - @at.y))
}

// The resized source's color at the box's pixel x, y.
fn Paste.source_color(self, x: Int, y: Int) -> Color {
  (first_x, first_y) = @top_left()
  if @scale == 1000 {
    @source.color(first_x + x, first_y + y)
  } else {
    resized_color(@source, first_x, first_y, @scale, x, y)
  }
}

// The color under the box's pixel x, y, and the color of that pixel pasted over it, as the PNG
// standard has it. Both are in 255ths of a level. Beyond the frame, the nearest pixel is under it.
fn Paste.colors(self, x: Int, y: Int) -> (List<Int>, List<Int>) {
  (last_x, last_y) = (@background.width - 1, @background.height() - 1)
  under =
    channels(@background.color(min(max(x + @at.x, 0), last_x), min(max(y + @at.y, 0), last_y)))
  top = @source_color(x, y)
  pasted = List.filled_by(3, c => top.alpha * channels(top)[c] + (255 - top.alpha) * under[c])
  (under.map(level => 255 * level), pasted)
}

pub fn Paste.border(self) -> List<Sample> {
  var samples = List<Sample>()
  corners = @resized_corners()
  for i, corner in corners {
    (from, to) = (corner.point, corners[(i + 1) % corners.size].point)
    before = corners[(i + corners.size - 1) % corners.size]
    var steps = 1
    while max((to.x - from.x).abs(), (to.y - from.y).abs()) > 1000 * steps { steps += 1 }
    for step in 0..steps {
      x = from.x * (steps - step) + to.x * step
      y = from.y * (steps - step) + to.y * step
      (column, row) = (rounded(x, 1000 * steps), rounded(y, 1000 * steps))
      (under, pasted) = @colors(column, row)
      is_crisp = corner.is_crisp or (step == 0 and before.is_crisp)
      difference = List.filled_by(3, c => if is_crisp { 0 } else { under[c] - pasted[c] })
      samples.push(Sample {
        x: F64(x) / F64(1000 * steps),
        y: F64(y) / F64(1000 * steps),
        difference,
        opacity: @source_color(column, row).alpha,
      })
    }
  }

  samples
}

fn angle_between(a: Sample, b: Sample, x: F64, y: F64) -> F64 {
  (ax, ay, bx, by) = (a.x - x, a.y - y, b.x - x, b.y - y)
  (ax * by - ay * bx).atan2(ax * bx + ay * by)
}

fn Sample.levels(self) -> List<F64> {
  @difference.map(amount => F64(amount) / 255.0) + [F64(@opacity)]
}

// The textbook formula for mean value coordinates. It returns the levels to add to red, green and
// blue, and then the border's opacity.
pub fn correction_at(border: [Sample], x: F64, y: F64) -> List<F64> {
  var sums = [0.0; 4], total = 0.0
  for i, sample in border {
    distance = (sample.x - x).hypot(sample.y - y)
    if distance == 0.0 { return sample.levels() }
    before = angle_between(border[(i + border.size - 1) % border.size], sample, x, y)
    after = angle_between(sample, border[(i + 1) % border.size], x, y)
    weight = ((before / 2.0).tan() + (after / 2.0).tan()) / distance
    for c in 0..3 { sums[c] += weight * F64(sample.difference[c]) }
    sums[3] += weight * 255.0 * F64(sample.opacity)
    total += weight
  }

  sums.map(sum => sum / total / 255.0)
}

// Expects that `blended` is the background outside the outline and where the source is clear, and
// within one level of the plain blend elsewhere.
pub fn Paste.expect_result(self, blended: Picture) {
  expect (blended.width, blended.height()) == (@background.width, @background.height())
  border = @border()
  for y, row in blended.rows {
    for x in 0..blended.width {
      color = row.color(x)
      if @place_of(x, y) is :outside or @source_color(x - @at.x, y - @at.y).alpha == 0 {
        expect (x, y, color) == (x, y, @background.color(x, y))
        continue
      }

      (_, pasted) = @colors(x - @at.x, y - @at.y)
      correction = correction_at(border, F64(x - @at.x), F64(y - @at.y))
      opacity = F64(@source_color(x - @at.x, y - @at.y).alpha)
      fraction = if opacity < correction[3] { opacity / correction[3] } else { 1.0 }
      expect color.alpha == @background.color(x, y).alpha
      for c, level in channels(color) {
        expected =
          (F64(pasted[c]) / 255.0 + fraction * correction[c]).round().to_int_clamped(0, 255)
        expect correction[c].is_finite() and (level - expected).abs() <= 1
      }
    }
  }
}

// Expects that `layer` is `blended` inside the outline and on it, and clear black elsewhere.
pub fn Paste.expect_layer(self, blended: Picture, layer: Picture) {
  expect (layer.width, layer.height()) == (@background.width, @background.height())
  for y in 0..layer.height() {
    for x in 0..layer.width {
      is_outside = @place_of(x, y) is :outside
      expected = if is_outside {
        Color { red: 0, green: 0, blue: 0, alpha: 0 }
      } else {
        blended.color(x, y)
      }

      expect (x, y, layer.color(x, y)) == (x, y, expected)
    }
  }
}
