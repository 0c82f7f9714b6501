// Pastes a cutout into a background, with its colors corrected to hide the seam.
import masks
import ./cutout { Cutout }
import ./geometry { Point }
import ./grid { tile_size }
import ./membrane { Membrane, Patch, band_height }
import ./picture { Color, Picture, Row }
import ./placement { Placement, Search }

// A correction can take a color beyond black or white, so the level is clamped.
inline fn corrected_level(level: i32, correction: F32) -> u8 {
  u8((F32(level) + 0.5 + correction).to_int_clamped(0, 255))
}

// Pastes `top` over pixel number `x` of `levels`, and corrects it.
inline fn paste(top: Color, correction: [F32; 3], edit levels: [u8], x: Int) {
  under = Color.at(levels, x)
  [red, green, blue] = top.difference_from(under)
  levels[3 * x] = corrected_level(i32(under.red) - red, correction[0])
  levels[3 * x + 1] = corrected_level(i32(under.green) - green, correction[1])
  levels[3 * x + 2] = corrected_level(i32(under.blue) - blue, correction[2])
}

// Pastes the interior pixels in row `y` of a patch. `top` is the cutout's row, and `levels` is the
// background from the patch's left edge on.
simd fn paste_interior(patch: Patch, y: Size, top: Row, edit levels: [u8]) {
  require y < tile_size

  [red, green, blue] = [patch.corrections[0][y], patch.corrections[1][y], patch.corrections[2][y]]
  left = patch.corner.x
  if patch.interior[y] != 0xffff {
    var bits = u64(patch.interior[y])
    while bits != 0 {
      k = masks.first_set_bit(bits)
      paste(top.color(left + k), [red[k], green[k], blue[k]], edit levels, k)
      bits = masks.clear_first_set_bit(bits)
    }

    return
  }

  // These loops are of a fixed length, so they become vector code.
  colors = top.levels[3 * left..][..3 * tile_size]
  edit under = levels[..3 * tile_size]
  if top.is_opaque() {
    for k in 0..tile_size {
      paste(Color.at(colors, k), [red[k], green[k], blue[k]], edit under, k)
    }
  } else {
    alphas = top.alphas[left..][..tile_size]
    for k in 0..tile_size {
      color = Color { ..Color.at(colors, k), alpha: alphas[k] }
      paste(color, [red[k], green[k], blue[k]], edit under, k)
    }
  }
}

// Blends one band of the cutout into the background's `rows` that are under it. On the outline, a
// pixel is a border point, and takes just that point's correction. So it stays as it is, unless
// it's crisp.
fn blend_band(cutout: Cutout, membrane: Membrane, band: Size, left: Size, edit rows: [Row]) {
  first = band * band_height
  for y, edit row in rows {
    for span in cutout.spans[first + y] {
      if span.zone is not :crisp_edge { continue }
      for x in span.left..=span.right {
        paste(cutout.picture.color(x, first + y), [0.0; 3], edit row.levels, left + x)
      }
    }
  }

  membrane.for_each_patch(band, patch => {
    Point { x, y } = patch.corner
    for line, bits in patch.interior {
      if bits == 0 { continue }
      edit levels = rows[y + line - first].levels[3 * (left + x)..]
      paste_interior(patch, line, cutout.picture.rows[y + line], edit levels)
    }
  })
}

// Returns the background with the cutout blended in, with its top left at `at`.
fn blend(background: Picture, cutout: Cutout, at: Point) -> Picture {
  claim result.width == background.width and result.rows.size == background.rows.size
  tested claim every y in 0..background.rows.size {
    every x in 0..background.width {
      cutout.covers(at, x, y) or result.color(x, y) == background.color(x, y)
    }
  }

  membrane = Membrane.new(cutout, point => {
    under = background.color(at.x + point.pixel.x, at.y + point.pixel.y)
    cutout.seam_color(point).difference_from(under)
  })

  var rows = copy background.rows
  rows[at.y..at.y + cutout.spans.size].parallel_chunks(band_height, (first, edit band) => {
    blend_band(cutout, membrane, first / band_height, at.x, edit band)
  })

  Picture { width: background.width, rows }
}

pub data Blended { picture: Picture, placement: Placement }

// Blends the cutout in at the best placement that the search finds.
pub fn place_and_blend(background: Picture, cutout: Cutout, search: Search) -> Blended {
  // Whatever the search chose, each protected pixel is as it was.
  tested claim if succeeds {
    every title in search.titles {
      every y in title.top..min(title.bottom + 1, background.rows.size) {
        every x in title.left..min(title.right + 1, background.width) {
          result.picture.color(x, y) == background.color(x, y)
        }
      }
    }
  }

  placement = search.best(background, cutout)
  Blended { picture: blend(background, cutout, placement.at), placement }
}
