// Pastes a cutout into a background, with its colors corrected to hide the seam.
import ./cutout { Cutout, Span }
import ./geometry { Point }
import ./membrane { Correction, Membrane, tile_size }
import ./picture { Color, Picture, Row }
import ./placement { Placement, Search }

// A correction can take a color beyond black or white, so the level is clamped.
fn corrected_level(under: u8, difference: i32, correction: F64) -> u8 {
  u8((F64(i32(under) - difference) + correction).round().to_int_clamped(0, 255))
}

// Pastes `top` over a pixel's three levels, and corrects it.
fn paste(top: Color, correction: Correction, edit levels: [u8]) {
  difference = top.difference_from(Color.at(levels, 0))
  for c in 0..3 {
    levels[c] = corrected_level(levels[c], difference[c], correction[c])
  }
}

// On the outline, a pixel is a border point, and takes just that point's correction.
fn blend_span(span: Span, y: Int, top: Row, membrane: Membrane, edit levels: [u8]) {
  match span.zone {
    :blended_edge => {}
    :crisp_edge => for x in span.left..=span.right {
      paste(top.color(x), [0.0; 3], edit levels.chunk(x, 3))
    }
    :interior => for x in span.left..=span.right by tile_size {
      for k, correction in membrane.corrections(
        Point { x, y },
        min(tile_size, span.right + 1 - x),
      ) {
        paste(top.color(x + k), correction, edit levels.chunk(x + k, 3))
      }
    }
  }
}

// Returns the background with the cutout blended in, with its top left at `at`.
fn blend(background: Picture, cutout: Cutout, at: Point) -> Picture {
  claim result.width == background.width and result.rows.size == background.rows.size
  tested claim every y in 0..background.rows.size {
    every x in 0..background.width {
      cutout.covers(at, x, y) or result.color(x, y) == background.color(x, y)
    }
  }

  membrane = Membrane.new(cutout.border, point => {
    under = background.color(at.x + point.pixel.x, at.y + point.pixel.y)
    cutout.seam_color(point).difference_from(under)
  })

  var rows = copy background.rows
  rows[at.y..at.y + cutout.spans.size].parallel_each((y, edit row) => {
    for span in cutout.spans[y] {
      blend_span(span, y, cutout.picture.rows[y], membrane, edit row.levels[3 * at.x..])
    }
  })

  Picture { width: background.width, rows }
}

pub data Blended { picture: Picture, placement: Placement }

// Blends the cutout in at the best placement that the search finds.
pub fn place_and_blend(background: Picture, cutout: Cutout, search: Search) -> Blended {
  // Whatever the search chose, each protected pixel is as it was.
  tested claim if succeeds {
    every title in search.titles {
      every y in title.top..min(title.bottom + 1, background.rows.size) {
        every x in title.left..min(title.right + 1, background.width) {
          result.picture.color(x, y) == background.color(x, y)
        }
      }
    }
  }

  placement = search.best(background, cutout)
  Blended { picture: blend(background, cutout, placement.at), placement }
}
