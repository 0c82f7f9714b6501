// Pastes a cutout into a background, with its colors corrected to hide the seam.
import parallel
import ./cutout { Cutout, Span }
import ./geometry { Point }
import ./membrane { Correction, Membrane, tile_size }
import ./picture { Color, Picture }
import ./placement { Placement, Search }

// A correction can take a color beyond black or white, so the level is clamped.
fn corrected_level(under: u8, difference: i32, correction: F64) -> u8 {
  u8((F64(i32(under) - difference) + correction).round().to_int_clamped(0, 255))
}

// Pastes `top` over `under`, and corrects it. The background's opacity stays as it is.
fn corrected(top: Color, under: Color, correction: Correction) -> Color {
  difference = top.difference_from(under)
  Color {
    red: corrected_level(under.red, difference[0], correction[0]),
    green: corrected_level(under.green, difference[1], correction[1]),
    blue: corrected_level(under.blue, difference[2], correction[2]),
    alpha: under.alpha,
  }
}

// On the outline, a pixel is a border point, and takes just that point's correction.
fn span_colors(span: Span, top: [Color], under: [Color], membrane: Membrane) -> List<Color> {
  match span.zone {
    :blended_edge => copy under
    :crisp_edge => List.filled_by(top.size, i => corrected(top[i], under[i], [0.0; 3]))
    :interior => {
      var colors = List<Color>()
      for first in 0..top.size by tile_size {
        tile = Point { x: span.left + first, y: span.y }
        for k, correction in membrane.corrections(tile, min(tile_size, top.size - first)) {
          colors.push(corrected(top[first + k], under[first + k], correction))
        }
      }

      colors
    }
  }
}

// Returns the new colors for each of the cutout's spans.
fn blended_spans(background: Picture, cutout: Cutout, at: Point) -> List<List<Color>> {
  membrane = Membrane.new(cutout.border, point => {
    under = background.rows[at.y + point.pixel.y][at.x + point.pixel.x]
    cutout.seam_color(point).difference_from(under)
  })

  parallel.map(cutout.spans, span => {
    top = cutout.picture.rows[span.y][span.left..=span.right]
    under = background.rows[at.y + span.y][at.x + span.left..=at.x + span.right]
    span_colors(span, top, under, membrane)
  })
}

// Returns the background with the cutout blended in, with its top left at `at`.
fn blend(background: Picture, cutout: Cutout, at: Point) -> Picture {
  claim result.width == background.width and result.rows.size == background.rows.size
  claim every y in 0..background.rows.size {
    every x in 0..background.width {
      cutout.covers(at, x, y) or result.rows[y][x] == background.rows[y][x]
    }
  }

  colors = blended_spans(background, cutout, at)
  var rows = copy background.rows
  for i, span in cutout.spans {
    rows[at.y + span.y][at.x + span.left..=at.x + span.right].copy_from(colors[i])
  }

  Picture { width: background.width, rows }
}

pub data Blended { picture: Picture, placement: Placement }

// Blends the cutout in at the best placement that the search finds.
pub fn place_and_blend(background: Picture, cutout: Cutout, search: Search) -> Blended {
  // Whatever the search chose, each protected pixel is as it was.
  claim if succeeds {
    every title in search.titles {
      every y in title.top..min(title.bottom + 1, background.rows.size) {
        every x in title.left..min(title.right + 1, background.width) {
          result.picture.rows[y][x] == background.rows[y][x]
        }
      }
    }
  }

  placement = search.best(background, cutout)
  Blended { picture: blend(background, cutout, placement.at), placement }
}
