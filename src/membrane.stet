// Spreads the border's color differences inward with mean value coordinates.
//
// A pixel's correction is the weighted average of the differences at all the border points. No
// point is skipped or merged with another. But a far point's weight changes smoothly from pixel to
// pixel, so it's only computed at the samples of a cell, and interpolated from those.
//
// The border's opacities are spread in the same way. A pixel that's less opaque than the value
// that reaches it gets only that fraction of its correction.
//
// The work goes through the parts in this order:
// - membrane_cells weighs the far stretches of the border, down to cells that are one tile.
// - membrane_patches adds the near ones at each pixel, and asks error_budget if the tile is sure.
// - membrane_precise does the doubtful tiles again.
// - membrane_reader hands out the corrections, row by row.
part membrane_cells, membrane_patches, membrane_precise, membrane_reader

import parallel
import ./channels { Channels, Range, channel_count, one_level, opacity_index }
import ./cutout { BorderPoint, Cutout }
import ./error_budget { large_size, near_error, stretches_per_batch }
import ./geometry { Point, Rect }
import ./grid { Half, Lanes, Samples, Tile, samples_across, tile_size }
import ./picture { Piece }
import ./stretch { Stretch, Sums, Wide, lane_count, segments_per_stretch, sum_count, weight_index }

// Returns how much border there is for the area that it encloses. A square has 4.
fn crowding_of(cutout: Cutout) -> F32 {
  area = cutout.spans.sum(spans => spans.sum(span => span.right - span.left + 1))
  F32(cutout.border.size) / F32(area).sqrt()
}

// Doubtful tiles that are done together share most of their work. So an outline that's more crowded
// than this has all of its tiles worked out at once, though that takes more memory.
const max_ordinary_crowding: F32 = 40.0

// Bands of this many rows can be worked out apart from each other, with little repeated work.
pub const band_height = 2 * tile_size

pub type Membrane {
  cutout: read Cutout,
  visible: Rect,  // the only pixels whose corrections are wanted, though the whole border counts
  range: Range,
  values: List<Channels>,  // at each border point, from the middle of the range
  is_crowded: Bool,
  gap: F32,
  stretches: List<Stretch>,
  strips: List<Strip> = [],   // each as high as two bands
  patches: List<Patch> = [],  // all of them, row by row, if it's crowded
}

// Returns a membrane whose only strip is one cell around the whole cutout.
fn Membrane.undivided(
  cutout: Cutout,
  visible: Rect,
  difference_at: fn(BorderPoint) -> [i32; 3],
) -> Membrane {
  var values = cutout.border.map(point => channels.new(difference_at(point), point.color.alpha))
  range = channels.center(edit values)
  stretches = parallel.filled_by(cutout.border.size.ceil_div(segments_per_stretch), i => {
    Stretch.new(cutout.border, values, i * segments_per_stretch)
  })

  crowding = crowding_of(cutout)
  var membrane = Membrane {
    cutout,
    visible,
    range,
    values,
    is_crowded: crowding > max_ordinary_crowding,
    gap: error_budget.usual_gap(crowding, range),
    stretches,
  }

  var size = 2 * band_height
  while size < max(cutout.width, cutout.height()) { size *= 2 }
  whole = Cell { area: Rect.square(0, 0, size), near: membrane.every_stretch() }
  membrane.strips = [Strip { top: 0, size, cells: [whole] }]
  membrane
}

pub fn Membrane.new(
  cutout: Cutout,
  visible: Rect,
  difference_at: fn(BorderPoint) -> [i32; 3],
) -> Membrane {
  var membrane = Membrane.undivided(cutout, visible, difference_at)
  while membrane.strips[0].size > 2 * band_height {
    count = cutout.height().ceil_div(membrane.strips[0].size / 2)
    membrane.strips =
      parallel.filled_by(count, i => membrane.half_of(membrane.strips[i / 2], i % 2))
  }

  if membrane.is_crowded { membrane.patches = membrane.settled_patches() }
  membrane
}

// Returns all of the patches, row by row.
fn Membrane.settled_patches(self) -> List<Patch> {
  by_strip = parallel.map(@strips, strip => {
    var found = List<Patch>()
    @each_patch(strip, (take patch) => found.push(patch))
    found
  })

  var patches = List<Patch>()
  for found in take by_strip { patches.append(found) }
  @settle(edit patches)
  patches
}
