// Spreads the border's color differences inward with mean value coordinates.
//
// A pixel's correction is the weighted average of the differences at all the border points. No
// point is skipped or merged with another. But a far point's weight changes smoothly from pixel to
// pixel, so it's only computed at the samples of a cell, and interpolated from those.
//
// The border's opacities are spread in the same way. A pixel that's less opaque than the value
// that reaches it gets only that fraction of its correction.
//
// The work goes through the parts in this order:
// - membrane_cells weighs the far stretches of the border, down to cells that are one tile.
// - membrane_patches adds the near ones at each pixel, and asks error_budget if the tile is sure.
// - membrane_precise does the doubtful tiles again.
// - membrane_reader hands out the corrections, row by row.
part membrane_cells, membrane_patches, membrane_precise, membrane_reader

import parallel
import ./channels { Channels, Range, channel_count, one_level, opacity_index }
import ./cutout { BorderPoint, Cutout }
import ./error_budget { large_size, near_error, stretches_per_batch }
import ./geometry { Point, Rect }
import ./grid { Half, Lanes, Samples, Tile, samples_across, tile_size }
import ./picture { Piece }
import ./stretch { Stretch, Sums, Wide, lane_count, segments_per_stretch, sum_count, weight_index }

// Bands of this many rows can be worked out apart from each other, with little repeated work.
pub const band_height = 2 * tile_size

// The border, ready to be weighed against any of the cutout's pixels.
type Weigher {
  cutout: read Cutout,
  visible: Rect,  // the only pixels whose corrections are wanted, though the whole border counts
  range: Range,
  values: List<Channels>,  // at each border point, from the middle of the range
  stretches: List<Stretch>,
  crowding: F32,  // how much border there is for the area that it encloses, of which a square has 4
  gap: F32,
}

fn Weigher.new(
  cutout: Cutout,
  visible: Rect,
  difference_at: fn(BorderPoint) -> [i32; 3],
) -> Weigher {
  (values, range) = channels.gather(cutout.border, point => {
    [red, green, blue] = difference_at(point)
    [red, green, blue, i32(point.color.alpha)]
  })

  stretches = parallel.filled_by(cutout.border.size.ceil_div(segments_per_stretch), i => {
    Stretch.new(cutout.border, values, i * segments_per_stretch)
  })

  area = cutout.spans.sum(spans => spans.sum(span => span.right - span.left + 1))
  crowding = F32(cutout.border.size) / F32(area).sqrt()
  gap = error_budget.usual_gap(crowding, range)
  Weigher { cutout, visible, range, values, stretches, crowding, gap }
}

// When the patches are worked out. Usually that's a row of tiles at a time, as they're needed, from
// strips that are two bands high. But doubtful tiles that are redone together share most of their
// work, so a crowded outline has them all worked out beforehand, though that takes more memory.
type Patches = on_demand(List<Strip>) | beforehand(List<Patch>)

const max_ordinary_crowding: F32 = 40.0

pub type Membrane { weigher: Weigher, patches: Patches }

pub fn Membrane.new(
  cutout: Cutout,
  visible: Rect,
  difference_at: fn(BorderPoint) -> [i32; 3],
) -> Membrane {
  weigher = Weigher.new(cutout, visible, difference_at)
  strips = weigher.strips_of(2 * band_height)
  patches: Patches = if weigher.crowding > max_ordinary_crowding {
    :beforehand(weigher.all_patches(strips))
  } else {
    :on_demand(strips)
  }

  Membrane { weigher, patches }
}

// Passes on the patches whose first row is `top`, once they're settled. The caller keeps `band`
// from one call to the next, since each band has two rows of tiles.
fn Membrane.each_patch_at(self, top: Size, edit band: Strip?, handle: fn(Patch)) {
  match @patches {
    :beforehand(all) => {
      first = all.partition_point(patch => patch.corner.y < top)
      for patch in all[first..all.partition_point(patch => patch.corner.y <= top)] { handle(patch) }
    }
    :on_demand(strips) => {
      if band?.top != top.round_down(band_height) {
        band = @weigher.half_of(strips[top / (2 * band_height)], top / band_height % 2)
      }

      tiles = @weigher.half_of(band else panic("it was just found"), top / tile_size % 2)
      @weigher.each_settled_patch(tiles, handle)
    }
  }
}
