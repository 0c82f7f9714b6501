// The four numbers that the membrane spreads inward from each border point, all in the same way.
//
// The first three are the background's red, green and blue, less the cutout's, in parts of a level.
// Once they're spread, they're a pixel's correction. The fourth is the cutout's opacity.
import ./picture { parts_per_level }

pub const channel_count = 4
pub const opacity_index = 3

pub type Channels = [F32; channel_count]

// Differences are whole parts of a level, so single precision holds them exactly.
pub const one_level = F32(parts_per_level)

// Along the border, each channel stays within its `reach` of its `middle`.
pub data Range { middle: Channels, reach: Channels }

// Returns the largest reach of red, green and blue.
pub inline fn Range.color_reach(self) -> F32 { max(@reach[0], max(@reach[1], @reach[2])) }

// Returns the channels at each point, and their range. They're measured from its middle, where an
// error in a weight does the least harm.
pub fn gather<T>(
  points: [T],
  channels_at: fn(T) -> [i32; channel_count],
) -> (List<Channels>, Range) {
  var values = List<Channels>()
  var low = [i32.max_value(); channel_count], high = [i32.min_value(); channel_count]
  values.reserve_exact(points.size)
  for point in points {
    found = channels_at(point)
    values.push([F32(found[0]), F32(found[1]), F32(found[2]), F32(found[3])])
    for c in 0..channel_count {
      (low[c], high[c]) = (min(low[c], found[c]), max(high[c], found[c]))
    }
  }

  var middle = [F32(0); channel_count], reach = [F32(0); channel_count]
  for c in 0..channel_count {
    middle[c] = F32(low[c] + high[c]) / 2.0
    reach[c] = F32(high[c]) - middle[c]
  }

  for edit value in values {
    for c in 0..channel_count { value[c] -= middle[c] }
  }

  (values, Range { middle, reach })
}
