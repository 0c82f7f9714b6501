// The four numbers that the membrane spreads inward from each border point, all in the same way.
//
// The first three are the background's red, green and blue, less the cutout's, in parts of a level.
// Once they're spread, they're a pixel's correction. The fourth is the cutout's opacity.
import ./picture { parts_per_level }

pub const channel_count = 4
pub const opacity_index = 3

pub type Channels = [F32; channel_count]

// Differences are whole parts of a level, so single precision holds them exactly.
pub const one_level = F32(parts_per_level)

pub inline fn new(difference: [i32; 3], opacity: u8) -> Channels {
  [F32(difference[0]), F32(difference[1]), F32(difference[2]), F32(opacity)]
}

// Along the border, each channel stays within its `reach` of its `middle`.
pub data Range { middle: Channels, reach: Channels }

// Returns the largest reach of red, green and blue.
pub inline fn Range.color_reach(self) -> F32 { max(@reach[0], max(@reach[1], @reach[2])) }

// Measures the values from the middle of their range, where an error in a weight does least harm.
pub fn center(edit values: [Channels]) -> Range {
  var low = copy values[0], high = copy values[0]
  for value in values {
    for c in 0..channel_count {
      (low[c], high[c]) = (min(low[c], value[c]), max(high[c], value[c]))
    }
  }

  var middle = [F32(0); channel_count], reach = [F32(0); channel_count]
  for c in 0..channel_count {
    middle[c] = (low[c] + high[c]) / 2.0
    reach[c] = high[c] - middle[c]
  }

  for edit value in values {
    for c in 0..channel_count { value[c] -= middle[c] }
  }

  Range { middle, reach }
}
