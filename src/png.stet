// PNG files, as in https://www.w3.org/TR/png-3/.
part png_read, png_write

import crc
import gzip
import ./adler { Adler }
import ./deflate
import ./picture { Color, Length, Picture, Row }

const signature: [u8; 8] = [0x89, 'P', 'N', 'G', '\r', '\n', 0x1a, '\n']

pub data Chunk { name: List<u8>, body: List<u8> }

// `color_space` has the chunks that say how to show the colors, such as a profile.
pub data Png { picture: Picture, color_space: List<Chunk> = [] }

// A row of bytes is stored as its difference from what one of these predicts.
type Filter = unfiltered | left | above | average | paeth

inline fn Filter.predict(self, left: u8, above: u8, above_left: u8) -> u8 {
  match self {
    :unfiltered => 0
    :left => left
    :above => above
    :average => u8((Int(left) + above) / 2)
    :paeth => {
      left_error = (i16(above) - above_left).abs()
      above_error = (i16(left) - above_left).abs()
      corner_error = (i16(left) + above - above_left - above_left).abs()
      nearest = if above_error <= corner_error { above } else { above_left }
      if left_error <= min(above_error, corner_error) { left } else { nearest }
    }
  }
}
