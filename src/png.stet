// PNG files, as in https://www.w3.org/TR/png-3/.
part png_chunks, png_read, png_stream, png_write

import crc
import parallel
import ./adler { Adler }
import ./codebook { Invalid }
import ./deflate
import ./filters { Filter, Unfilter }
import ./inflate { Decoder }
import ./picture { Color, Columns, Excerpt, Length, Picture, Piece, Row }
import ./window { Token, Tokens, Window }

const signature: [u8; 8] = [0x89, 'P', 'N', 'G', '\r', '\n', 0x1a, '\n']

pub data Chunk { name: List<u8>, body: List<u8> }

// `color_space` has the chunks that say how to show the colors, such as a profile.
pub data Png { picture: Picture, color_space: List<Chunk> = [] }
