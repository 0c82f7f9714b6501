// The command line. The comments on `Options` are what --help prints.
import cli
import system { Setting }
import ./geometry { Position, Rect }
import ./transform { Scale, full_size }

// Blends a cutout from SOURCE into BACKGROUND, so that the seam doesn't show.
pub data Options {
  background: cli.File,      // the PNG to paste into
  source: cli.File,          // the PNG to cut from
  outline: cli.File,         // a corner on each line: X Y, or X Y crisp to keep the next edge crisp
  out: cli.File,             // the PNG to write
  layer: Bool,               // also write just the blended cutout, with -cutout before FILE's .png
  flip: Bool,                // mirror the cutout, left to right
  scale: Scale = full_size,  // resize it, from 1 to 400 percent
  at: Position?,             // where the top left of the outline's box should go, if not centered
  radius: Size = 16,         // how many pixels it may move from there, across and down
  overhang: Size = 0,        // how many pixels its box may reach beyond each side of the background
  titles: List<Rect>,        // an area that mustn't be covered, which may be repeated
} where not layer or ends_in_png(out.text()), "with --layer, -o has to end in .png"

pub Options is cli.Cli {
  background as "BACKGROUND",
  source as "SOURCE",
  outline as "OUTLINE",
  out as "-o --out FILE",
  scale as "--scale PERCENT",
  at as "--at X,Y",
  radius as "--radius PIXELS",
  overhang as "--overhang PIXELS",
  titles as "--title X,Y,WIDTH,HEIGHT"
}

fn ends_in_png(name: Str) -> Bool { name.bytes.last_items(4).equals_no_case_ascii(".png") }

// Puts -cutout before the last dot, and keeps the rest as it was written.
pub fn layer_path(out: Setting) -> Path {
  parts = out.split_settings(".")
  var stem = parts[0]
  for part in parts[1..parts.size - 1] { stem = "{stem}.{part}" }
  name: Setting = "{stem}-cutout.{parts[parts.size - 1]}"  // A Path can't start with an empty stem.
  "{name}"
}
