// How the cutout is mirrored and resized.

// A percentage has one decimal place, so a resized corner is a whole number of these.
pub const parts_per_pixel = 1000

// One of the source's pixels becomes this many parts of a pixel across.
pub data Scale { parts: ScaleParts }
pub type ScaleParts = Int where 10 <= it <= 4000

pub const full_size = Scale { parts: parts_per_pixel }

pub Scale is Shown {
  fn text(self) -> Text {
    if @parts % 10 == 0 { "{@parts / 10}" } else { "{@parts / 10}.{@parts % 10}" }
  }
}

pub Scale is FromText {
  misfit = "must be from 1 to 400, with at most one decimal place"

  fn read(text: Str) -> Scale? {
    (whole, after_point) = text.cut('.')
    tenths = after_point else "0"
    if tenths.size != 1 { return none }
    Scale { parts: try ScaleParts.of(try (whole + tenths).parse_digits(10)) }
  }
}

// The flip is left to right, and comes first.
pub data Transform { is_flipped: Bool = false, scale: Scale = full_size }
