test "reads a percentage from 1 to 400, with at most one decimal place" {
  (text, parts) = each(("1", 10), ("1.0", 10), ("62.5", 625), ("100", 1000), ("400.0", 4000))
  expect Scale.read(text) == Scale { parts }
}

test "refuses any other" {
  text =
    each("0.9", "400.1", "62.55", "", ".5", "50.", "-50", "5.x", "1.2.3", "5e1", "9".repeat(30))
  expect Scale.read(text) is none
}

test "a scale reads back as it's shown" (scale: Scale) { expect Scale.read("{scale}") == scale }
