test "each channel is measured from the middle of its own range" {
  points: List<[i32; 4]> = [[-10, 0, 7, 255], [30, 0, 8, 1], [0, 0, -60, 100]]
  (values, range) = gather(points, point => point)
  expect range == Range { middle: [10.0, 0.0, -26.0, 128.0], reach: [20.0, 0.0, 34.0, 127.0] }
  expect values[0] == [-20.0, 0.0, 33.0, 127.0]

  // The opacity reaches further, but it isn't a color.
  expect range.color_reach() == 34.0
}
