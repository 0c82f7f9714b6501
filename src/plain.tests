// The plain version: slow and obvious, and written apart from the code that it checks.
import ./outline { Corner }

pub type Place = outside | inside | on_outline

// Finds a point's place by adding up the angles that the edges take up, as seen from it.
pub fn place_of(corners: [Corner], x: Int, y: Int) -> Place {
  var turn = 0.0
  for i, corner in corners {
    next = corners[(i + 1) % corners.size]
    (ax, ay, bx, by) = (corner.point.x - x, corner.point.y - y, next.point.x - x, next.point.y - y)
    (cross, dot) = (ax * by - ay * bx, ax * bx + ay * by)
    if cross == 0 and dot <= 0 { return :on_outline }
    turn += F64(cross).atan2(F64(dot))
  }

  if turn.abs() > 1.0 { :inside } else { :outside }
}
