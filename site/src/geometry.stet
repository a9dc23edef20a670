// Distances to shapes, for planning the city and for drawing it. They're negative inside a shape.
import shading { Vec2, saturate }

pub fn to_segment(at: Vec2, from: Vec2, to: Vec2) -> F32 {
  along = saturate((at - from).dot(to - from) / max((to - from).length_squared(), 1e-6))
  (at - from.mix(to, along)).length()
}

pub fn to_outline(at: Vec2, corners: [Vec2]) -> F32 {
  var nearest: F32 = 1e6, is_inside = false
  var from = corners.last() else return nearest
  for to in corners {
    nearest = min(nearest, to_segment(at, from, to))

    // A point is inside if a line from it to the right crosses the outline an odd number of times.
    is_level = (from.y > at.y) != (to.y > at.y)
    if is_level and ((to - from).cross(at - from) > 0) == (to.y > from.y) {
      is_inside = not is_inside
    }

    from = to
  }

  if is_inside { -nearest } else { nearest }
}

// The box is centered on the origin, and its corners are rounded off by `radius`.
pub fn to_box(at: Vec2, half_size: Vec2, radius: F32) -> F32 {
  beyond = at.abs() - half_size + radius
  beyond.max(Vec2.zero()).length() + min(max(beyond.x, beyond.y), 0) - radius
}
