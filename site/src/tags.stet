// Finds room on the map for a small label on each link. It's all in pixels.
import shading { Vec2, vec2 }

// A tag is moved along its link by these shares of its length, and then away from it by steps.
const slides: [F32] = [0, 0.05, -0.05, 0.1, -0.1, 0.15, -0.15, 0.2, -0.2, 0.25, -0.25]
const step_aside: F32 = 2

pub data Patch { center: Vec2, size: Vec2 }

pub fn Patch.overlaps(self, other: Patch) -> Bool {
  gap = (@center - other.center).abs() - (@size + other.size) / 2
  gap.x < 0 and gap.y < 0
}

// The free patch that's nearest to the middle of a link, and on the link if there's room.
pub fn find_room(from: Vec2, to: Vec2, size: Vec2, taken: [Patch]) -> Patch {
  across = ((to - from).normalize() else vec2(1, 0)).perpendicular()
  var aside: F32 = 0
  loop {
    for slide in slides {
      patch = Patch { center: from.mix(to, 0.5 + slide) + across * aside, size }
      if not taken.any(other => other.overlaps(patch)) { return patch }
    }

    aside = if aside > 0 { -aside } else { step_aside - aside }
  }
}
