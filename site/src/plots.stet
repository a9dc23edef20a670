// How a yard's floor is shared out. Each way out has a wedge of it, with a heap toward the middle
// and rows of crates along the edge. So nothing that waits lies on anything else, or on the tracks.
import math { pi, tau }
import shading { Vec2, direction, sin }
import ./network { Carrier }
import ./stowage { Stand, crate_pitch, heap_layer, heap_radius, outdoor_scale, waiting_crate_layer }
import ./yards { crate_size }

// The nearest buildings begin just beyond this.
pub const yard_radius: F32 = 25

// The middle of a yard is left clear for the place's mark.
const clear_radius: F32 = 4

// A yard spreads out to leave this much room around the tins that are cut off in its middle.
const least_depth: F32 = 18

// What waits for one way out, whose `bearing` is an angle.
pub data Backlog { bearing: F32, carrier: Carrier, loose: Int, crates: Int }

// The wedge that's `width` radians wide about `bearing`, between two distances from `center`.
pub data Plot { center: Vec2, bearing: F32, width: F32, inner: F32, outer: F32 }

// Where a yard ends, if what's cut off in its middle reaches so far.
pub fn edge(cut_off_radius: F32) -> F32 { max(yard_radius, cut_off_radius + least_depth) }

table usual_share(carrier: Carrier) -> F32 {
  :bicycle  => 1
  :handcart => 3
  :train    => 8
}

// A wedge keeps its usual share from hour to hour, unless a jam has more than 400 tins for each.
fn Backlog.share(self) -> F32 {
  max(usual_share(@carrier), F32(@loose + @crates * crate_size) / 400)
}

// A plot for each backlog, as near to its bearing as can be. The backlogs come sorted by bearing.
pub fn share_out(center: Vec2, cut_off_radius: F32, backlogs: [Backlog]) -> List<Plot> {
  whole = backlogs.sum(backlog => backlog.share())
  (inner, outer) = (max(cut_off_radius, clear_radius), edge(cut_off_radius))
  var plots = List<Plot>(), start: F32 = 0, turn: F32 = 0
  for backlog in backlogs {
    width = backlog.share() / whole * tau
    plots.push(Plot { center, bearing: start + width / 2, width, inner, outer })
    turn += (backlog.bearing - start - width / 2) * width / tau
    start += width
  }

  plots.map(plot => Plot { ..plot, bearing: plot.bearing + turn })
}

// Stands for a backlog's heap and its crates. They're drawn smaller if they wouldn't fit.
pub fn Plot.arrange(self, backlog: Backlog) -> (Stand, List<Stand>) {
  var scale = outdoor_scale
  loop {
    if @arrange_at(scale, backlog) is some(stands) { return stands }
    scale *= 0.9
  }
}

fn Plot.arrange_at(self, scale: F32, backlog: Backlog) -> (Stand, List<Stand>)? {
  pitch = crate_pitch * scale
  var crates = List<Stand>(), free_to = @outer
  while crates.size < backlog.crates {
    free_to -= pitch.x
    if free_to < @inner { return none }

    step = pitch.y / free_to
    in_row = (@width / step).to_int_clamped()
    for k in 0..min(in_row, backlog.crates - crates.size) {
      facing = direction(@bearing + (F32(k) - F32(in_row - 1) / 2) * step)
      at = @center + facing * (free_to + pitch.x / 2)
      crates.push(Stand { at, facing, arrangement: :crate, layer: waiting_crate_layer, scale })
    }
  }

  // The heap goes as far into the point of the wedge as it can.
  radius = (heap_radius(F32(backlog.loose)) + 0.5) * scale
  distance = max(@inner + radius, radius / sin(min(@width, pi) / 2))
  if backlog.loose > 0 and distance + radius > free_to { return none }
  (Stand { at: @center + direction(@bearing) * distance, layer: heap_layer, scale }, crates)
}
