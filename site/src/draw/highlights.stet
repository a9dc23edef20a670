// The rings and lines that are drawn over the map, to show what the pointer is on and what's wrong.
import gpu
import graphics { RenderPass }
import shading { Quad, Rgba, Vec2, abs, black, fract, srgb }
import ../follower { Follower }
import ../geometry { to_segment }
import ../network { Link, Network, bicycle_range }
import ../sorting { Site }
import ../stowage { heap_radius }
import ../traffic { Traffic }
import ./look { Look }

const chalk = srgb(0xfff6e0)
const alarm = srgb(0xff5a4d)

// What the pointer is on, or what it's doing.
pub type Aim = nothing | place(Site) | link(Link) | moving(Site) | linking(from: Site, to: Vec2)

// The outline of all that's within `radius` of a line, so it's a ring if the line has no length.
// `width` is in CSS pixels.
pub data Outline {
  from: Vec2,
  to: Vec2,
  radius: F32 = 0,
  width: F32 = 2,
  color: Rgba = chalk.opaque(),
}

pub fn draw(edit pass: RenderPass, outlines: [Outline], look: Look) {
  pass.draw_quads(
    gpu.Buffer.of(outlines),
    :alpha,
    outline => outline.quad(outline.radius + (outline.width + 1) * look.point),
    (pixel, outline) => {
      from_middle = abs(to_segment(pixel.position_2d(), outline.from, outline.to) - outline.radius)
      cover = look.cover(from_middle - outline.width / 2 * look.point)
      outline.color.rgb().with_alpha(outline.color.a * cover)
    },
  )
}

fn Outline.quad(self, reach: F32) -> Quad {
  if @from == @to { Quad.square(@from, reach) } else { Quad.stroke(@from, @to, reach) }
}

pub fn ring(at: Vec2, radius: F32, color: Rgba = chalk.opaque()) -> Outline {
  Outline { from: at, to: at, radius, color }
}

pub fn for_aim(aim: Aim, network: Network, look: Look) -> List<Outline> {
  grip = 17 * look.point
  match aim {
    :nothing => []
    :place(place) => [ring(network.position(place), grip)]
    :moving(place) => [
      ring(network.position(place), grip),
      ring(network.position(place), bicycle_range, color: chalk.with_alpha(0.25)),
    ]
    :linking(from, to) => [
      ring(network.position(from), grip),
      Outline { from: network.position(from), to, width: 3 },
    ]
    :link(link) => [
      Outline {
        from: network.position(link.from),
        to: network.position(link.to),
        radius: 16,
        color: alarm.opaque(),
      },
    ]
  }
}

// A red ring keeps spreading from wherever tins are cut off.
pub fn for_cut_off(traffic: Traffic, look: Look) -> List<Outline> {
  spread = fract(look.seconds * 0.7)
  var rings = List<Outline>()
  for bay in traffic.yards.bays {
    count = bay.cut_off_count(traffic.ledger)
    if count == 0 { continue }

    (at, radius) = (traffic.network.position(bay.at), heap_radius(F32(count)) * 1.5 + 4)
    rings.push(ring(at, radius, color: alarm.opaque()))
    rings.push(ring(at, radius * (1 + spread * 0.6), color: alarm.with_alpha((1 - spread).powi(2))))
  }

  rings
}

// A ring around the followed tin, and a thread along the rest of its route.
pub fn for_followed(followed: Follower, traffic: Traffic, look: Look) -> List<Outline> {
  radius = max(8 * look.point, 0.46 * followed.scale)
  var outlines: List<Outline> = [
    Outline { ..ring(followed.at, radius, color: black.with_alpha(0.85)), width: 6 },
    ring(followed.at, radius),
  ]

  if traffic.whereabouts(followed.tin) is :indoors(_) { return outlines }

  stops = follower.sites_ahead(followed.tin, traffic).map(site => traffic.network.position(site))
  outlines.insert(
    0,
    thread(followed.at + (stops[0] - followed.at).normalize_or_zero() * radius, stops[0]),
  )
  for stage in 1..stops.size { outlines.insert(0, thread(stops[stage - 1], stops[stage])) }

  goal = traffic.network.position(traffic.lids.goal(followed.tin).door)
  outlines + [ring(goal, 14, color: chalk.with_alpha(0.7))]
}

fn thread(from: Vec2, to: Vec2) -> Outline {
  Outline { from, to, width: 1.4, color: chalk.with_alpha(0.7) }
}
