// The railways, the cart roads, the bicycles' rounds, and the yards where they meet.
import gpu
import graphics { RenderPass }
import shading { Quad, Rgb, Rgba, Vec2, abs, fract, smoothstep, srgb, transparent, vec2 }
import ../geometry { to_segment }
import ../network { Link }
import ../plots { yard_radius }
import ../world { World }
import ./look { Look, seen_from }

const ballast = srgb(0x201e24)
const sleeper = srgb(0x4f4037)
const steel = srgb(0x9a9ba6)
const road = srgb(0x5f5044)
const chalk = srgb(0xe8dcc4)
const paving = srgb(0x27242b)

type Kind = round | spare | road | railway

pub data Route { from: Vec2, to: Vec2, kind: Kind, color: Rgb = chalk }

pub data Yard { at: Vec2, color: Rgb, is_hub: Bool }

pub fn draw(edit pass: RenderPass, world: World, look: Look) {
  pass.draw_quads(
    gpu.Buffer.of(rounds(world) + links(world)),
    :premultiplied,
    route => Quad.stroke(route.from, route.to, route.half_width() + look.point * 2),
    (pixel, route) => route.color_at(pixel.position_2d(), look),
  )
  pass.draw_quads(
    gpu.Buffer.of(yards(world)),
    :premultiplied,
    yard => Quad.square(yard.at, yard_radius * 1.4),
    (pixel, yard) => yard.color_at(pixel.position_2d() - yard.at, look),
  )
}

fn rounds(world: World) -> List<Route> {
  network = world.traffic.network
  var routes = List<Route>()
  for door in network.places.size..network.site_count() {
    place = world.traffic.yards.hierarchy.nodes[door].parent else continue
    (from, to) = (network.position(place), network.position(door))
    routes.push(Route { from, to, kind: :round, color: srgb(world.paints[door]) })
  }

  routes
}

fn links(world: World) -> List<Route> {
  network = world.traffic.network
  (network.links + world.flooded_links)
    .map(link => Route {
      from: network.position(link.from),
      to: network.position(link.to),
      kind: kind_of(link, world),
    })
    .sorted_by(route => Int(route.kind))
}

fn kind_of(link: Link, world: World) -> Kind {
  if not world.traffic.uses(link) { return :spare }
  if world.traffic.network.carrier(link.from, link.to) == :train { :railway } else { :road }
}

fn yards(world: World) -> List<Yard> {
  places = world.traffic.network.places
  List.filled_by(places.size, site => Yard {
    at: places[site].at,
    color: srgb(world.paints[site]),
    is_hub: world.traffic.yards.hierarchy.nodes[site].parent is none,
  })
}

fn Route.half_width(self) -> F32 {
  match @kind {
    :round | :spare => 1
    :road => 9
    :railway => 14.5
  }
}

fn Route.color_at(self, at: Vec2, look: Look) -> Rgba {
  on_route = seen_from(at, @from, (@to - @from).normalize_or_zero())
  from_middle = to_segment(at, @from, @to)
  edge = from_middle - @half_width()
  match @kind {
    :round => look.paint(transparent, @color, from_middle - min(look.point * 0.4, 0.2)) * 0.1
    :spare => look.paint(
      transparent,
      chalk,
      max(from_middle - look.point * 0.7, stripes(on_route.x, 11, 0.5)),
    ) * 0.4
    :road => {
      surface = look.paint(transparent, road * look.light, edge)
      look.paint(
        surface,
        road * look.light * 2.2,
        max(from_middle - 0.25, stripes(on_route.x, 8, 0.5)),
      )
    }
    :railway => railway(on_route.x, from_middle, look) * look.cover(edge)
  }
}

// There's a track for each direction.
fn railway(along: F32, from_middle: F32, look: Look) -> Rgba {
  from_track = abs(from_middle - 8.2)
  tied = look.paint(ballast.opaque(), sleeper, max(from_track - 4.6, stripes(along, 4, 0.36)))
  (look.paint(tied, steel, abs(from_track - 3) - 0.2).rgb() * look.light).opaque()
}

// The distance to the nearest of a row of stripes, which cover `share` of each `period`.
fn stripes(along: F32, period: F32, share: F32) -> F32 {
  (abs(fract(along / period) - 0.5) - share / 2) * period
}

// A hub has a second ring. After dark, a lamp lights each yard in its own color.
fn Yard.color_at(self, at: Vec2, look: Look) -> Rgba {
  edge = at.length() - yard_radius
  lamp = @color * (smoothstep(yard_radius, 0, at.length()) * (0.03 + look.night * 0.22))
  line = min(look.point * 0.8, 0.7)
  var color = look.paint(transparent, paving * look.light + lamp, edge)
  color = look.paint(color, @color * 0.55, abs(edge) - line)
  if @is_hub { look.paint(color, @color * 0.8, abs(edge - 4) - line) } else { color }
}
