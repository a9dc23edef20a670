// The user's map: where the sorting places stand, and which of them are linked.
import shading { Vec2 }
import ./geometry
import ./network { Door, Link, Network, Place }
import ./sorting { Site }

// It has no doors, since the user can't change those.
pub data Plan { places: List<Place>, links: List<Link> }

pub fn Plan.with_doors(self, take doors: List<Door>) -> Network {
  Network { places: @places, links: @links, doors }
}

pub fn Plan.position(self, place: Site) -> Vec2 { @places[place].at }

pub fn Plan.distance_to_link(self, at: Vec2, link: Link) -> F32 {
  geometry.to_segment(at, @position(link.from), @position(link.to))
}

pub fn Plan.draw_link(edit self, from: Site, to: Site) {
  @cut_link(from, to)
  if from != to { @links.push(Link { from, to, is_drawn: true }) }
}

pub fn Plan.cut_link(edit self, a: Site, b: Site) { @links.retain(link => not link.joins(a, b)) }
