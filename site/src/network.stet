// The sorting places, the links between them, and the doors that they serve.
import shading { Vec2 }
import ./sorting { Site }

// A door that's farther than this from every sorting place has no bicycle.
pub const bicycle_range: F32 = 170

// A link that's at least this long is a railway.
const shortest_railway: F32 = 160

// `speed` is in the map's units for each tick. A carrier leaves when it's full, or when its load
// has waited for `patience` ticks, but never within `headway` ticks of the one before.
pub table Carrier | crates: Size | speed: F32 | headway: Int | patience: Int {
  bicycle         | 1            | 0.8        | 12           | 30
  handcart        | 8            | 1.4        | 16           | 45
  train           | 36           | 4.8        | 22           | 45
}

pub data Place { name: Text, at: Vec2 }

pub fn nearest_place(places: [Place], at: Vec2, within: F32) -> Site? {
  var nearest: Site? = none, least = within * within
  for site, place in places {
    squared = (place.at - at).length_squared()
    if squared < least { (nearest, least) = (site, squared) }
  }

  nearest
}

// `is_drawn` is true of a link that the user drew, and false of one that the city began with.
pub data Link { from: Site, to: Site, is_drawn: Bool = false }

pub fn Link.joins(self, a: Site, b: Site) -> Bool {
  (@from, @to) == (a, b) or (@from, @to) == (b, a)
}

// A door leads to a lane of kitchens, or to an office full of desks.
pub table DoorKind | seats: Size {
  lane             | 250
  office           | 400
}

// `facing` is the direction of the street that the building stands on.
pub data Door { at: Vec2, facing: Vec2, kind: DoorKind }

// What the traffic runs on. The places are the first sites, and the doors follow them.
pub data Network { places: List<Place>, links: List<Link>, doors: List<Door> }

pub fn Network.site_count(self) -> Size { @places.size + @doors.size }

pub fn Network.is_door(self, site: Site) -> Bool { site >= @places.size }

pub fn Network.door(self, site: Site) -> Door { @doors[site - @places.size] }

pub fn Network.position(self, site: Site) -> Vec2 {
  if @is_door(site) { @door(site).at } else { @places[site].at }
}

pub fn Network.distance(self, a: Site, b: Site) -> F32 { (@position(a) - @position(b)).length() }

pub fn Network.carrier(self, a: Site, b: Site) -> Carrier {
  if @is_door(a) or @is_door(b) { return :bicycle }
  if @distance(a, b) < shortest_railway { :handcart } else { :train }
}

pub fn Network.travel_ticks(self, a: Site, b: Site) -> Int {
  (@distance(a, b) / @carrier(a, b).speed).to_int_clamped(1, 10_000)
}

pub fn Network.has_link(self, a: Site, b: Site) -> Bool { @links.any(link => link.joins(a, b)) }

pub fn Network.links_only_places(self) -> Bool {
  @links.all(link => not @is_door(link.from) and not @is_door(link.to))
}
