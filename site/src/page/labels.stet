// The name and the mark of each sorting place, laid over the map, and the loads of the links.
import icons { Icon }
import shading { Vec2, clamp, vec2 }
import ../camera { Camera }
import ../geometry
import ../network { Place }
import ../paints
import ../report { Label }
import ../sorting { Site }
import ../tags { Patch }
import ../trial { LinkLoad }

// A round mark has a dark rim this many pixels wide.
const rim: F32 = 2

// With fewer pixels than this to each of the map's units, there's no room for the names.
const least_named_scale: F32 = 0.5

// In pixels, as style.css has it.
fn font_size(camera: Camera) -> F32 { clamp(camera.window.x * 0.0095, 11, 17) }

// In pixels, inside the rim. It grows with the window, as the page's text does.
fn mark_width(camera: Camera) -> F32 { font_size(camera) * 1.305 }

// The place whose round mark shows at this point of the map. A later mark covers an earlier one.
pub fn place_marked_at(at: Vec2, places: [Place], camera: Camera) -> Site? {
  radius = (mark_width(camera) / 2 + rim) / camera.scale()
  places.find_last_where(place => (place.at - at).length() < radius)
}

pub view Labels(places: [Place], labels: [Label], camera: Camera) {
  <ul
    class="labels"
    class.crowded={camera.scale() < least_named_scale}
    style.--mark-width="{mark_width(camera)}px"
    style.--rim="{rim}px"
    aria-label="Sorting places"
  >
    for site, label in labels key site {
      at = camera.to_window(places[site].at)
      <li style.translate="{at.x}px {at.y}px">
        <Badge paint={label.paint}>
          if label.sign is some(sign) {
            "{sign}"
          } else {
            <Icon name={icons.crown} aria-label="Hub"/>
          }
        </Badge>
        <span class="name">{places[site].name}</span>
        if label.cut_off > 0 {
          <span class="waiting">"{label.cut_off.with_commas()} cut off"</span>
        }
      </li>
    }
  </ul>
}

pub view Badge(paint: u32, children: view()) {
  <span class="mark" style.background-color="{paints.css_color(paint)}">children()</span>
}

// The room that a label's text takes in a wide font, without a name's padding. A name and a load
// are both set at 0.8em.
fn text_size(text: Str, camera: Camera) -> Vec2 {
  vec2(F32(text.size) * 0.6 + 0.25, 1.35) * font_size(camera) * 0.8
}

// A patch for each load, clear of the marks, the names and each other. They're measured from the
// map's corner, so they stay as they are while it's panned.
fn patches_for(loads: [LinkLoad], places: [Place], camera: Camera) -> List<Patch> {
  pixels = places.map(place => place.at * camera.scale())
  var taken =
    pixels.map(center => Patch { center, size: vec2(1, 1) * (mark_width(camera) + rim * 2) })
  if camera.scale() >= least_named_scale {
    for site, place in places {
      center = pixels[site] + vec2(0, font_size(camera) * 1.4)
      taken.push(Patch { center, size: text_size(place.name, camera) + vec2(font_size(camera), 1) })
    }
  }

  for load in loads {
    size = text_size(load.lunches.with_commas(), camera)
    taken.push(tags.find_room(pixels[load.from], pixels[load.to], size, taken))
  }

  taken[taken.size - loads.size..].list()
}

pub view LinkLoads(loads: [LinkLoad], places: [Place], camera: Camera) {
  live unpanned = Camera { ..camera, center: Vec2.zero() }
  live patches = patches_for(loads, places, @unpanned)

  origin = camera.to_window(Vec2.zero())

  // A number that has no room on its link is tied to it by a thread.
  <svg class="threads" aria-hidden="true">
    for index, patch in @patches key index {
      (from, to) = (
        camera.to_window(places[loads[index].from].at),
        camera.to_window(places[loads[index].to].at),
      )
      (middle, center) = (from.mix(to, 0.5), origin + patch.center)
      if geometry.to_segment(center, from, to) > patch.size.y / 2 {
        <path d="M {middle.x} {middle.y} L {center.x} {center.y}"/>
        <circle cx={middle.x} cy={middle.y} r="2"/>
      }
    }
  </svg>
  <ul class="link-loads" aria-label="Lunches on each link">
    for index, patch in @patches key index {
      load = loads[index]
      corner = origin + patch.center - patch.size / 2
      <li style.translate="{corner.x}px {corner.y}px" style.width="{patch.size.x}px">
        <span class="sr-only">"{places[load.from].name}–{places[load.to].name}: "</span>
        {load.lunches.with_commas()}
      </li>
    }
  </ul>
}
