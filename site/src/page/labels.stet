// The name and the mark of each sorting place, laid over the map.
import icons { Icon }
import shading { Vec2, clamp }
import ../camera { Camera }
import ../network { Place }
import ../report { Label }
import ../sorting { Site }

// A round mark has a dark rim this many pixels wide.
const rim: F32 = 2

// In pixels, inside the rim. It grows with the window, as the page's text does.
fn mark_width(camera: Camera) -> F32 { clamp(camera.window.x * 0.0095, 11, 17) * 1.305 }

// The place whose round mark shows at this point of the map. A later mark covers an earlier one.
pub fn place_marked_at(at: Vec2, places: [Place], camera: Camera) -> Site? {
  radius = (mark_width(camera) / 2 + rim) / camera.scale()
  places.find_last_where(place => (place.at - at).length() < radius)
}

pub view Labels(places: [Place], labels: [Label], camera: Camera) {
  <ul
    class="labels"
    class.crowded={camera.scale() < 0.5}
    style.--mark-width="{mark_width(camera)}px"
    style.--rim="{rim}px"
    aria-label="Sorting places"
  >
    for site, label in labels key site {
      at = camera.to_window(places[site].at)
      <li style.translate="{at.x}px {at.y}px">
        <Badge paint={label.paint}>
          if label.sign is some(sign) {
            {sign}
          } else {
            <Icon name={icons.crown} aria-label="Hub"/>
          }
        </Badge>
        <span class="name">{places[site].name}</span>
        if label.cut_off > 0 {
          <span class="waiting">"{label.cut_off.with_commas()} cut off"</span>
        }
      </li>
    }
  </ul>
}

pub view Badge(paint: u32, children: view()) {
  <span class="mark" style.background-color="rgb({paint >> 16} {(paint >> 8) & 255} {paint & 255})">
    children()
  </span>
}
