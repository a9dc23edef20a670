// The name and the mark of each sorting place, laid over the map.
import icons { Icon }
import ../camera { Camera }
import ../network { Place }
import ../report { Label }

pub view Labels(places: [Place], labels: [Label], camera: Camera) {
  <ul class="labels" class.crowded={camera.scale() < 0.5} aria-label="Sorting places">
    for site, label in labels key site {
      at = camera.to_window(places[site].at)
      <li style.translate="{at.x}px {at.y}px">
        <Badge paint={label.paint}>
          if label.sign is some(sign) {
            {sign}
          } else {
            <Icon name={icons.crown} aria-label="Hub"/>
          }
        </Badge>
        <span class="name">{places[site].name}</span>
        if label.cut_off > 0 {
          <span class="waiting">"{label.cut_off.with_commas()} cut off"</span>
        }
      </li>
    }
  </ul>
}

pub view Badge(paint: u32, children: view()) {
  <span class="mark" style.background-color="rgb({paint >> 16} {(paint >> 8) & 255} {paint & 255})">
    children()
  </span>
}
