// The camera, which the user steers or sends riding along with a tin.
import shading { Vec2, vec2 }
import extra/gestures { Motion }
import ../camera { Camera }

// Pixels to a unit of the map, at which a whole handcart fits in the window.
const riding_scale: F32 = 18

pub var camera = Camera {}

// While this is true, the camera stays on the followed tin.
pub var is_riding = false

// The camera glides to this zoom, until the user takes over.
var wanted_zoom: F32? = none

pub fn resize(width: Int, height: Int) {
  window = vec2(F32(max(width, 1)), F32(max(height, 1)))
  if window != @camera.window { @camera.resize(window) }
}

// Dragging the map ends a ride, but zooming doesn't. A sideways scroll does neither.
pub fn steer(motion: Motion) {
  if motion.scale != 1 {
    @wanted_zoom = none
  } else if motion.dx != 0 or motion.dy != 0 {
    hold_still()
  }

  @camera.follow(motion)
}

// The camera stops moving by itself.
pub fn hold_still() { (@is_riding, @wanted_zoom) = (false, none) }

pub fn toggle_ride() {
  @is_riding = not @is_riding
  @wanted_zoom = if @is_riding { max(@camera.zoom, @camera.zoom_for(riding_scale)) } else { 1 }
}

// The followed tin has moved from one point to the other in this frame.
pub fn glide(from: Vec2, to: Vec2, seconds: F32) {
  if @wanted_zoom is some(zoom) { @camera.glide_to_zoom(zoom, seconds) }
  if @is_riding { @camera.glide_with(from, to, seconds) }
}
