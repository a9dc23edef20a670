// What the pointer does on the map.
import shading { vec2 }
import extra/gestures { Pointers }
import ../camera { Camera }

pub var camera = Camera {}
var pointers = Pointers()

pub fn resize(width: Int, height: Int) {
  window = vec2(F32(max(width, 1)), F32(max(height, 1)))
  if window != @camera.window { @camera.window = window }
}

pub fn press(event: PointerEvent) { @pointers.press(event) }

pub fn move(event: PointerEvent) {
  if @pointers.move(event) is some(motion) { @camera.follow(motion) }
}

pub fn lift(event: PointerEvent) { @pointers.lift(event) }

pub fn cancel(event: PointerEvent) { @pointers.cancel(event) }

pub fn turn_wheel(event: PointerEvent) { @camera.follow(gestures.wheel(event, always_zooms: true)) }
