// The part of the map that the window shows.
import shading { Camera2d, Vec2, clamp, exp, vec2 }
import extra/gestures { Motion }
import ./mumbai { map_size }

// At this many pixels to each of the map's units, the marks on a lid are easy to read.
const closest_scale: F32 = 280

// `window` is in CSS pixels. At a `zoom` of 1, the whole map just fits in it.
pub data Camera { window: Vec2 = map_size, center: Vec2 = map_size / 2, zoom: F32 = 1 }

fn Camera.fitting_scale(self) -> F32 { min(@window.x / map_size.x, @window.y / map_size.y) * 0.97 }

// Pixels for each of the map's units.
pub fn Camera.scale(self) -> F32 { @fitting_scale() * @zoom }

pub fn Camera.zoom_for(self, scale: F32) -> F32 { max(scale / @fitting_scale(), 1) }

pub fn Camera.to_map(self, pixel: Vec2) -> Vec2 { @center + (pixel - @window / 2) / @scale() }

pub fn Camera.to_window(self, at: Vec2) -> Vec2 { (at - @center) * @scale() + @window / 2 }

pub fn Camera.frame(self) -> Camera2d {
  size = @window / @scale()
  Camera2d { top_left: @center - size / 2, size }
}

// A tall window would show the whole map as a thin strip, so it starts closer in.
pub fn Camera.resize(edit self, window: Vec2) {
  turns_tall = window.y > window.x and @window.y <= @window.x
  @window = window
  if turns_tall { @zoom = max(@zoom, @zoom_for(window.y * 0.62 / map_size.y)) }
}

// What was under a drag or a pinch stays under it, until the middle of the window leaves the map.
pub fn Camera.follow(edit self, motion: Motion) {
  pointer = vec2(F32(motion.x), F32(motion.y))
  held = @to_map(pointer - vec2(F32(motion.dx), F32(motion.dy)))
  @zoom = clamp(@zoom * F32(motion.scale), 1, @zoom_for(closest_scale))
  @center = on_map(@center + held - @to_map(pointer))

  // Going on zooming out brings the whole map back to the middle.
  if @zoom == 1 and motion.scale < 1 { @center = (map_size / 2).mix(@center, F32(motion.scale)) }
}

// Going all the way out also brings the map back to the middle.
pub fn Camera.glide_to_zoom(edit self, zoom: F32, seconds: F32) {
  share = 1 - exp(-seconds * 2.5)
  @zoom *= (zoom / @zoom).pow(share)
  if zoom == 1 { @center = @center.mix(map_size / 2, share / @zoom) }
}

// Keeps pace with something that has just moved, and closes in on it.
pub fn Camera.glide_with(edit self, before: Vec2, now: Vec2, seconds: F32) {
  @center = now + (@center - before) * exp(-seconds * 6)
}

pub fn on_map(at: Vec2) -> Vec2 { at.max(Vec2.zero()).min(map_size) }
