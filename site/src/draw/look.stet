// What every shader needs to know about a frame: how close it is, and the light at this hour.
import math { pi }
import shading { Rgb, Rgba, Vec2, cos, rgb, saturate, smoothstep, vec2 }

// `pixel` and `point` are the widths of a screen's pixel and a CSS pixel, in the map's units.
// `seconds` is real time, for what ripples or blinks. `shadow` is the shadow that's cast by
// something one unit high.
pub data Look { pixel: F32, point: F32, seconds: F32, light: Rgb, night: F32, shadow: Vec2 }

pub fn Look.new(pixel: F32, point: F32, seconds: F32, hour: F32) -> Look {
  from_noon = (hour - 12.5) / 12 * pi
  sun_height = cos(from_noon)
  night = smoothstep(0.15, -0.25, sun_height)
  light = rgb(1.25, 0.8, 0.62)
    .mix(rgb(1.05, 1.05, 1), smoothstep(0.1, 0.75, sun_height))
    .mix(rgb(0.22, 0.3, 0.58), night)

  // East is at the top of the map, so the morning's shadows point down.
  shadow = vec2(-0.35, shading.clamp(-from_noon, -1.4, 1.4)) * (1 - night)
  Look { pixel, point, seconds, light, night, shadow }
}

// As it's seen by something that's drawn at this share of its size.
pub fn Look.at_scale(self, scale: F32) -> Look {
  Look { ..self, pixel: @pixel / scale, point: @point / scale }
}

// How much of a pixel is inside a shape, from its distance to the shape's edge.
pub fn Look.cover(self, distance: F32) -> F32 { saturate(0.5 - distance / @pixel) }

// Goes to 1 as a detail of this size becomes large enough to see.
pub fn Look.detail(self, size: F32) -> F32 { smoothstep(1.5, 4, size / @pixel) }

// Paints a shape over what's been painted so far. Both colors are premultiplied.
pub fn Look.paint(self, under: Rgba, color: Rgb, distance: F32) -> Rgba {
  under.mix(color.opaque(), @cover(distance))
}

// A point as it's seen by something that stands at `origin` and faces along its own x axis.
pub fn seen_from(at: Vec2, origin: Vec2, facing: Vec2) -> Vec2 {
  (at - origin).rotate(vec2(facing.x, -facing.y))
}
