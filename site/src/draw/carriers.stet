// The bicycles, handcarts and trains, and the crates that they carry.
import gpu
import graphics { RenderPass }
import shading { Rgb, Rgba, Vec2, abs, fract, sin, smoothstep, srgb, transparent, vec2 }
import ../geometry { to_box, to_segment }
import ../layout { Layout }
import ../loads { Load }
import ../network { Carrier }
import ../stowage { Stand, crate_half_size, outdoor_scale }
import ./layers
import ./look { Look }

const slats = srgb(0xa9794a)
const crate_floor = srgb(0x1c1410)
const planks = srgb(0x6b4526)
const tire = srgb(0x0e0d10)
const chrome = srgb(0xb9bec8)
const cotton = srgb(0xf6f1e7)
const skin = srgb(0x9c6742)
const livery = srgb(0xe9dfcb)
const coach_floor = srgb(0x17151c)
const cab = srgb(0x8c2f4b)
const headlamp = srgb(0xffe9a8)

// A bicycle, a handcart, or one coach of a train. It fades in as it's `loaded`.
pub data Vehicle { stand: Stand, carrier: Carrier, is_in_front: Bool, loaded: F32 }

pub fn draw(edit pass: RenderPass, layout: Layout, look: Look) {
  layers.draw(
    edit pass,
    gpu.Buffer.of(layout.loads.flat_map(vehicles)),
    vehicle => (vehicle.stand, vehicle.reach()),
    (at, vehicle) => vehicle.color_at(at, look.at_scale(outdoor_scale)),
  )
  layers.draw(
    edit pass,
    gpu.Buffer.of(layout.crates.map(crate => layout.stands[crate])),
    crate => (crate, crate_half_size + look.pixel / crate.scale),
    (at, crate) => crate_color(at, look.at_scale(crate.scale)),
  )
}

fn crate_color(at: Vec2, look: Look) -> Rgba {
  edge = to_box(at, crate_half_size, 0.12)
  look.paint(look.paint(transparent, slats * look.light, edge), crate_floor, edge + 0.2)
}

fn vehicles(load: Load) -> List<Vehicle> {
  List.filled_by(load.coaches(), coach => Vehicle {
    stand: Stand {
      at: load.coach_position(coach),
      facing: load.facing,
      layer: load.layer,
      scale: outdoor_scale,
    },
    carrier: load.carrier,
    is_in_front: coach == 0,
    loaded: load.loaded,
  })
}

fn Vehicle.reach(self) -> Vec2 {
  match @carrier {
    :bicycle => vec2(11, 3)
    :handcart => vec2(13, 10)
    :train => vec2(19, 10)
  }
}

// `at` is measured from the middle of the load, with x pointing forward.
fn Vehicle.color_at(self, at: Vec2, look: Look) -> Rgba {
  color = match @carrier {
    :bicycle => bicycle(at, look)
    :handcart => handcart(at, @stand.at.dot(@stand.facing) / @stand.scale, look)
    :train => coach(at, @is_in_front, look)
  }

  color * smoothstep(0, 0.5, @loaded)
}

// The crate rides on the rack, behind the saddle.
fn bicycle(at: Vec2, look: Look) -> Rgba {
  var color = look.paint(transparent, tire, to_segment(at, vec2(-4.4, 0), vec2(10, 0)) - 0.28)
  color =
    look.paint(color, chrome * look.light, to_segment(at, vec2(7.6, -1.5), vec2(7.6, 1.5)) - 0.16)
  porter(color, at - vec2(5, 0), look)
}

// One man pulls, and two push from behind. They bob with the distance that they've come.
fn handcart(at: Vec2, stride: F32, look: Look) -> Rgba {
  mirrored = vec2(at.x, abs(at.y))
  var color = look.paint(transparent, tire, to_box(mirrored - vec2(0, 8.5), vec2(4, 0.45), 0.3))
  grain = 1 + (fract(at.y * 0.7) - 0.5) * 0.5 * look.detail(1.4)
  color = look.paint(color, planks * look.light * grain, to_box(at, vec2(7.2, 7.9), 0.4))
  color =
    look.paint(color, slats * look.light, to_segment(mirrored, vec2(7, 1.7), vec2(11.5, 1.5)) - 0.2)
  bob = sin(stride * 0.9) * 0.25
  color = porter(color, at - vec2(9.1 + bob, 0), look)
  porter(color, mirrored - vec2(-9.7 - bob, 4.2), look)
}

// A man in white, with his arms out in front of him, and the carriers' white cap on his head.
fn porter(under: Rgba, at: Vec2, look: Look) -> Rgba {
  mirrored = vec2(at.x, abs(at.y))
  var color = look.paint(
    under,
    skin * look.light,
    to_segment(mirrored, vec2(0.2, 1.1), vec2(2.5, 1.35)) - 0.26,
  )
  color = look.paint(
    color,
    cotton * look.light * 0.7,
    to_segment(mirrored, Vec2.zero(), vec2(0.1, 0.85)) - 0.72,
  )
  color = look.paint(color, skin * look.light * 0.4, (at - vec2(0.45, 0)).length() - 0.68)
  look.paint(color, cotton * look.light, (mirrored - vec2(0.45, -0.55)).length() - 0.98)
}

fn coach(at: Vec2, is_in_front: Bool, look: Look) -> Rgba {
  body = to_box(at, vec2(11.1, 8.3), 1)
  var color = transparent
  if is_in_front {
    nose = to_box(at - vec2(10, 0), vec2(7, 8.3), 5)
    color = look.paint(color, cab * look.light, nose)
    color = look.paint(color, coach_floor, max(abs(nose + 2.2) - 0.7, 12.6 - at.x))
    color = look.paint(color, headlamp, (vec2(at.x, abs(at.y)) - vec2(16.3, 3)).length() - 0.8)
  }

  color = look.paint(color, livery * look.light, body)
  look.paint(color, coach_floor, body + 0.55)
}
