// A cloudburst: the water that it leaves on the ground, and its shadow and its rain above.
import gpu
import graphics { RenderPass }
import shading { Quad, Vec2, abs, floor, fract, noise, smoothstep, srgb, transparent, vec2 }
import ../monsoon { flood_radius }
import ../world { World }
import ./look { Look }

const floodwater = srgb(0x1d6178)
const spray = srgb(0xbfe3ee)
const gloom = srgb(0x060c18)

const cloud_radius: F32 = 190

// The water rises and drains in this many ticks.
const rising_ticks: F32 = 25

// `strength` goes from 0 to 1 and back.
pub data Storm { at: Vec2, strength: F32 }

// There's one or none.
pub fn storms(world: World) -> List<Storm> {
  flood = world.flood else return []
  ticks = min(world.traffic.tick - flood.start, flood.end - world.traffic.tick)
  [Storm { at: flood.center(), strength: smoothstep(-5, rising_ticks, F32(ticks)) }]
}

pub fn draw_water(edit pass: RenderPass, world: World, look: Look) {
  pass.draw_quads(
    gpu.Buffer.of(storms(world)),
    :premultiplied,
    storm => Quad.square(storm.at, flood_radius * 1.3),
    (pixel, storm) => {
      at = pixel.position_2d()
      edge =
        (at - storm.at).length() - (flood_radius + (noise(at * 0.06) - 0.5) * 18) * storm.strength
      water = floodwater.mix(spray, max(ripples(at, look) * 0.4, smoothstep(-3, 0, edge) * 0.3))
      look.paint(transparent, water * look.light, edge) * 0.92
    },
  )
}

// A drop falls in each cell of a grid, and its ring spreads and fades.
fn ripples(at: Vec2, look: Look) -> F32 {
  on_grid = at / 9
  age = fract(look.seconds * 0.9 + noise(on_grid.map(floor) * 3.7) * 9)
  from_ring = abs((on_grid.map(fract) - 0.5).length() - age * 0.45) * 9
  look.cover(from_ring - 0.15) * (1 - age)
}

pub fn draw_cloud(edit pass: RenderPass, world: World, look: Look) {
  pass.draw_quads(
    gpu.Buffer.of(storms(world)),
    :alpha,
    storm => Quad.square(storm.at, cloud_radius),
    (pixel, storm) => {
      at = pixel.position_2d()
      billows = noise(at * 0.014 + vec2(look.seconds * 0.1, 0)) * 0.3
      cloud =
        smoothstep(1, 0.45, (at - storm.at).length() / cloud_radius + billows) * storm.strength

      // The streaks keep their size on the screen, as if they fell just in front of the camera.
      slanted = ((at - storm.at) / look.point).rotate(vec2(0.96, -0.28))
      streak =
        smoothstep(0.8, 0.97, noise(vec2(slanted.x * 0.6, slanted.y * 0.04 - look.seconds * 14)))
      gloom.mix(spray * 0.7, streak).with_alpha(cloud * 0.5)
    },
  )
}
