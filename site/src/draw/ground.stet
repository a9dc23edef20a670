// The sea, the island and its forest.
import gpu
import graphics { RenderPass, Sampler, Texture }
import shading {
  Camera2d, Rgb, Vec2, abs, exp, floor, fract, noise, random, rgba, sin, smoothstep, srgb, vec2,
}
import ../geometry
import ../mumbai
import ./look { Look }

const deep_sea = srgb(0x0a2233)
const shallows = srgb(0x15566a)
const foam = srgb(0x8fd0cf)
const sand = srgb(0x94795a)
const earth = srgb(0x312b2d)
const undergrowth = srgb(0x16291f)
const leaves = srgb(0x30503a)

// The distance to the coast is measured once, over the map and this much sea around it.
const margin: F32 = 200
const charted = Camera2d { top_left: vec2(-margin, -margin), size: mumbai.map_size + margin * 2 }

pub type Ground { coast_distances: Texture }

pub fn Ground.new() -> Ground {
  coast = gpu.Buffer.of(mumbai.coast())
  coast_distances = graphics.create_texture_by_drawing(
    312,
    195,
    shading.transparent,
    sampler: Sampler { repeats: false, mipmaps: false },
    (edit pass) => {
      pass.camera = charted
      pass.fill_with_alpha(
        :replace,
        pixel => rgba(geometry.to_outline(pixel.position_2d(), coast.items()), 0, 0, 1),
      )
    },
  )

  Ground { coast_distances }
}

pub fn Ground.draw(self, edit pass: RenderPass, look: Look) {
  pass.fill(pixel => {
    at = pixel.position_2d()
    charted_distance = @coast_distances.sample((at - charted.top_left) / charted.size).r
    offshore = charted_distance + (noise(at * 0.045) - 0.5) * 9 + (noise(at * 0.21) - 0.5) * 2.2
    color = if offshore > look.pixel { sea(at, offshore, look) } else { land(at, -offshore, look) }
    color * look.light
  })
}

// Lines of surf roll in toward the shore.
fn sea(at: Vec2, offshore: F32, look: Look) -> Rgb {
  swell = noise(at * 0.02 + vec2(look.seconds * 0.03, 0))
  water =
    deep_sea.mix(shallows, exp(-offshore / 38) * 0.8 + swell * 0.05 * smoothstep(190, 60, offshore))
  from_crest = abs(fract(offshore / 11 + look.seconds * 0.09) - 0.5) * 11
  surf = look.cover(from_crest - 0.3) * exp(-offshore / 17) * smoothstep(0.25, 0.7, swell) * 0.4
  water.mix(foam, surf + exp(-offshore / 1.2) * 0.25)
}

fn land(at: Vec2, inland: F32, look: Look) -> Rgb {
  grain = 0.9 + noise(at * 0.03) * 0.2 + (noise(at * 2.5) - 0.5) * 0.16 * look.detail(0.4)
  beach = smoothstep(8, 1, inland) * (0.3 + noise(at * 0.012) * 0.7)
  var color = earth.mix(sand, beach * 0.7) * grain
  depth = mumbai.depth_in_forest(at) + (noise(at * 0.035) - 0.5) * 26
  if depth > -4 {
    color = color.mix(forest(at, look), smoothstep(-4, 4, depth) * smoothstep(3, 12, inland))
  }

  shallows.mix(foam, 0.25).mix(color, look.cover(-inland))
}

// Each cell of a slanting grid has a tree, and there's a lake in the thick of them.
fn forest(at: Vec2, look: Look) -> Rgb {
  on_grid = at.rotate(vec2(0.12, 0.07)) + vec2(noise(at * 0.11), noise(at * 0.11 + 40)) * 0.8
  from_trunk = on_grid.map(fract) - 0.5
  shade = noise(on_grid.map(floor) * 7.3)
  crown = look.cover((from_trunk.length() - 0.36 - shade * 0.13) * 7)
  trees = undergrowth.mix(leaves * (0.45 + shade * 0.5 - from_trunk.dot(look.shadow) * 0.7), crown)
  to_lake = ((at - vec2(185, 395)) * vec2(0.6, 1)).length() - 36 + noise(at * 0.05) * 26
  trees.mix(shallows.mix(deep_sea, smoothstep(0, -12, to_lake) * 0.6), look.cover(to_lake))
}
