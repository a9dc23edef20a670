// Sorted tins tint the ground around them with their color, while mixed ones cancel out. So the
// sorting shows even from far off.
import gpu
import graphics { Frame, RenderPass, Texture }
import math { tau }
import shading { Camera2d, direction, gray, smoothstep, transparent, vec2 }
import ../mumbai { map_size }
import ./look { Look }
import ./tins { Sprite }

// A sample of the tins is enough for something so blurred.
const one_tin_in = 11
const radius: F32 = 46

const covered = Camera2d { top_left: vec2(-100, -100), size: map_size + 200 }

pub fn gather(edit frame: Frame, sprites: gpu.Buffer<Sprite>) -> Texture {
  frame.render_to_texture(
    188,
    110,
    transparent,
    (edit pass) => pass.draw(
      :triangles,
      sprites.size / one_tin_in * 3,
      1,
      :add,
      (vertex, _) => {
        sprite = sprites.items()[u32(vertex) / 3 * one_tin_in]
        offset = direction(F32(u32(vertex) % 3) * (tau / 3)) * 2
        (covered.project(sprite.at + offset * radius), (offset, sprite.color))
      },
      (_, (offset, color), _) => color.with_alpha(smoothstep(1, 0, offset.length()) * 0.01),
    ),
  )
}

// It fades as the camera comes close, where it would only fog the picture.
pub fn draw(edit pass: RenderPass, glow: Texture, look: Look) {
  strength = 0.22 * smoothstep(0.05, 0.6, look.point)
  pass.fill_with_alpha(:add, pixel => {
    light = glow.sample((pixel.position_2d() - covered.top_left) / covered.size).rgb()
    hue = light - gray(min(light.r, min(light.g, light.b)))
    (hue / (0.9 + max(light.r, max(light.g, light.b)))).with_alpha(strength)
  })
}
