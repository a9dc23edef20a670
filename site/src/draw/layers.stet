// Drawing in layers, so that a carrier hides the tins that it passes over. stowage.stet lists them.
import gpu
import graphics { RenderPass }
import shading { Camera2d, Rgba, Vec2, Vec4, vec2, vec4 }
import ../stowage { Stand }

pub fn project(camera: Camera2d, at: Vec2, layer: F32) -> Vec4 {
  flat = camera.project(at)
  vec4(flat.x, flat.y, 1 - layer, 1)
}

// Draws a rectangle for each item, which reaches so far ahead and to the side of its stand. `color`
// is given a point as the item sees it, with x pointing forward, and its answer is premultiplied.
// Both go by the item's full size, whatever its stand's scale.
pub needs_grant(gpu.each) fn draw<Item: Plain>(
  edit pass: RenderPass,
  items: gpu.Buffer<Item>,
  place: pure fn(Item) -> (Stand, Vec2),
  color: pure fn(Vec2, Item) -> Rgba,
) {
  camera = pass.camera
  pass.draw(
    :triangle_strip,
    4,
    items.size,
    :premultiplied,
    (corner, index) => {
      (stand, reach) = place(items.items()[index])
      offset = (vec2(F32(u32(corner) % 2), F32(u32(corner) / 2)) * 2 - 1) * reach
      (project(camera, stand.at + offset.rotate(stand.facing) * stand.scale, stand.layer), offset)
    },
    (_, offset, index) => {
      painted = color(offset, items.items()[index])
      if painted.a < 0.1 { none } else { painted }
    },
    depth: :test_and_write,
  )
}
