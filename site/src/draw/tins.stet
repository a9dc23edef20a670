// The hundred thousand tins. The CPU says which holder each is in, and the GPU carries it there.
import gpu
import graphics { RenderPass }
import math { tau }
import shading { Rgb, Rgba, Vec2, direction, mix, random, saturate, smoothstep, srgb }
import ../lids { Lunch }
import ../stowage { Stand }
import ../traffic { Traffic }
import ../world { World }
import ./layers
import ./lettering { Lettering }
import ./look { Look }

const steel = srgb(0xd5dae2)
const ink = srgb(0x17131c)

// A lunch's two addresses, in numbers that are quick on a GPU.
pub data Owner { kitchen_door: u32, kitchen_seat: u32, desk_door: u32, desk_seat: u32 }

// What the ledger and the lid say of a tin.
pub data TinState { holder: u32, slot: u32, shows_desk: Bool }

// A tin as it's drawn. `lag` is how far it still is from where it belongs.
pub data Sprite {
  state: TinState = TinState { holder: 0, slot: 0, shows_desk: false },
  at: Vec2 = Vec2.zero(),
  lag: Vec2 = Vec2.zero(),
  layer: F32 = 0,
  radius: F32 = 0,
  color: Rgb = shading.black,
}

// `version` is that of the traffic that `states` came from.
pub type Tins {
  owners: gpu.Buffer<Owner>,
  states: gpu.Buffer<u32>,
  pub readonly sprites: gpu.Buffer<Sprite>,
  pub readonly version: Int? = none,
}

pub fn Tins.new(lunches: [Lunch]) -> Tins {
  owners = lunches.map(lunch => Owner {
    kitchen_door: u32(lunch.kitchen.door),
    kitchen_seat: u32(lunch.kitchen.seat),
    desk_door: u32(lunch.desk.door),
    desk_seat: u32(lunch.desk.seat),
  })

  Tins {
    owners: gpu.Buffer.of(owners),
    states: gpu.Buffer.of(List<u32>()),
    sprites: gpu.Buffer.filled_by(lunches.size, _ => Sprite {}),
  }
}

pub fn Tins.update(edit self, world: World, stands: gpu.Buffer<Stand>, paints: gpu.Buffer<Rgb>) {
  (is_first, seconds) = (@version is none, world.handling_seconds)
  if replace(edit @version, world.version) != world.version { @states = state_words(world.traffic) }

  @sprites.each((tin, edit sprite) => {
    (owner, state) = (@owners.items()[tin], TinState.read(@states.items(), u32.wrap(tin)))
    stand = stands.items()[state.holder]
    target = stand.place_of(
      state.slot,
      if state.shows_desk { owner.desk_seat } else { owner.kitchen_seat },
    )
    if state != sprite.state { sprite.lag = sprite.at - target }

    remaining = if is_first { 0 } else { stowage.lag_left(tin, seconds) }
    sprite.lag = stowage.catch_up(sprite.lag, tin, remaining)
    sprite.state = state
    sprite.at = target + sprite.lag

    // A tin that's being handed across a yard passes over everything.
    sprite.layer = if sprite.lag.length() > 0.3 {
      stowage.midair_layer
    } else {
      stand.layer + stowage.resting_layer_step
    }

    sprite.radius = mix(stand.tin_radius(), sprite.radius, remaining)
    sprite.color = paints.items()[owner.desk_door]
  })
}

// Plain words are much quicker to send than records, and these are sent at every tick.
fn state_words(traffic: Traffic) -> gpu.Buffer<u32> {
  var words = List.filled(traffic.ledger.spots.size * 2, u32(0))
  for tin, spot in traffic.ledger.spots {
    words[tin * 2] = u32(spot.holder)
    words[tin * 2 + 1] = u32(spot.slot * 2 + (if traffic.lids.shows_desk[tin] { 1 } else { 0 }))
  }

  gpu.Buffer.of(words)
}

fn TinState.read(words: [u32], tin: u32) -> TinState {
  (first, second) = (words[tin *% 2], words[tin *% 2 +% 1])
  TinState { holder: first, slot: second / 2, shows_desk: second % 2 == 1 }
}

// A corner of the triangle that a tin is cut out of. `on_lid` is in radii from the lid's middle.
pub data Corner { on_lid: Vec2, radius: F32, color: Rgb, is_full: Bool, door: u32, seat: u32 }

// They're all drawn as one mesh, which is much quicker than a quad for each.
pub fn Tins.draw(self, edit pass: RenderPass, lettering: Lettering, look: Look) {
  camera = pass.camera
  pass.draw(
    :triangles,
    @sprites.size * 3,
    1,
    :alpha,
    (vertex, _) => {
      tin = u32(vertex) / 3
      sprite = @sprites.items()[tin]
      corner = sprite.corner(tin, u32(vertex) % 3, @owners.items()[tin], look)
      (layers.project(camera, sprite.at + corner.on_lid * corner.radius, sprite.layer), corner)
    },
    (_, corner, _) => corner.lid_color(lettering, look),
    depth: :test_and_write,
  )
}

fn Sprite.corner(self, tin: u32, index: u32, owner: Owner, look: Look) -> Corner {
  // From far off a tin is smaller than a pixel. A packed one keeps a few pixels to itself, or the
  // colors would blur into gray. Some are shaded, so that a mass of one color still has a grain.
  least_radius = look.point * mix(0.85, 0.6, smoothstep(0.3, 0.4, @radius))
  shade = max(random(tin) - 0.5, 0) * (1 - look.detail(@radius))
  is_full = @state.shows_desk
  Corner {
    on_lid: direction(F32(index) * (tau / 3)) * 2,
    radius: max(@radius, least_radius),
    color: @color * (1 - shade),
    is_full,
    door: if is_full { owner.desk_door } else { owner.kitchen_door },
    seat: if is_full { owner.desk_seat } else { owner.kitchen_seat },
  }
}

// A full tin's lid is painted, inside a steel rim. An empty's is turned over, so it's the reverse.
fn Corner.lid_color(self, lettering: Lettering, look: Look) -> Rgba? {
  (from_middle, pixel) = (@on_lid.length(), look.pixel / @radius)
  if from_middle > 1 { return none }
  if pixel > 0.5 { return @color.opaque() }

  metal = steel * (0.8 - @on_lid.x * 0.2 - @on_lid.y * 0.35)
  (face, rim) = if @is_full { (@color, metal * 0.7) } else { (metal, @color) }
  rim_width: F32 = if @is_full { 0.11 } else { mix(0.16, 0.45, smoothstep(0.05, 0.2, pixel)) }
  var color = face.mix(rim, saturate((from_middle - 1 + rim_width) / pixel + 0.5))
  if pixel < 0.15 {
    color =
      color.mix(ink, lettering.ink(@on_lid, @door, @seat, pixel) * smoothstep(0.15, 0.1, pixel))
  }

  closeness = smoothstep(0.5, 0.22, pixel)
  @color.mix(color, closeness).with_alpha(mix(1, saturate((1 - from_middle) / pixel), closeness))
}
