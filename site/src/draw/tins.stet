// The hundred thousand tins. The CPU says which holder each is in, and the GPU carries it there.
import gpu
import graphics { RenderPass }
import math { tau }
import shading { Rgb, Vec2, direction, mix }
import ../lids { Lunch }
import ../stowage { Stand }
import ../traffic { Traffic }
import ../world { World }
import ./look { Look }

// A lunch's two addresses, in numbers that are quick on a GPU.
pub data Owner { kitchen_door: u32, kitchen_seat: u32, desk_door: u32, desk_seat: u32 }

// What the ledger and the lid say of a tin.
pub data Entry { holder: u32, slot: u32, shows_desk: Bool }

// A tin as it's drawn. `lag` is how far it still is from where it belongs.
pub data Sprite {
  entry: Entry = Entry { holder: 0, slot: 0, shows_desk: false },
  at: Vec2 = Vec2.zero(),
  lag: Vec2 = Vec2.zero(),
  radius: F32 = 0,
  color: Rgb = shading.black,
}

// `version` is that of the traffic that `entries` came from.
pub type Tins {
  owners: gpu.Buffer<Owner>,
  entries: gpu.Buffer<u32>,
  sprites: gpu.Buffer<Sprite>,
  version: Int? = none,
}

pub fn Tins.new(lunches: [Lunch]) -> Tins {
  owners = lunches.map(lunch => Owner {
    kitchen_door: u32(lunch.kitchen.door),
    kitchen_seat: u32(lunch.kitchen.seat),
    desk_door: u32(lunch.desk.door),
    desk_seat: u32(lunch.desk.seat),
  })

  Tins {
    owners: gpu.Buffer.of(owners),
    entries: gpu.Buffer.of(List<u32>()),
    sprites: gpu.Buffer.filled_by(lunches.size, _ => Sprite {}),
  }
}

pub fn Tins.update(edit self, world: World, stands: gpu.Buffer<Stand>, paints: gpu.Buffer<Rgb>) {
  (is_first, seconds) = (@version is none, world.handling_seconds)
  if replace(edit @version, world.version) != world.version {
    @entries = entry_words(world.traffic)
  }

  @sprites.each((tin, edit sprite) => {
    (owner, entry) = (@owners.items()[tin], Entry.read(@entries.items(), u32.wrap(tin)))
    stand = stands.items()[entry.holder]
    target = stand.place_of(
      entry.slot,
      if entry.shows_desk { owner.desk_seat } else { owner.kitchen_seat },
    )
    if entry != sprite.entry { sprite.lag = sprite.at - target }

    remaining = if is_first { 0 } else { stowage.lag_left(tin, seconds) }
    sprite.lag = stowage.catch_up(sprite.lag, tin, remaining)
    sprite.entry = entry
    sprite.at = target + sprite.lag
    sprite.radius = mix(stand.tin_radius(), sprite.radius, remaining)
    sprite.color = paints.items()[owner.desk_door].mix(sprite.color, remaining)
  })
}

// Plain words are much quicker to send than records, and these are sent at every tick.
fn entry_words(traffic: Traffic) -> gpu.Buffer<u32> {
  var words = List.filled(traffic.ledger.spots.size * 2, u32(0))
  for tin, spot in traffic.ledger.spots {
    words[tin * 2] = u32(spot.holder)
    words[tin * 2 + 1] = u32(spot.slot * 2 + (if traffic.lids.shows_desk[tin] { 1 } else { 0 }))
  }

  gpu.Buffer.of(words)
}

fn Entry.read(words: [u32], tin: u32) -> Entry {
  (first, second) = (words[tin *% 2], words[tin *% 2 +% 1])
  Entry { holder: first, slot: second / 2, shows_desk: second % 2 == 1 }
}

// Each tin is cut out of one triangle, and they're all drawn as a single mesh.
pub fn Tins.draw(self, edit pass: RenderPass, look: Look) {
  camera = pass.camera
  pass.draw(
    :triangles,
    @sprites.size * 3,
    1,
    :alpha,
    (vertex, _) => {
      sprite = @sprites.items()[u32(vertex) / 3]

      // From far off a tin is smaller than a pixel. It keeps a few to itself, or the colors would
      // blur into gray.
      radius = max(sprite.radius, look.point * 0.85)
      corner = direction(F32(u32(vertex) % 3) * (tau / 3)) * 2
      (
        camera.project(sprite.at + corner * radius),
        Corner { on_lid: corner, radius, color: sprite.color },
      )
    },
    (_, corner, _) => {
      edge = (corner.on_lid.length() - 1) * corner.radius
      if edge > 0 { return none }
      corner.color.with_alpha(mix(1, look.cover(edge + look.pixel / 2), look.detail(corner.radius)))
    },
  )
}

// `on_lid` is measured in radii from the middle of the lid.
pub data Corner { on_lid: Vec2, radius: F32, color: Rgb }
