// The city's blocks, seen from above. Lanes and offices have no roofs, so that their tins show.
import gpu
import graphics { RenderPass }
import shading { Quad, Rgb, Rgba, Vec2, black, floor, fract, noise, srgb, transparent, vec2 }
import ../city { City }
import ../geometry { to_box }
import ../stowage { room_pitch, seat_pitch }
import ./look { Look, seen_from }

const lane_wall = srgb(0x7d5140)
const lane_floor = srgb(0x2f201d)
const office_wall = srgb(0x5d6b80)
const office_floor = srgb(0x1b2130)
const tiled_roof = srgb(0x4c3b38)
const flat_roof = srgb(0x413e44)
const leaves = srgb(0x324a39)
const lamplight = srgb(0xffb45e)

type Use = lane | office | house

pub data Building { at: Vec2, facing: Vec2, use: Use }

pub fn of(city: City) -> gpu.Buffer<Building> {
  houses = city.houses.map(lot => Building { at: lot.at, facing: lot.facing, use: :house })
  doors = city.network.doors.map(door => Building {
    at: door.at,
    facing: door.facing,
    use: if door.kind == :lane { :lane } else { :office },
  })

  gpu.Buffer.of(houses + doors)
}

pub fn draw(edit pass: RenderPass, buildings: gpu.Buffer<Building>, look: Look) {
  pass.draw_quads(
    buildings,
    :alpha,
    building => building.quad(building.shadow(look)),
    (pixel, building) => {
      at = seen_from(pixel.position_2d() - building.shadow(look), building.at, building.facing)
      black.with_alpha(
        shading.smoothstep(1, -1, to_box(at, building.half_size(), 1)) * building.height() * 0.12
      )
    },
  )
  pass.draw_quads(
    buildings,
    :premultiplied,
    building => building.quad(Vec2.zero()),
    (pixel, building) => {
      at = seen_from(pixel.position_2d(), building.at, building.facing)
      if building.use != :house { return building.rooms(at, look) }
      look.paint(building.roof(at, look), lamplight, building.to_lamp(at, look))
    },
  )
}

fn Building.quad(self, shift: Vec2) -> Quad {
  reach = @half_size() + 1.5
  Quad { center: @at + shift, across: @facing * reach.x, down: @facing.perpendicular() * reach.y }
}

fn Building.half_size(self) -> Vec2 {
  match @use {
    :lane => vec2(2, 1.5) * room_pitch
    :office => vec2(2, 2) * room_pitch
    :house => vec2(3.3 + noise(@at * 3) * 1.1, 2.8 + noise(@at * 5) * 1.6)
  }
}

fn Building.height(self) -> F32 {
  match @use {
    :lane => 2.2
    :office => 4
    :house => 1
  }
}

fn Building.shadow(self, look: Look) -> Vec2 { look.shadow * @height() }

fn Building.rooms(self, at: Vec2, look: Look) -> Rgba {
  (wall, ground) = if @use == :lane { (lane_wall, lane_floor) } else { (office_wall, office_floor) }
  outside = to_box(at, @half_size(), 0.3)
  on_grid = (at + @half_size()) / room_pitch
  in_room = (on_grid.map(fract) - 0.5) * room_pitch
  from_seat = ((in_room / seat_pitch + 0.5).map(fract) - 0.5) * seat_pitch
  seat = look.cover(to_box(from_seat, vec2(0.3, 0.3), 0.12)) * look.detail(seat_pitch)

  // After dark, the lamps are lit in most of the homes and in a few of the offices.
  chance = noise(on_grid.map(floor) * 5.7 + @at)
  lamp = lamplight * (
    look.night * shading.smoothstep(0.3, 0.9, chance) * (if @use == :lane { 0.1 } else { 0.015 })
  )
  inside = ground.mix(wall, seat * 0.16) * look.light + lamp

  var color = look.paint(transparent, wall * look.light, outside - 0.35)
  color = look.paint(color, inside, max(outside, to_box(in_room, vec2(2.2, 2.2), 0.2)))
  if @use == :office { return color }

  color =
    look.paint(color, wall * look.light * 0.45, to_box(at, vec2(0.97, 0.47) * room_pitch, 0.2))
  look.paint(color, leaves * look.light, (at - vec2(1.8, 0)).length() - 1.3 - noise(at * 3) * 0.5)
}

// Some of the houses' lots have a tree instead.
fn Building.roof(self, at: Vec2, look: Look) -> Rgba {
  (chance, shade) = (noise(@at * 7), noise(@at * 11))
  if chance < 0.33 {
    to_crown = at.length() - 2.8 - shade - noise(at * 1.4 + @at) * 0.9
    return look.paint(transparent, leaves * look.light * (0.6 + noise(at * 0.9) * 0.5), to_crown)
  }

  // A tiled roof has a ridge, and a flat one has a parapet and a water tank.
  edge = to_box(at, @half_size(), 0.2)
  if chance < 0.58 {
    slope: F32 = if at.y > 0 { 0.8 } else { 1.05 }
    tiles = 1 + (fract(at.x * 1.6) - 0.5) * 0.4 * look.detail(0.6)
    return look.paint(transparent, tiled_roof * look.light * slope * tiles, edge)
  }

  concrete = flat_roof * look.light * (0.75 + shade * 0.4)
  terrace = look.paint(look.paint(transparent, concrete * 1.35, edge), concrete * 0.9, edge + 0.35)
  look.paint(terrace, concrete * 0.35, (at - vec2(shade * 4 - 2, 1.2)).length() - 0.75)
}

// Some houses light a lamp as night falls.
fn Building.to_lamp(self, at: Vec2, look: Look) -> F32 {
  is_lit = noise(@at * 13) < look.night * 0.42
  if is_lit { (at - vec2(2, 1.5)).length() - 0.55 } else { 99 }
}
