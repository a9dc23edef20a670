import ../clock

// Here the GPU's loop runs on the CPU.
fn show(edit tins: Tins, world: World) {
  tins.update(world, gpu.Buffer.of(world.layout.stands), gpu.Buffer.of(world.paints.map(srgb)))
}

// Runs until this hour, and then pauses until whatever was in midair has come to rest.
fn settle_at(edit world: World, edit tins: Tins, hour: Int) {
  while world.traffic.tick < clock.at(hour, 0) {
    world.advance(0.1, pace: 20)
    show(edit tins, world)
  }

  world.advance(5, pace: 0)
  show(edit tins, world)
}

test "the GPU brings every tin to where the layout has it, in its color, with the right side of its lid up" {
  set_time_limit(120s)
  var world = World(), tins = Tins(world.city.lunches)

  // They're on the way out, at their desks, on the way back, and at home.
  for hour in [10, 13, 15, 18] {
    settle_at(edit world, edit tins, hour)
    owners = tins.owners.read()
    for tin, sprite in tins.sprites.read() {
      expect (sprite.at - world.layout.position_of(tin, world.traffic)).length() < 0.01

      corner = sprite.corner(u32(tin), 0, owners[tin], Look(1, 1, 0, 12))
      goal = world.traffic.lids.goal(tin)
      expect (Int(corner.door), Int(corner.seat)) == (goal.door, goal.seat)
      expect sprite.color == srgb(world.paints[world.city.lunches[tin].desk.door])
      expect corner.is_full == (goal == world.city.lunches[tin].desk)
    }
  }
}
