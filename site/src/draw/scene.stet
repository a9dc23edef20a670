// Draws the world. Everything here can be made again from the World, if the GPU is lost.
import browser
import gpu
import graphics { Frame }
import shading { black, srgb }
import ../camera { Camera }
import ../letters { Letters }
import ../world { World }
import ./buildings { Building }
import ./carriers
import ./glow
import ./ground { Ground }
import ./highlights { Aim }
import ./lettering { Lettering }
import ./look { Look }
import ./rain
import ./routes
import ./tins { Tins }

// `letters` are those that the lettering was last painted with.
pub type Scene {
  ground: Ground,
  buildings: gpu.Buffer<Building>,
  tins: Tins,
  lettering: Lettering,
  letters: Letters = Letters(),
  seconds: F32 = 0,
}

pub fn Scene.new(world: World) -> Scene {
  Scene {
    ground: Ground(),
    buildings: buildings.of(world.city),
    tins: Tins(world.city.lunches),
    lettering: Lettering(),
  }
}

// `seconds` have passed since the last frame.
pub fn Scene.draw(
  edit self,
  canvas: HTMLCanvasElement,
  world: World,
  letters: Letters,
  camera: Camera,
  aim: Aim,
  seconds: F32,
) {
  @seconds = shading.modulo(@seconds + seconds, 3600)
  stands = gpu.Buffer.of(world.layout.stands)
  if @tins.version != world.version or @letters != letters {
    @letters = letters
    @lettering.repaint(world.traffic.yards.hierarchy, world.signs(letters))
  }

  @tins.update(world, stands, gpu.Buffer.of(world.paints.map(srgb)))

  var frame = Frame.new(canvas)
  tint = glow.gather(edit frame, @tins.sprites)
  look = Look(camera.frame().size.x / F32(frame.width), 1 / camera.scale(), @seconds, world.hour())
  outlines = highlights.for_cut_off(world.traffic, look)
    + highlights.for_followed(world.followed, world.traffic, look)
    + highlights.for_aim(aim, world.traffic.network, look)
  frame.render_to_screen(black, (edit pass) => {
    pass.camera = camera.frame()
    @ground.draw(edit pass, look)
    glow.draw(edit pass, tint, look)
    buildings.draw(edit pass, @buildings, look)
    routes.draw(edit pass, world, look)
    rain.draw_water(edit pass, world, look)
    carriers.draw(edit pass, world.layout, look)
    @tins.draw(edit pass, @lettering, look)
    rain.draw_cloud(edit pass, world, look)
    highlights.draw(edit pass, outlines, look)
  })
}
