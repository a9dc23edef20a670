// What the pointer does on the map.
import shading { Vec2, vec2 }
import extra/gestures { Motion, Pointers }
import ../camera { Camera }
import ../draw/highlights { Aim }
import ../network { Link }
import ../sorting { Site }
import ../world { World }
import ./editor

// A place or a link can be picked up from this many pixels away.
const reach: F32 = 20

// Pixels to a unit of the map, at which a whole handcart fits in the window.
const riding_scale: F32 = 9

// A place that's held keeps its `offset` from the pointer, so that it doesn't jump.
type Grip = free | moving(place: Site, offset: Vec2) | linking(from: Site)

pub var camera = Camera {}
var pointers = Pointers()
var grip = Grip.free

// While this is true, the camera stays on the followed tin.
pub var is_riding = false

// The camera glides to this zoom, until the user takes over.
var wanted_zoom: F32? = none

// Where the followed tin was at the last frame.
var ridden = Vec2.zero()

// A point of the map where the user has asked for a tin.
var tapped: Vec2? = none

// Where the pointer is in the window, unless it has left.
var pixel: Vec2? = none

// What a press would act on, or what the pointer is doing.
pub live aim: Aim = aim_of(@grip, @pixel)

fn aim_of(held: Grip, pointer: Vec2?) -> Aim {
  at = @camera.to_map(pointer else return :nothing)
  match (held, editor.tool) {
    (:moving(place, _), _) => :moving(place)
    (:linking(from), :link) =>
      :linking(from, to: place_near(at).map(place => editor.plan.position(place)) else at)
    (_, :cut) => link_near(at).map(link => Aim.link(link)) else :nothing
    else => place_near(at).map(place => Aim.place(place)) else :nothing
  }
}

fn place_near(at: Vec2) -> Site? {
  editor.plan.nearest_place(at, within: reach / @camera.scale())
}

fn link_near(at: Vec2) -> Link? {
  link = try editor.plan.links.min_by(link => editor.plan.distance_to_link(at, link))
  if editor.plan.distance_to_link(at, link) < max(reach / @camera.scale(), 12) {
    link
  } else {
    none
  }
}

pub fn resize(width: Int, height: Int) {
  window = vec2(F32(max(width, 1)), F32(max(height, 1)))
  if window != @camera.window { @camera.resize(window) }
}

// Notes where the pointer is, and returns that point of the map.
fn track(event: PointerEvent) -> Vec2 {
  pointer = vec2(F32(event.x), F32(event.y))
  @pixel = pointer
  @camera.to_map(pointer)
}

pub fn press(event: PointerEvent) {
  if event.button != 0 { return }
  @pointers.press(event)
  at = track(event)

  // A second finger means a pinch.
  if @pointers.count() > 1 { return let_go() }
  place = place_near(at) else return let_go()
  match editor.tool {
    :move => @grip = :moving(place, offset: editor.plan.position(place) - at)
    :link => if @grip is not :linking(_) { @grip = :linking(from: place) }
    :cut => {}
  }
}

pub fn move(event: PointerEvent) {
  at = track(event)
  motion = @pointers.move(event) else return
  match @grip {
    :free => steer(motion)
    :moving(place, offset) => editor.move_place(place, at + offset)
    :linking(_) => {}
  }
}

pub fn lift(event: PointerEvent) {
  at = track(event)
  is_tap = @pointers.lift(event)
  if @grip is :linking(from) and place_near(at) is some(to) {
    // A link can also be drawn by two taps, so it stays in hand after the first.
    if to == from and is_tap { return }
    if to != from { editor.draw_link(from, to) }
  }

  if is_tap and editor.tool == :move and @grip == :free { @tapped = at }
  if is_tap and editor.tool == :cut and link_near(at) is some(link) { editor.cut_link(link) }
  let_go()
}

pub fn cancel(event: PointerEvent) {
  @pointers.cancel(event)
  let_go()
}

pub fn leave() { @pixel = none }

pub fn choose_tool(tool: editor.Tool) {
  let_go()
  editor.choose(tool)
}

fn let_go() {
  @grip = :free
  editor.finish_move()
}

pub fn turn_wheel(event: PointerEvent) { steer(gestures.wheel(event, always_zooms: true)) }

// Dragging the map ends a ride, but zooming doesn't.
pub fn steer(motion: Motion) {
  @wanted_zoom = none
  if motion.scale == 1 { @is_riding = false }
  @camera.follow(motion)
}

pub fn toggle_ride() {
  @is_riding = not @is_riding
  @wanted_zoom = if @is_riding { max(@camera.zoom, @camera.zoom_for(riding_scale)) } else { 1 }
}

// Called at each frame, to pass a tap to the world and to move the camera.
pub fn update(edit world: World, seconds: F32) {
  if @tapped is some(at) {
    world.follow_tin_near(at, within: max(reach / @camera.scale(), 0.5))
    (@tapped, @ridden) = (none, world.followed.at)
  }

  if @wanted_zoom is some(zoom) { @camera.glide_to_zoom(zoom, seconds) }
  if @is_riding { @camera.glide_with(@ridden, world.followed.at, seconds) }
  @ridden = world.followed.at
}
