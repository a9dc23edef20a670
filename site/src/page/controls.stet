// What the pointer does on the map. The keyboard's pointer is the middle of the window.
import shading { Vec2, vec2 }
import extra/gestures { Pointers }
import ../draw/highlights { Aim }
import ../network { Link, nearest_place }
import ../sorting { Site }
import ../world { World }
import ./editor
import ./labels
import ./letter_box
import ./new_link { NewLink }
import ./viewpoint

// A place or a link can be picked up from this many pixels away.
pub const reach: F32 = 20

// A place that's being moved keeps its `offset` from the pointer, so that it doesn't jump.
data Grip { place: Site, offset: Vec2 }

var pointers = Pointers()
var grip: Grip? = none
var new_link = NewLink()

pub live is_pointer_down: Bool = @pointers.count() > 0

// A pointer that's down and holds nothing pans or pinches, unless it turns out to be a tap.
live is_steering: Bool = @is_pointer_down and @grip is none and not @new_link.is_pressed()

// A point of the map where the user has asked for a tin.
var tapped: Vec2? = none

// Where the pointer is in the window, unless it has left.
var pixel: Vec2? = none

// What a press would act on, or what the pointer is doing.
pub live aim: Aim = find_aim()

fn find_aim() -> Aim {
  // A link that has been begun still shows after a finger is lifted, and while the map is moved.
  start = @new_link.start()
  if start is some(from) and (@pixel is none or @is_steering) { return :place(from) }

  at = viewpoint.camera.to_map(@pixel else return :nothing)
  if @grip is some(grip) { return :moving(grip.place) }
  if start is some(from) {
    return :linking(from, to: place_near(at).map(place => editor.plan.position(place)) else at)
  }

  if editor.tool == :cut {
    return link_near(at).map(link => Aim.link(link)) else :nothing
  }

  place_near(at).map(place => Aim.place(place)) else :nothing
}

fn reach_on_map() -> F32 { reach / viewpoint.camera.scale() }

// The place whose mark shows at this point, or else the nearest in reach.
fn place_near(at: Vec2) -> Site? {
  if labels.place_marked_at(at, editor.plan.places, viewpoint.camera) is some(place) {
    return place
  }

  nearest_place(editor.plan.places, at, within: reach_on_map())
}

fn link_near(at: Vec2) -> Link? {
  link = try editor.plan.links.min_by(link => editor.plan.distance_to_link(at, link))
  is_in_reach = editor.plan.distance_to_link(at, link) < max(reach_on_map(), 12)
  if is_in_reach { link } else { none }
}

// Notes where the pointer is, and returns that point of the map.
fn track(event: PointerEvent) -> Vec2 { point_at(vec2(F32(event.x), F32(event.y))) }

fn point_at(pointer: Vec2) -> Vec2 {
  @pixel = pointer
  viewpoint.camera.to_map(pointer)
}

pub fn press(event: PointerEvent) {
  if event.button != 0 { return }
  @pointers.press(event)
  at = track(event)

  // A second finger means a pinch.
  if @pointers.count() > 1 { forget_press() } else { grab(at) }
}

fn grab(at: Vec2) {
  // The keys may have left a place in hand.
  forget_press()
  place = place_near(at) else return
  match editor.tool {
    :move => @grip = Grip { place, offset: editor.plan.position(place) - at }
    :link => @new_link.press_on(place)
    :cut | :mark => {}
  }
}

pub fn move(event: PointerEvent) {
  at = track(event)
  motion = @pointers.move(event) else return
  if @is_steering { return viewpoint.steer(motion) }
  if @new_link.is_pressed() { @new_link.slide(place_near(at)) } else { carry_place(at) }
}

// A place that's held follows the pointer. That ends a ride, or the camera could follow the place
// while the place follows the camera.
fn carry_place(at: Vec2) {
  held = @grip else return
  viewpoint.hold_still()
  editor.move_place(held.place, at + held.offset)
}

pub fn lift(event: PointerEvent) {
  at = track(event)
  was_steering = @is_steering
  is_tap = @pointers.lift(event)
  if is_tap or not was_steering { release(at, is_tap) }
}

fn release(at: Vec2, is_tap: Bool) {
  match editor.tool {
    :move => if @grip is not none { put_down_place() } else if is_tap { @tapped = at }
    :link => if @new_link.lift(place_near(at), is_tap) is some((from, to)) {
      editor.draw_link(from, to)
    }
    :cut => if is_tap and link_near(at) is some(link) { editor.cut_link(link) }
    :mark => if is_tap and place_near(at) is some(place) { letter_box.open(place) }
  }
}

pub fn cancel(event: PointerEvent) {
  @pointers.cancel(event)
  forget_press()
}

pub fn leave() { @pixel = none }

// The keys have moved the map under the middle of the window.
pub fn point_at_middle() { carry_place(point_at(viewpoint.camera.window / 2)) }

// Enter is a tap, except that it keeps hold of a place until it's pressed again.
pub fn click_in_middle() {
  at = point_at(viewpoint.camera.window / 2)
  if @grip is not none { return put_down_place() }
  grab(at)
  if @grip is not none { viewpoint.hold_still() } else { release(at, true) }
}

pub fn lose_focus() { put_down_place() }

pub fn choose_tool(tool: editor.Tool) {
  put_down_place()
  @new_link.abandon()
  editor.choose(tool)
}

fn put_down_place() {
  @grip = none
  editor.finish_move()
}

// A link that a tap has begun is kept.
fn forget_press() {
  put_down_place()
  @new_link.forget_press()
}

pub fn turn_wheel(event: PointerEvent) {
  viewpoint.steer(gestures.wheel(event, always_zooms: true))
}

// If the user has asked for a tin since the last frame, the world follows that one from now on.
pub fn pass_tap_to(edit world: World) {
  at = @tapped else return
  world.follow_tin_near(at, within: max(reach_on_map(), 0.5))
  @tapped = none
}
