// What the pointer does on the map. The keyboard's pointer is the middle of the window.
import shading { Vec2, vec2 }
import extra/gestures { Motion, Pointers }
import ../draw/highlights { Aim }
import ../network { Link }
import ../sorting { Site }
import ../world { World }
import ./editor
import ./labels
import ./letter_box
import ./viewpoint

// A place or a link can be picked up from this many pixels away.
const reach: F32 = 20

// A place that's held keeps its `offset` from the pointer, so that it doesn't jump. A link may
// be `from` a place that was tapped before the one that was last `pressed`.
type Grip = free | moving(place: Site, offset: Vec2) | linking(from: Site, pressed: Site)

var pointers = Pointers()
var grip = Grip.free

// The first place of a link that's being drawn by two taps. The map may be moved between them.
var begun: Site? = none

live link_start: Site? = if @grip is :linking(from, _) { from } else { @begun }

// A pointer that's down and holds nothing pans or pinches, unless it turns out to be a tap.
live is_steering: Bool = @grip == :free and @pointers.count() > 0

// A point of the map where the user has asked for a tin.
var tapped: Vec2? = none

// Where the pointer is in the window, unless it has left.
var pixel: Vec2? = none

// What a press would act on, or what the pointer is doing.
pub live aim: Aim = aim_of(@grip, @link_start, @pixel)

fn aim_of(held: Grip, start: Site?, pointer: Vec2?) -> Aim {
  // A link that has been begun still shows after a finger is lifted, and while the map is moved.
  if start is some(from) and (pointer is none or @is_steering) { return :place(from) }

  at = viewpoint.camera.to_map(pointer else return :nothing)
  match (held, start, editor.tool) {
    (:moving(place, _), _, _) => :moving(place)
    (_, some(from), :link) =>
      :linking(from, to: place_near(at).map(place => editor.plan.position(place)) else at)
    (_, _, :cut) => link_near(at).map(link => Aim.link(link)) else :nothing
    else => place_near(at).map(place => Aim.place(place)) else :nothing
  }
}

fn reach_on_map() -> F32 { reach / viewpoint.camera.scale() }

// The place whose mark shows at this point, or else the nearest in reach.
fn place_near(at: Vec2) -> Site? {
  if labels.place_marked_at(at, editor.plan.places, viewpoint.camera) is some(place) {
    return place
  }

  editor.plan.nearest_place(at, within: reach_on_map())
}

fn link_near(at: Vec2) -> Link? {
  link = try editor.plan.links.min_by(link => editor.plan.distance_to_link(at, link))
  is_in_reach = editor.plan.distance_to_link(at, link) < max(reach_on_map(), 12)
  if is_in_reach { link } else { none }
}

// Notes where the pointer is, and returns that point of the map.
fn track(event: PointerEvent) -> Vec2 { point_at(vec2(F32(event.x), F32(event.y))) }

fn point_at(pointer: Vec2) -> Vec2 {
  @pixel = pointer
  viewpoint.camera.to_map(pointer)
}

pub fn press(event: PointerEvent) {
  if event.button != 0 { return }
  @pointers.press(event)
  at = track(event)

  // A second finger means a pinch.
  if @pointers.count() > 1 { loosen_grip() } else { grab(at) }
}

fn grab(at: Vec2) {
  // The keys may have left a place in hand.
  editor.finish_move()
  place = place_near(at) else return loosen_grip()
  match editor.tool {
    :move => @grip = :moving(place, offset: editor.plan.position(place) - at)
    :link => @grip = :linking(from: @begun else place, pressed: place)
    :cut | :mark => {}
  }
}

pub fn move(event: PointerEvent) {
  at = track(event)
  motion = @pointers.move(event) else return
  match @grip {
    :free => viewpoint.steer(motion)
    :moving(place, offset) => carry(place, at + offset)

    // A drag is a link of its own, whatever was tapped before it.
    :linking(_, pressed) => if place_near(at) != pressed {
      @grip = :linking(from: pressed, pressed)
    }
  }
}

// This ends a ride. Otherwise the camera could follow the place, while the place follows the
// camera.
fn carry(place: Site, to: Vec2) {
  viewpoint.hold_still()
  editor.move_place(place, to)
}

pub fn lift(event: PointerEvent) {
  at = track(event)
  was_steering = @is_steering
  is_tap = @pointers.lift(event)
  if is_tap or not was_steering { release(at, is_tap) }
}

fn release(at: Vec2, is_tap: Bool) {
  if @link_start is some(from) and place_near(at) is some(to) {
    if to == from and is_tap {
      @begun = from
      return loosen_grip()
    }

    if to != from { editor.draw_link(from, to) }
  }

  if is_tap and editor.tool == :move and @grip == :free { @tapped = at }
  if is_tap and editor.tool == :cut and link_near(at) is some(link) { editor.cut_link(link) }
  if is_tap and editor.tool == :mark and place_near(at) is some(place) { letter_box.open(place) }
  let_go()
}

pub fn cancel(event: PointerEvent) {
  @pointers.cancel(event)
  loosen_grip()
}

pub fn leave() { @pixel = none }

// Hears the keys while the map has the focus, unless it's being dragged.
pub fn press_key(event: KeyEvent) {
  if @pointers.count() > 0 { return }
  middle = viewpoint.camera.window / 2
  if event.key == "Enter" and not event.repeat {
    // Otherwise the same press would confirm a box that it opens.
    event.prevent_default()
    return click(point_at(middle))
  }

  // An arrow moves by a tenth of this frame, so it can't step over a place or a link.
  motion = gestures.key(event, F64(reach) * 10, F64(reach) * 10) else return
  event.stop_propagation()
  viewpoint.steer(Motion { ..motion, x: F64(middle.x), y: F64(middle.y) })
  at = point_at(middle)
  if @grip is :moving(place, offset) { carry(place, at + offset) }
}

// Enter is a tap, except that it keeps hold of a place until it's pressed again.
fn click(at: Vec2) {
  if @grip is :moving(_, _) { return let_go() }
  grab(at)
  if @grip is :moving(_, _) { viewpoint.hold_still() } else { release(at, true) }
}

pub fn lose_focus() {
  if @grip is :moving(_, _) { let_go() }
}

pub fn choose_tool(tool: editor.Tool) {
  let_go()
  editor.choose(tool)
}

fn let_go() {
  @begun = none
  loosen_grip()
}

// This keeps a link that a tap has begun.
fn loosen_grip() {
  @grip = :free
  editor.finish_move()
}

pub fn turn_wheel(event: PointerEvent) {
  viewpoint.steer(gestures.wheel(event, always_zooms: true))
}

// If the user has asked for a tin since the last frame, the world follows that one from now on.
pub fn pass_tap_to(edit world: World) {
  at = @tapped else return
  world.follow_tin_near(at, within: max(reach_on_map(), 0.5))
  @tapped = none
}
