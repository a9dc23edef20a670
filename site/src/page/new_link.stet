// A link that the user is drawing, by a drag from one place to another or by a tap on each.
import ../sorting { Site }

// A pointer that's down on a place may turn out to be a tap, until it's dragged off.
type Press = up | on(Site) | dragged_from(Site)

// `begun_at` is the place of a first tap. It outlasts the press, so the map can be moved before
// the second.
pub type NewLink { begun_at: Site? = none, press: Press = :up }

pub fn NewLink.new() -> NewLink { NewLink {} }

// Where the link would start if it were finished now.
pub fn NewLink.start(self) -> Site? {
  match @press {
    :up => @begun_at
    :on(place) => @begun_at else place

    // A drag is a link of its own, whatever was tapped before it.
    :dragged_from(place) => place
  }
}

pub fn NewLink.is_pressed(self) -> Bool { @press != :up }

pub fn NewLink.press_on(edit self, place: Site) { @press = :on(place) }

// The pointer has moved, and is now over this place or none.
pub fn NewLink.slide(edit self, over: Site?) {
  if @press is :on(place) and over != place { @press = :dragged_from(place) }
}

// The press has come to nothing, as when it turns into a pinch. A first tap still counts.
pub fn NewLink.forget_press(edit self) { @press = :up }

pub fn NewLink.abandon(edit self) { self = NewLink {} }

// The pointer is lifted over this place or none. A tap on the link's start begins it. Anything
// else ends it, and returns its two places if it has come to another.
pub fn NewLink.lift(edit self, over: Site?, is_tap: Bool) -> (Site, Site)? {
  start = @start()
  @abandon()
  (from, to) = (try start, try over)
  if from != to { return (from, to) }
  if is_tap { @begun_at = from }
  none
}
