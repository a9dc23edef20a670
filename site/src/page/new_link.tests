fn tap(edit link: NewLink, place: Site) -> (Site, Site)? {
  link.press_on(place)
  link.lift(place, true)
}

test "a tap begins a link, and a tap on another place finishes it" {
  var link = NewLink()
  expect tap(edit link, 1) is none and tap(edit link, 1) is none
  expect link.start() == 1 and not link.is_pressed()
  expect tap(edit link, 2) == some((1, 2)) and link.start() is none
}

test "a drag is a link of its own, unless it's interrupted" {
  var link = NewLink()
  _ = tap(edit link, 1)
  link.press_on(2)
  link.slide(2)
  expect link.start() == 1
  link.slide(none)
  expect link.start() == 2

  var interrupted = copy link
  interrupted.forget_press()
  expect tap(edit interrupted, 3) == some((1, 3))
  expect link.lift(3, false) == some((2, 3)) and link.start() is none
}

test "a tap on empty ground drops a link, and so does a drag that ends on no other place" {
  var link = NewLink()
  _ = tap(edit link, 1)
  if each(true, false) {
    expect link.lift(none, true) is none
  } else {
    link.press_on(2)
    link.slide(none)
    expect link.lift(each(none, some(2)), false) is none
  }

  expect link.start() is none
}
