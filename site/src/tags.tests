const tag = vec2(30, 10)

fn center_among(taken: [Patch]) -> Vec2 { find_room(vec2(0, 0), vec2(100, 0), tag, taken).center }

test "a tag stays on its link while there's room, and otherwise goes just beside it" {
  expect center_among([]) == vec2(50, 0)
  slid = center_among([Patch { center: vec2(60, 0), size: vec2(8, 8) }])
  expect (slid - vec2(40, 0)).length() < 0.01
  expect center_among([Patch { center: vec2(50, 3), size: vec2(100, 10) }]) == vec2(50, -8)
}

test "a link whose ends are in one spot still gets its tag" {
  mark = Patch { center: vec2(5, 5), size: vec2(20, 20) }
  expect find_room(mark.center, mark.center, tag, [mark]).center == vec2(5, 21)
}
