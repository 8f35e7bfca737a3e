const spoons = Thing { name: "Spoons", length: 1900, width: 400, height: 200, count: 6 }

test "a stack is as tall as all of its things, unless they nest" {
  expect spoons.pile_height() == 200
  expect Thing { ..spoons, is_stacked: true }.pile_height() == 1200
  expect Thing { ..spoons, is_stacked: true, nesting_rise: 40 }.pile_height() == 400
}

test "a thing is too tall by even a tenth of a millimeter, and tight within three" {
  expect [199, 200, 229, 230].map(height => spoons.headroom(height))
    == [Headroom.too_tall, :tight, :tight, :clear]
}

test "a remedy is offered only if it's needed and would work" {
  jar = Thing { name: "Jar", length: 450, width: 450, height: 1000 }
  expect Thing { ..spoons, is_stacked: true }.remedy(600) == some(:unstack)
  expect jar.remedy(600) == some(:lay_on_side)
  expect jar.remedy(400) is none
  expect jar.remedy(1100) is none
}
