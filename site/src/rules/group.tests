const fork = Thing { id: 1, name: "Forks", length: 2000, width: 250, height: 200 }
const eraser = Thing { id: 2, name: "Erasers", length: 600, width: 200, height: 100, count: 4 }

test "a group needs its things side by side, and finger room all round" {
  forks = Group { id: 1, things: [Thing { ..fork, count: 3 }] }
  expect forks.need(50) == Extent { width: 3 * 250 + 2 * 20 + 100, depth: 2100 }
  expect Group { ..forks, is_turned: true }.need(50) == Extent { width: 2100, depth: 890 }
}

test "a stack takes the floor of one" {
  forks = Group { id: 1, things: [Thing { ..fork, count: 8, is_stacked: true }] }
  expect forks.need(0) == Extent { width: 250, depth: 2000 }
}

test "each thing gets floor as often as its own count" {
  group = Group { id: 1, things: [Thing { ..eraser, count: 1 }, Thing { ..fork, count: 3 }] }
  piles = group.piles_in(Rect.at(0, 0, group.need(0)))
  expect piles.map(pile => (pile.thing.name, pile.area.x.from))
    == [("Forks", 0), ("Forks", 270), ("Forks", 540), ("Erasers", 810)]
}

test "short things lie end to end beside a long one" {
  group = Group { id: 1, things: [eraser, fork] }
  expect group.need(0) == Extent { width: 690, depth: 2000 }
  corners = group.piles_in(Rect.at(100, 0, Extent { width: 790, depth: 2200 }))
    .map(pile => (pile.thing.id, pile.area.x.from, pile.area.y.from))
  expect corners == [(1, 150, 100), (2, 420, 100), (2, 420, 720), (2, 420, 1340), (2, 640, 100)]
}

test "with more rows, short things lie in line with a long one too" {
  group = Group { id: 1, things: [eraser, fork], rows: 2 }
  expect group.need(0) == Extent { width: 470, depth: 3860 }
  corners = group.piles_in(Rect.at(0, 0, group.need(0)))
    .map(pile => (pile.thing.id, pile.area.x.from, pile.area.y.from))
  expect corners == [(1, 0, 0), (2, 0, 2020), (2, 0, 2640), (2, 0, 3260), (2, 270, 0)]
}

test "things that are alike make a grid, with no floor for rows that stay empty" {
  (count, rows) = (each(1..=24), each(1..=24))
  group = Group { id: 1, things: [Thing { ..fork, count }], rows }
  grid = Extent { width: count.ceil_div(rows) * 270 - 20, depth: min(count, rows) * 2020 - 20 }
  expect group.need(0) == grid and group.turned().need(0) == grid.flipped()
}

test "an empty compartment is still wide enough to use" {
  expect Group { id: 1, rows: each(1, 24) }.need(0) == Extent { width: 200, depth: 200 }
}

test "a group goes by its things until it has a name" {
  expect Group { id: 1 }.title() == "Spare"
  expect Group { id: 1, things: [fork, eraser] }.title() == "Forks & Erasers"
  expect Group { id: 1, things: [fork, eraser, fork] }.title() == "Forks & 2 more"
  expect Group { id: 1, name: "Odds", things: [fork] }.title() == "Odds"
}
