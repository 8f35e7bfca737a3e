import ./samples { across }

fn along(from: Int, to: Int, x: Int) -> Strip {
  Strip { runs: :y, area: across(from, to, x).area.flipped() }
}

const spine = along(0, 2000, 1000)
const crosser = across(0, 3000, 500)
const stub = across(1000, 3000, 1500)

test "the earlier strip is slotted from the top, and the later one from the bottom" {
  slotted_strips = with_slots([spine, crosser, stub], 401)
  expect slotted_strips[0].slots == [
    Slot { partner: 1, opens: :top, span: Span { from: 500, to: 530 }, depth: 200 },
    Slot { partner: 2, opens: :top, span: Span { from: 1500, to: 1530 }, depth: 200 },
  ]
  expect slotted_strips[1].slots
    == [Slot { partner: 0, opens: :bottom, span: Span { from: 1000, to: 1030 }, depth: 201 }]
  expect slotted_strips[2].slots == slotted_strips[1].slots
}

test "a strip that only touches another gets no slot" {
  expect with_slots([spine, stub.butted()], 400).all(slotted => slotted.slots.is_empty())
}

test "a strip goes in after the one that it ends in, even if it's longer" {
  long_stub = across(1000, 4000, 1500)
  expect in_assembly_order([long_stub, spine]) == [spine, long_stub]
  expect in_assembly_order([stub, spine, crosser]) == [crosser, spine, stub]
}

test "joints are told apart by which strips end there" {
  expect joint_kind(spine, crosser) == :crossing
  expect joint_kind(spine, stub) == :tee and joint_kind(stub, spine) == :tee
  expect joint_kind(spine, across(1000, 3000, 0)) == :corner
}
