import ./geometry { Extent }
import ./samples { across }

const bounds = Rect.at(0, 0, Extent { width: 3000, depth: 2000 })

test "pieces in line become one strip, in whatever order they come" {
  pieces = [across(0, 1030, 500), across(2000, 3000, 500), across(1000, 2030, 500)]
  expect merged(pieces, bounds) == [across(0, 3000, 500)]
}

test "pieces with a compartment between them, or out of line, stay apart" {
  pieces = [across(0, 1030, 500), across(1000, 2030, 501), across(2000, 3000, 500)]
  expect merged(pieces, bounds) == pieces
}

test "a strip stops at the drawer's wall" {
  expect across(-30, 3030, 500).within(bounds) == across(0, 3000, 500)
}

test "a strip is crowded if less than a bridge would be left between two slots" {
  left = across(0, 1030, 500)
  expect across(1000, 3000, 579).is_crowded([left])
  expect not across(1000, 3000, 580).is_crowded([left])
  expect not left.is_crowded([left, across(1000, 3000, 510)])
  expect across(1000, 3000, 510).butted() == across(1030, 3000, 510)
}
