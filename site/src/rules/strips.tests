import ./geometry { Extent }
import ./samples { across }

const bounds = Rect.at(0, 0, Extent { width: 3000, depth: 2000 })

test "segments in line become one strip, in whatever order they come" {
  segments = [across(0, 1030, 500), across(2000, 3000, 500), across(1000, 2030, 500)]
  expect merged(segments, bounds) == [across(0, 3000, 500)]
}

test "segments with a compartment between them, or out of line, stay apart" {
  segments = [across(0, 1030, 500), across(1000, 2030, 501), across(2000, 3000, 500)]
  expect merged(segments, bounds) == segments
}

test "a strip stops at the drawer's wall" {
  expect across(-30, 3030, 500).within(bounds) == across(0, 3000, 500)
}

test "a strip is crowded if less than a bridge would be left between two slots" {
  left = across(0, 1030, 500)
  expect across(1000, 3000, 579).is_crowded([left])
  expect not across(1000, 3000, 580).is_crowded([left])
  expect not left.is_crowded([left, across(1000, 3000, 510)])
  expect across(1000, 3000, 510).butted() == across(1030, 3000, 510)
}
