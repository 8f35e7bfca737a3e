// Lays rectangles out in lanes, side by side. Short ones share a lane, end to end, for as long as
// that doesn't make it longer than the longest rectangle.
import ./geometry { Extent, Rect, are_apart }
import ./units { mm }

pub const gap = 2 * mm

pub data Packing { size: Extent, areas: List<Rect> }

pub fn pack(sizes: [Extent]) -> Packing {
  proved require every size in sizes { size.width > 0 and size.depth > 0 }
  claim result.areas.size == sizes.size
  claim every i, area in result.areas { area.size() == sizes[i] }
  claim every area in result.areas { Rect.at(0, 0, result.size).contains(area) }
  claim every i, area in result.areas {
    every earlier in 0..i { are_apart(area, result.areas[earlier], gap) }
  }

  depth = sizes.map(size => size.depth).max() else 0
  var areas = List<Rect>(), width = 0, lane_left = 0, lane_filled = 0
  for size in sizes {
    // Everything so far is either in an earlier lane, or further back in this one.
    invariant every area in areas {
      area.x.to + gap <= lane_left or area.y.to + gap <= lane_filled
    }

    if lane_filled + size.depth > depth { (lane_left, lane_filled) = (width + gap, 0) }
    areas.push(Rect.at(lane_left, lane_filled, size))
    width = max(width, lane_left + size.width)
    lane_filled += size.depth + gap
  }

  Packing { size: Extent { width, depth }, areas }
}
