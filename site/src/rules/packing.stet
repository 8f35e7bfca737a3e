// Lays rectangles out in lanes, side by side. They share a lane, end to end, for as long as that
// doesn't make it longer than `rows` of the longest rectangle would be.
import ./geometry { Extent, Rect, are_apart }
import ./units { mm }

pub const gap = 2 * mm

pub data Packing { size: Extent, areas: List<Rect> }

pub fn pack(sizes: [Extent], rows: Int) -> Packing {
  proved require rows >= 1 and every size in sizes { size.width > 0 and size.depth > 0 }
  claim result.areas.size == sizes.size
  claim every i, area in result.areas { area.size() == sizes[i] }
  claim every area in result.areas { Rect.at(0, 0, result.size).contains(area) }
  claim every i, area in result.areas {
    every earlier in 0..i { are_apart(area, result.areas[earlier], gap) }
  }

  // It's no longer than that many rows of one of them, 2 mm apart.
  claim sizes.is_empty()
    or any size in sizes { result.size.depth <= rows * size.depth + (rows - 1) * 2 * mm }

  // It takes only the floor that they cover, so they reach all four of its sides.
  claim if result.areas.first() is some(first) {
    (first.x.from, first.y.from) == (0, 0)
      and (any area in result.areas { area.x.to == result.size.width })
      and (any area in result.areas { area.y.to == result.size.depth })
  }

  longest = sizes.map(size => size.depth).max() else 0
  lane_limit = rows * longest + (rows - 1) * gap
  var areas = List<Rect>(), width = 0, depth = 0, lane_left = 0, lane_filled = 0
  for size in sizes {
    // Everything so far is either in an earlier lane, or further back in this one.
    invariant every area in areas {
      area.x.to + gap <= lane_left or area.y.to + gap <= lane_filled
    }

    if lane_filled + size.depth > lane_limit { (lane_left, lane_filled) = (width + gap, 0) }
    areas.push(Rect.at(lane_left, lane_filled, size))
    width = max(width, lane_left + size.width)
    depth = max(depth, lane_filled + size.depth)
    lane_filled += size.depth + gap
  }

  Packing { size: Extent { width, depth }, areas }
}
