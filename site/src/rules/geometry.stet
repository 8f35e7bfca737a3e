// Rectangles on the floor of the drawer, as seen from above. x runs from left to right, and y from
// the back to the front.
import json { Json }

pub type Axis = x | y
pub Axis is Json

pub fn Axis.other(self) -> Axis {
  if self == :x { :y } else { :x }
}

pub table Side | axis: Axis | is_first: Bool {
  left         | :x         | true
  right        | :x         | false
  back         | :y         | true
  front        | :y         | false
}

pub data Point { x: Int, y: Int }

pub data Extent { width: Int, depth: Int }

pub fn Extent.along(self, axis: Axis) -> Int {
  if axis == :x { @width } else { @depth }
}

pub fn Extent.flipped(self) -> Extent { Extent { width: @depth, depth: @width } }

pub fn Extent.can_hold(self, other: Extent) -> Bool {
  other.width <= @width and other.depth <= @depth
}

pub data Span { from: Int, to: Int }

pub fn Span.length(self) -> Int { @to - @from }
pub fn Span.middle(self) -> Int { (@from + @to) / 2 }
pub fn Span.contains(self, other: Span) -> Bool { @from <= other.from and other.to <= @to }
pub fn Span.grown(self, by: Int) -> Span { Span { from: @from - by, to: @to + by } }

pub fn Span.moved(self, by: Int) -> Span { Span { from: @from + by, to: @to + by } }

pub fn Span.shared_with(self, other: Span) -> Span {
  Span { from: max(@from, other.from), to: min(@to, other.to) }
}

pub fn Span.joined_with(self, other: Span) -> Span {
  Span { from: min(@from, other.from), to: max(@to, other.to) }
}

// Spans that only touch don't overlap.
pub fn Span.overlaps(self, other: Span) -> Bool { @from < other.to and other.from < @to }

pub data Rect { x: Span, y: Span }

pub fn Rect.at(left: Int, back: Int, size: Extent) -> Rect {
  Rect {
    x: Span { from: left, to: left + size.width },
    y: Span { from: back, to: back + size.depth },
  }
}

pub fn Rect.size(self) -> Extent { Extent { width: @x.length(), depth: @y.length() } }

pub fn Rect.span(self, axis: Axis) -> Span {
  if axis == :x { @x } else { @y }
}

pub fn Rect.grown(self, by: Int) -> Rect { Rect { x: @x.grown(by), y: @y.grown(by) } }
pub fn Rect.contains(self, other: Rect) -> Bool { @x.contains(other.x) and @y.contains(other.y) }
pub fn Rect.overlaps(self, other: Rect) -> Bool { @x.overlaps(other.x) and @y.overlaps(other.y) }

pub fn Rect.has_point(self, x: Int, y: Int) -> Bool {
  @x.from <= x < @x.to and @y.from <= y < @y.to
}

pub fn Rect.has_area(self) -> Bool { @x.from < @x.to and @y.from < @y.to }
pub fn Rect.flipped(self) -> Rect { Rect { x: @y, y: @x } }

pub fn Rect.moved(self, right: Int, forward: Int) -> Rect {
  Rect { x: @x.moved(right), y: @y.moved(forward) }
}

pub fn Rect.with_span(self, axis: Axis, span: Span) -> Rect {
  if axis == :x { Rect { x: span, y: @y } } else { Rect { x: @x, y: span } }
}

pub fn Rect.can_hold(self, size: Extent) -> Bool {
  size.width <= @x.length() and size.depth <= @y.length()
}

// There's at least `room` between them, one way or the other.
pub spec fn are_apart(a: Rect, b: Rect, room: Int) -> Bool {
  spans_are_apart(a.x, b.x, room) or spans_are_apart(a.y, b.y, room)
}

pub spec fn spans_are_apart(a: Span, b: Span, room: Int) -> Bool {
  a.to + room <= b.from or b.to + room <= a.from
}

// The other files' claims lean on `overlaps` and `contains`, so this pins down what they mean.
pub proof fn rectangles_are_their_points(a: Rect, b: Rect, x: Int, y: Int) {
  claim if a.has_point(x, y) and b.has_point(x, y) { a.overlaps(b) }
  claim if a.contains(b) and b.has_point(x, y) { a.has_point(x, y) }
}
