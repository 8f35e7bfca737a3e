// What's inside a cutting line whose edges are all level or upright. Only claims use this file.
import ./geometry { Point }

pub spec fn is_square(a: Point, b: Point) -> Bool { a.x == b.x or a.y == b.y }

pub spec fn has_square_edges(path: [Point]) -> Bool {
  every i in 1..path.size { is_square(path[i - 1], path[i]) }
}

// Where the edge from a to b crosses the column between x and x + 1, if it does.
pub spec fn level(a: Point, b: Point, x: Int) -> [Int] {
  if min(a.x, b.x) <= x < max(a.x, b.x) { [a.y] } else { [] }
}

// Each place where a path crosses that column, in the order that it does.
pub spec fn levels(path: [Point], x: Int) -> [Int] {
  if path.size < 2 { return [] }
  levels(path[..path.size - 1], x) + level(path[path.size - 2], path[path.size - 1], x)
}

// A polygon goes back to its first corner.
pub spec fn closed(corners: [Point]) -> [Point] { corners + corners[..min(corners.size, 1)] }

// The smallest square at this point is inside if an odd number of edges are above it.
pub spec fn is_inside(corners: [Point], x: Int, y: Int) -> Bool {
  levels(closed(corners), x).count(it => it <= y) % 2 == 1
}

pub proof fn levels_of_joined(first: [Point], second: [Point], x: Int) {
  require first.size > 0 and second.size > 0
  claim levels(first + second, x)
    == levels(first, x) + level(first[first.size - 1], second[0], x) + levels(second, x)

  if second.size > 1 { levels_of_joined(first, second[..second.size - 1], x) }
}

// `image` is `path` turned upside down within `height`, and followed backward.
pub spec fn is_underside(image: [Point], path: [Point], height: Int) -> Bool {
  image.size == path.size and every i, point in image {
    point.x == path[path.size - 1 - i].x and point.y == height - path[path.size - 1 - i].y
  }
}

pub proof fn levels_of_underside(image: [Point], path: [Point], height: Int, x: Int) {
  require is_underside(image, path, height) and has_square_edges(path)
  claim levels(image, x).size == levels(path, x).size
  claim if levels(path, x).size == 1 { levels(image, x)[0] == height - levels(path, x)[0] }

  if path.size >= 2 {
    levels_of_underside(image[1..], path[..path.size - 1], height, x)
    levels_of_joined(image[..1], image[1..], x)
  }
}

pub spec fn is_moved(image: [Point], path: [Point], right: Int, down: Int) -> Bool {
  image.size == path.size
    and every i, point in image { point.x == path[i].x + right and point.y == path[i].y + down }
}

pub proof fn levels_of_moved(image: [Point], path: [Point], right: Int, down: Int, x: Int, y: Int) {
  require is_moved(image, path, right, down)
  claim levels(image, x).count(it => it <= y) == levels(path, x - right).count(it => it <= y - down)

  if path.size >= 2 {
    levels_of_moved(image[..image.size - 1], path[..path.size - 1], right, down, x, y)
  }
}
