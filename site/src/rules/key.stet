// Where the strips' letters go on the small plan that says which is which.
import ./geometry { Point, Rect, Span }
import ./plan { Plan }
import ./strips { Strip }
import ./templates { Template }

// `em` is the size of the letters. Each is on a disc, which has its middle on the strip.
pub data Key { em: Int, middles: List<Point> }

pub fn disc_radius(em: Int) -> Int { em * 4 / 5 }

// Discs of this radius at these points don't cover each other.
fn are_clear(a: Point, b: Point, radius: Int) -> Bool {
  (a.x - b.x).abs() > 2 * radius or (a.y - b.y).abs() > 2 * radius
}

spec fn is_legible(key: Key) -> Bool {
  every i, middle in key.middles {
    every earlier in 0..i { are_clear(middle, key.middles[earlier], disc_radius(key.em)) }
  }
}

// Letters of this size look the same on the screen, whatever the drawer's size is.
pub fn full_em(plan: Plan) -> Int { max(plan.bounds.x.length(), plan.bounds.y.length()) / 22 }

pub fn key_for(plan: Plan, templates: [Template]) -> Key {
  // Every strip has a letter, and none hides another.
  claim result.middles.size == templates.size
  claim is_legible(result)

  middles =
    List.filled_by(templates.size, i => point_on(plan.parts[i].strip, templates[i].label_x()))
  Key { em: full_em(plan), middles }
}

fn point_on(strip: Strip, along: Int) -> Point {
  (run, across) = (strip.span().from + along, strip.edge().middle())
  if strip.runs == :x { Point { x: run, y: across } } else { Point { x: across, y: run } }
}
