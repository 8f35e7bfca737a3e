// Where the strips' letters go on the small plan that says which is which.
import ./geometry { Point }
import ./plan { Plan }
import ./strips { Strip }
import ./templates { Template }

// A letter that's `em` high, on a disc that has its middle on the strip.
pub data Label { middle: Point, em: Int }

pub fn disc_radius(em: Int) -> Int { em * 4 / 5 }

fn Label.covers(self, other: Label) -> Bool {
  reach = disc_radius(@em) + disc_radius(other.em)
  (@middle.x - other.middle.x).abs() <= reach and (@middle.y - other.middle.y).abs() <= reach
}

// Letters of this size look the same on the screen, whatever the drawer's size is.
pub fn full_em(plan: Plan) -> Int { max(plan.bounds.x.length(), plan.bounds.y.length()) / 22 }

// A letter moves along its strip to keep clear of the others, and shrinks if that isn't enough.
pub fn labels_for(plan: Plan, templates: [Template]) -> List<Label> {
  // Every strip has a letter, and none hides another.
  claim result.size == templates.size
  claim every i, label in result {
    every j, other in result { i == j or not label.covers(other) }
  }

  // This ends, since strips don't share a middle and the crowded letters are smaller each time.
  var ems = List.filled(templates.size, full_em(plan))
  loop {
    labels = placed(plan, templates, ems)
    are_crowded = List.filled_by(labels.size, i => is_crowded(labels, i))
    if not are_crowded.has(true) { return labels }
    ems = List.filled_by(ems.size, i => if are_crowded[i] { ems[i] * 9 / 10 } else { ems[i] })
  }
}

fn is_crowded(labels: [Label], index: Size) -> Bool {
  proved require index < labels.size
  claim result == any j, other in labels { j != index and labels[index].covers(other) }

  for j, other in labels {
    if j != index and labels[index].covers(other) { return true }
  }

  false
}

// Each letter takes the first free place on its strip, or the best place if none is free.
fn placed(plan: Plan, templates: [Template], ems: [Int]) -> List<Label> {
  claim result.size == templates.size

  var labels = List<Label>()
  for i, template in templates {
    choices = places_along(template, disc_radius(ems[i]))
      .map(along => Label { middle: point_on(plan.slotted_strips[i].strip, along), em: ems[i] })
    free = choices.first_where(choice => not labels.any(other => choice.covers(other)))
    labels.push(free else choices[0])
  }

  labels
}

// The best come first. They keep away from the joints, where a letter could be either strip's.
fn places_along(template: Template, radius: Int) -> List<Int> {
  step = 2 * radius + 1
  var places: List<Int> = [template.label_x()]
  for stretch in template.stretches() {
    for away in 0..(stretch.length() / 2 + radius) / step {
      places.extend([stretch.middle() + away * step, stretch.middle() - away * step])
    }
  }

  places
}

fn point_on(strip: Strip, along: Int) -> Point {
  (run, across) = (strip.span().from + along, strip.edge().middle())
  if strip.runs == :x { Point { x: run, y: across } } else { Point { x: across, y: run } }
}
