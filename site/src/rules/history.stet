// What Undo and Redo go through: the latest steps, and every drawer that New or Open has replaced.
import ./design { Design }

const most_steps = 200

// `past` and `future` are both in order of time, and the design that's open comes between them.
pub type History { past: List<Design>, future: List<Design>, kept: List<Design> }

pub fn History.new() -> History { History { past: [], future: [], kept: [] } }

pub fn History.can_undo(self) -> Bool { not @past.is_empty() }
pub fn History.can_redo(self) -> Bool { not @future.is_empty() }

// From now on, no change puts this design out of Undo's reach.
pub fn History.keep(edit self, design: Design) {
  claim @kept.has(design) and every earlier in old @kept { @kept.has(earlier) }
  claim @past == old @past and @future == old @future

  if not @kept.has(design) { @kept.push(design) }
}

// Adds a step for a change to `before`.
pub fn History.record(edit self, take before: Design) {
  claim @past.last() == before and @future.is_empty()
  claim @kept == old @kept and every design in @kept { @past.has(design) }

  @future.clear()
  @past.push(before)
  if @past.size > most_steps { @past.remove_range(0, @past.size - most_steps) }

  // Those that have just been dropped, from either end, go before the oldest step.
  for design in reverse @kept {
    if not @past.has(design) { @past.insert(0, design) }
  }
}

// These two only move along the designs that there are, and return false at the last one.
pub fn History.undo(edit self, edit open: Design) -> Bool {
  claim result == old @can_undo() and @past.size == max(old @past.size - 1, 0)
  claim @past + [open] + @future == old @past + [old open] + old @future and @kept == old @kept

  earlier = @past.pop() else return false
  @future.insert(0, replace(edit open, earlier))
  true
}

pub fn History.redo(edit self, edit open: Design) -> Bool {
  claim result == old @can_redo() and @future.size == max(old @future.size - 1, 0)
  claim @past + [open] + @future == old @past + [old open] + old @future and @kept == old @kept

  if @future.is_empty() { return false }
  @past.push(replace(edit open, @future.remove(0)))
  true
}
