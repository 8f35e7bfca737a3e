// A design as text, for the browser's storage and for files.
import json { Json }
import ./design { Design, Drawer, most_compartments }

data Mark { drawer: Drawer }
Mark is Json

pub fn write(design: Design) -> Text {
  json.encode_deep(design) catch _ { panic("a layout is never deeper than it has compartments") }
}

// The text may have been changed by hand, so this also checks what the edits take for granted.
pub fn read(text: Str) -> Design? {
  // Every field has a default, so any object at all would otherwise read as an empty drawer.
  _ = try json.try_decode<Mark>(text)
  design = try json.try_decode<Design>(text)
  ids = design.ids()
  has_sound_ids = Set.of(ids).size == ids.size and ids.all(id => u32.of(id) is not none)
  if has_sound_ids and design.groups().size <= most_compartments { design } else { none }
}
