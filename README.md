# Drawer Divider Maker

A planner that grows compartments round the things in a drawer, and turns the walls into slotted
strips that lock together. It runs in the browser with no server, and keeps the drawer there.

1. **Arrange.** Measure the drawer, add things, and choose each to correct its size. Drag a thing to
   the middle of a compartment to share it, or to an edge, a divider or a wall for one of its own.
   The Move menu does that from the keyboard, and *Arrange for me* searches for a layout that fits.
2. **Cut.** Print full-size templates on A4 or Letter, follow the cut list, or download an SVG.
3. **Assemble.** Lower the strips in by their letters, as the model shows.

It's written in Stet, whose pages are experimental. It has been tried only in Chromium, and nobody
has yet cut a set from its templates.

    stet run --watch                  # serves it
    stet prove --thorough             # proves the claims
    stet test --thorough --scripts    # runs the tests, some of them in Chromium
    stet release                      # writes the site to site/dist

## The rules that it keeps

These are proved for every design. Most are claims on `plan_for`, in site/src/rules/plan.stet.

- **Every crossing has exactly one upper slot and one lower slot, in matching positions.** So does
  every place where one strip ends in another, and there are no other slots. The earlier strip has
  the upper slot, so at a joint there's no wood in the way, in place or as a strip is lowered.
- **Each compartment holds its things, after the dividers' thickness is subtracted.** Every group
  has a compartment, where its things lie without overlapping and with finger room to the walls. No
  strip stands on any of that floor.
- **A thing or a stack that's taller than the drawer is always flagged,** and nothing else is flagged
  as too tall.
- A plan that's said to fit is inside the drawer, and its strips are lower than the drawer. There's a
  template for each strip of such a plan, with its slots where the plan has them, and there are none
  for a plan that doesn't fit.

The proofs are about the plan's numbers, and assume that the code returns without overflowing. The
rest is only tested:

- On generated layouts: that every compartment is walled in, that parallel strips never collide, that
  the slots in a strip are well apart, that the outlines have the right notches, that all of every
  strip is on the paper, and that no series of moves loses a thing.
- On examples: the sharing of spare space, lining dividers up, the search, units and saving.
- In the page: the figures, warnings and drawings that it shows, dragging, and the printed scale.

The search is random, and can miss an arrangement that would fit.

## Where the brief was silent

- Every divider runs right across the part of the drawer that it divides, so there are no L-shaped
  compartments or pinwheels. There can be up to 40.
- A thing counts as a rectangle. Things in a group are 2 mm apart, finger room is on each side of the
  group, and no compartment is under 20 mm.
- Spare space is shared by lanes: a snug one takes no share, a fair one takes one and a roomy one
  three. A compartment still grows to match its neighbors, or if all of its row is snug.
- Facing dividers within 30 mm are brought into line if there's room, and become one crossing strip.
  If their slots would run together and neither can move, one stops short, and the page says to glue
  it. It also points out a strip that has no joint, and offers a frame.
- The set is 1 mm smaller than the drawer each way, and at least 3 mm lower.
- Less than 3 mm over a thing gets a milder warning. A thing that's too tall doesn't hold back the
  templates, since the strips are still right, but its warning is printed with them.
- Lengths are kept to 0.1 mm. The SVG makes no allowance for a laser's kerf.

## The code

- site/src/rules/ has no vars or views. A `design` has a `layout` of `group`s. `partition` measures
  it, `alignment` tidies it, `strips` and `joints` make the parts, and `plan` ties those together.
  `templates`, `sheets` and `scene` are what's drawn from a plan.
- site/src/ has the state, and site/src/views/ has what shows it.

It uses Stet's look, icons, tabs, menus, dialog, toasts, tooltips, shortcuts, file button, undo,
data table and the drag helper from extra/sortable. These parts were left:

- `Sortable` itself, since a drop here picks a place in two dimensions and not in a list.
- extra/zoomable, since dragging on the drawer moves things, and the whole drawer is always in view.
- extra/panes, since the side panels are forms of a fixed width, and stack up on a phone.
- The combobox, since the shelf is short enough to show as pictures.
