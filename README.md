# Drawer Divider Maker

A planner that grows compartments round the things in a drawer, and turns the walls into slotted
strips that lock together. It runs in the browser with no server, and keeps the drawer there.

1. **Arrange.** Measure the drawer, add things, and choose each to correct its size. Drag a thing to
   the middle of a compartment to share it, or to an edge, a divider or a wall for one of its own.
   The Move menu does that from the keyboard, and *Arrange for me* searches for a layout that fits.
2. **Cut.** Print full-size templates on A4 or Letter, follow the cut list, or download an SVG.
   *Lay out on boards* shows how many boards to buy and what to cut from each.
3. **Assemble.** Lower the strips in by their letters, as the model shows.

It's written in Stet, whose pages are experimental. It has been tried only in Chromium, and nobody
has yet cut a set from its templates.

    stet run --watch                  # serves it
    stet prove --thorough             # proves the claims
    stet test --thorough --scripts    # runs the tests, which need Chromium and Python 3
    stet release                      # writes the site to site/dist

## The rules that it keeps

These are proved for every design, however many compartments it has. Most are claims on `plan_for`,
in site/src/rules/plan.stet.

- **Every crossing has exactly one upper slot and one lower slot, in matching positions.** So does
  every place where one strip ends in another, and there are no other slots. The earlier strip has
  the upper slot.
- **Each compartment holds its things, after the dividers' thickness is subtracted.** Every group
  has a compartment, and no strip stands on any of its floor. There's floor for every single thing,
  or every stack. With any number of rows, they lie at least 2 mm apart, with finger room to the
  walls (group.stet). That a group asks for no more floor than it needs is only tested.
- **A thing or a stack that's taller than the drawer, less any liner, is always flagged,** and
  nothing else is flagged as too tall. A stack is added up from lengths that were rounded to 0.1 mm,
  so one that's really up to 1.2 mm too tall may get only the milder warning.
- **Every compartment is walled in,** on all four sides, by strips or by the drawer itself if there's
  no frame. Every strip is as thick as the board, and parallel ones never collide. A strip's slots
  are wholly within it, and at least 5 mm apart before the fit widens each by up to 0.4 mm.
- **Every end of a strip is at the drawer's wall or in a slot, or the strip is listed for glue.**
  It's listed only if it starts against another's face, where a third strip's slot is in the way.
- **Every strip that can slide off by itself is listed, and no other is.** With no frame, that's one
  whose ends are both at the drawer's walls, that no strip crosses, and that one or more strips end
  in, all from the same side. A strip that's glued to it counts as ending in it. Strips that could
  only slide along with a listed one aren't named, so gluing just the listed ones may not be enough.
- **A set that's said to fit is 1 mm smaller than the drawer each way, and at least 3 mm lower as
  it stands on any liner.** There's a template for each of its strips, and there are none for a set
  that doesn't fit.
- **A liner changes no compartment, no strip's length and no slot's place along it** (cutting.stet).
  The size to cut it is 1 mm smaller than the drawer each way, and there's none for a liner of 0
  (design.stet).
- **Each outline goes round just the wood that the plan keeps,** with every slot widened by the fit.
  Strips that are cut to those outlines never get in each other's way, in place or as they're
  lowered in order (cutting.stet).
- **All of every strip is given a place on the sheets.** Each piece is on the paper and clear of the
  others (sheets.stet).
- **In a layout on boards, every strip is on exactly one board,** whole, within the margins, and at
  least the kerf plus 1 mm from every other. No board is empty. With the switch on, a set that has
  strips gets its boards unless one is too long or too high for the room, and just those are
  flagged (boards.stet). Which lane each strip goes in is only tested.
- **A strip that a laser cuts from a board's SVG is exactly its template,** once the beam has burned
  half the kerf on each side of the line. No line runs off the board, or burns another strip
  (laser.stet, cutting.stet). The proof takes the beam to be square, and as wide as the kerf that the
  page shows. A round one leaves a slot's inner corners slightly rounded. The single SVG makes no
  allowance for the kerf, so this isn't true of it.
- **The boards' settings change no compartment and no strip,** and so no template (cutting.stet).
  That they don't change what a search finds is only tested.
- **If the page offers to unstack a tall thing or lay it on its side, the drawer then closes over
  it,** and it keeps its measurements and count (thing.stet). It may then need more floor than there
  is. That the offer is made, and that it and the milder warning allow for a liner, is only tested.
- **A search replaces her arrangement only with one that fits, or is closer to fitting**
  (arrange.stet). Working out whether they fit, and how nearly, is only tested. So is that the new
  arrangement still has all of her things.
- **When the page places a new compartment, the set fits if it would in any place that's tried,**
  turned or not (arrange.stet). That those include each place of its own that the Move menu offers
  is only tested. So is that it's added, and that the others are left alone.
- **No change, Undo or Redo drops a replaced drawer from the history,** and after any change Undo
  reaches it (history.stet). That New and Open put it there is only tested.

The proofs are about numbers, and assume that the code returns without overflowing. Reading the
lengths that she types is only tested. So is turning the numbers into warnings, drawings, printed
pages and files:

- The laser cutter's files are read back for generated designs of up to 40 compartments. Each line,
  less any kerf, is compared with a shape that's worked out afresh from where the strips stand.
- So are the printed sheets, in the page, for a few large designs, the longest and lowest strips and
  each fit. That covers their overlaps, joining lines and slot letters.
- test/print.py makes PDFs of twelve drawers in Chromium, on A4 and Letter. Each sheet has to be at
  full size, and each sheet, board, total and row of the cut list has to be whole on a page.
- The cut list, the warnings, the instructions and the drawings are read back on examples. For the
  cut list, the boards and the warning about glue, those include large designs.

These are only tested as well:

- On generated moves: that no series of them loses a thing, or a label except to another, or leaves
  a drawer that can't be read back, and that what's moved has the right turn and rows.
- On generated designs: that each glued end is named at the step where it first touches the other
  strip, that a lone pair of facing dividers needs glue only if no places would part them, that the
  warning about sliding names just the strips that can be pushed off, and that a warning's figures
  bear it out in either unit.
- On generated designs and boards, with ties and exact fits: that each strip lies just where a slow
  model of the rule for lanes puts it.
- On generated counts and sizes: that alike things make a grid of their rows, and that a search
  finds room for them alone in a drawer that just takes such a grid.
- On examples: that a group asks for no more than finger room round its things, how things of
  different sizes share a lane, the sharing of spare space, lining dividers up, which order is
  chosen for assembly, the search, dragging, units, saving, the question before New or Open, and
  that letters stay on the lowest strips.
- In Chromium, by test/clicks.py: that each button, switch and thing in the drawer gets a click or
  a tap that's made straight from a field, as notes and warnings come and go.
- In Chromium's emulation of forced colors, by test/contrast.py: that the strips and the walls show.

The limit of 40 compartments is checked at run time, as one is added and as a drawer is opened. That
no letter in the key hides another is checked on every call, and they move or shrink until it's so.
In a large drawer with many tiny compartments, some can end up very small. The search is random, and
can miss an arrangement that would fit. It often does in a nearly full drawer of 16 or more
compartments.

Three small faults stay as they are:

- A shelf's tile that's dragged away, and let go back on that same tile, still adds its thing, even
  after Escape.
- Typing 559 over a width of 560 and pressing Up leaves 559.
- Delete removes the compartment even while its Move menu is open.

## Where the brief was silent

- Every divider runs right across the part of the drawer that it divides, so there are no L-shaped
  compartments or pinwheels. There can be up to 40.
- A thing counts as a rectangle. Things in a group are 2 mm apart, finger room is on each side of the
  group, and no compartment is under 20 mm.
- A compartment has from 1 to 24 rows. With N, things may lie end to end up to N times the length of
  the longest, plus 2 mm between rows. The longest go first, and Turn turns the whole block.
- A new compartment has 1 row, even for a thing that leaves another, and so has each in a drawer
  that was saved before there were rows. It keeps its rows when it's moved, or when other things
  join its own. A search may change them, as it may turn a group.
- What goes into an empty space lies as it does after a move to an edge. A whole compartment keeps
  its rows, and a thing that leaves others has 1. Either keeps its turn, unless turning brings the
  set closer to fitting. The space stays Snug, Fair or Roomy. A thing that joins others lies the
  way that they do.
- A click on the shelf, "Your own thing" or "Empty space" puts the new compartment in a place that
  fits. The others keep their order, turn and rows. If no place fits, it's still added, and warned
  of. One that's dragged from there goes where she drops it.
- When a whole compartment goes into one that has no label, its label goes with it. So it does when
  its only thing is moved. One that has a label keeps its own.
- Spare space is shared by lanes: a snug one takes no share, a fair one takes one and a roomy one
  three. A compartment still grows to match its neighbors, or if all of its row is snug. A row
  that's all snug may share its spare space unevenly.
- Facing dividers within 30 mm are brought into line if there's room, and become one crossing strip.
  But they can stay out of line where three columns meet. If their slots would run together and no
  nudge parts them, one stops short, and the page says to glue it. Only the two that crowd each
  other are nudged, with any in line with them. The glue that remains is acceptable, since it's
  warned of, even where moving more dividers would avoid it.
- With the loose fit, as little as 4.6 mm of board is left between two slots, and that's enough.
- The single SVG makes no allowance for a laser's kerf. Each board's does.
- A set that fits gets one warning for its strips that have no joint, and one for those that can
  slide off. Each offers a frame, which stays her choice, and neither holds back the templates. The
  search prefers sets that get neither. The kitchen and desk examples come with a frame.
- The set is 1 mm smaller than the drawer each way, and at least 3 mm lower, counting any liner.
- Less than 3 mm over a thing gets a milder warning. A thing that's too tall doesn't hold back the
  templates, since the strips are still right, but its warning is printed with them.
- Lengths are kept to 0.1 mm. Inches are shown to two decimals, or to three in a warning that would
  otherwise hide the difference. The note about cut-down strips has only two, so it can seem to give
  the height that she chose.
- A click or a tap straight from a field takes what she typed, and then does what she clicked, even
  if a note or a warning moves that control. If the entry removes or disables it, nothing is done.
- With forced colors, as in high contrast, the Arrange step draws the strips and the drawer's walls
  in the color of text, with a gap between a frame and the walls. That's only on the screen.
- The browser keeps one drawer. New and Open ask before they replace it, unless it has no
  compartments or is just as an example comes, apart from its unit. A browser that's killed can lose
  its last minute of changes.
- Undo goes back through the last 200 steps, and then through any other drawer that New or Open
  replaced. That includes one that she undid past before making a change. A reload or a change in
  another tab ends all of that.
- If the drawer in the browser can't be read, the page says so and shows an example.

## A liner

- A liner is from 0 to 10 mm thick, and 0 means none. It's one of the drawer's measurements, so it's
  saved and can be undone, and "Empty drawer" keeps it. An example, or a drawer that was saved
  earlier, has none. The drawer's height is from the bare floor, and stays as she typed it.
- It lies over the whole floor, and doesn't go up the walls. The strips are as high as she chose, or
  the drawer's height less the liner and 3 mm, whichever is lower. That can be as little as 2 mm.
  It changes no compartment, no strip's length and no slot's place.
- Her things lie on it too. The ticket names only the strips, but a thing that stops the drawer
  closing always has to be flagged. So "Too tall", "A close shave" and their remedies all go by the
  drawer's height less the liner.
- With a liner, the cut list's last total is the size to cut it, 1 mm smaller than the drawer each
  way. It has no template, takes no room on the boards, and isn't drawn. Where there are no strips
  there's no cut list, and so no such total.
- On a strip under 10 mm high, the letters on its template and in the laser's files shrink to stay
  on its wood. On the very lowest they're too small to read, and the cut list gives the same letters.

## Laying out on boards

- The switch and its four lengths are part of the drawer, so they're saved and can be undone, and an
  example with any of them changed counts as her work. Switching off keeps the lengths, and "Empty
  drawer" keeps all five. An example, or a drawer that was saved earlier, has the switch off, with a
  board of 600 × 300 mm, a margin of 5 mm and a kerf of 0.2 mm.
- They never change a compartment, a strip, a paper template or what a search finds, even while the
  search is running.
- In inches, a kerf that isn't whole sixteenths shows three decimals.
- Strips run along the board's length, and are never turned or flipped. They lie in lanes from the
  top left margin, the kerf plus 1 mm apart. The longest go first, with ties in letter order, each
  in the first lane on any board that has room. An exact fit counts.
- The cut list gives each strip's board. The boards are drawn after it, and printed whole, but not at
  full size. Each has its letters listed under it too, since on a large board they can be tiny.
- A board's room is its size less both margins, and never under 0. If that's too short or too narrow
  for a strip, every step warns of it, and there are no boards. The cut list and the templates stay.
  A set that doesn't fit the drawer, or has no strips, gets no boards and neither warning.
- While the switch is on, there's an SVG for each board and no single one, even if there are no
  boards. Its red lines run half the kerf outside the wood, with square corners, exact to 0.05 mm.
- Those downloads are disabled unless the kerf is under the slot width, and at most twice the
  margin. The screen says which is wrong, and the layout stays.

## The code

- site/src/rules/ has no vars or views. A `design` has a `layout` of `group`s. `partition` measures
  it, `alignment` tidies it, `building`, `strips` and `joints` make the parts, and `plan` ties those
  together. `templates`, `sheets`, `key` and `scene` are what's drawn from a plan. `boards` lays the
  templates out on the `stock` that she buys, and `laser` writes each board's file. `history` has
  the designs that Undo and Redo go through.
- `walls`, `clearance`, `ends`, `polygons`, `cutting` and rules/proofs/ never run. They define the
  words that the claims use, and hold the longer proofs.
- site/src/ has the state, and site/src/views/ has what shows it. `clicking` passes on a click whose
  control was moved by what she had typed.

It uses Stet's look, icons, tabs, menus, dialog, toasts, tooltips, shortcuts, file button, data
table and the drag helper from extra/sortable. These parts were left:

- `Sortable` itself, since a drop here picks a place in two dimensions and not in a list.
- extra/zoomable, since dragging on the drawer moves things, and the whole drawer is always in view.
  On a board's drawing, its buttons would cover the end of a thin lath, and it's no help on paper.
- extra/undo, since it forgets its oldest step and what Redo had, even if that's a replaced drawer.
- extra/panes, since the side panels are forms of a fixed width, and stack up on a phone.
- The combobox, since the shelf is short enough to show as pictures.
