# Drawer Divider Maker

This page plans dividers for a cluttered drawer. It grows compartments round the owner's things,
turns their walls into slotted strips that lock together, and prints full-size templates for those.
It runs in the browser, with no server.

## Running it

The page is written in Stet. Its tests also need Chromium and Python 3.

    stet run --watch                  # serves it at http://127.0.0.1:8080
    stet prove --thorough             # proves the claims
    stet test --thorough --scripts    # runs the tests
    stet release                      # writes the site to site/dist

### From a drawer to its templates

These steps begin at a first visit, where the dividers are 3 mm thick, 50 mm high and framed.

1. Choose **New**, and then **Empty drawer**.
2. Enter the drawer's inside width of 300, depth of 400 and height of 60 mm.
3. Click **Forks**, **Knives** and **Spoons** on the shelf, and then **Done**. The list now gives
   Spoons 108 × 393 mm, Knives 86 × 393 mm and Forks 93 × 393 mm.
4. Go to **Cut**. The cut list has six strips, of 2194 mm in all. A, C, E and F are 399 mm long, and
   B and D are 299 mm.
5. Click **Print the templates**, and print at 100% on A4 or Letter. They take four sheets. Tape
   each strip's two parts together at their dashed lines.
6. Cut the strips out, and lower them in by their letters, as **Assemble** shows.

To correct a thing's size, choose its compartment. Drag a thing to the middle of a compartment to
share it, or to an edge, a divider or a wall for one of its own. The **Move** menu does that from
the keyboard, and **Arrange for me** searches for a layout that fits. The Cut step also has an SVG
for a laser cutter, and **Lay out on boards** shows what to buy and what to cut from each board.

## What's proved

These rules are proved for every design, mostly on `plan_for` in site/src/rules/plan.stet. The
proofs are about numbers, and assume that the code returns without overflowing.

- **Every crossing has exactly one upper slot and one lower slot, in matching positions.** So does
  every place where one strip ends in another, and there are no other slots. The earlier strip has
  the upper slot. A strip's slots are wholly within it, and at least 5 mm apart before the fit
  widens each by up to 0.4 mm.
- **Each compartment holds its things, after the dividers' thickness is subtracted.** Every group of
  things has a compartment of at least 20 mm each way, and no strip stands on its floor. There's
  floor for every single thing or stack. In any number of rows, they lie at least 2 mm apart, with
  finger room on each side of the group.
- **A thing or a stack that's taller than the drawer, less any liner, is always flagged,** and
  nothing else is flagged as too tall. If the page offers to unstack it or lay it on its side, the
  drawer then closes over it. It keeps its measurements and count, though it may then need more
  floor than there is.
- **Every compartment is walled in** on all four sides, by strips, or by the drawer itself if
  there's no frame. Every strip is as thick as the board, and parallel ones never collide.
- **Every end of a strip is at the drawer's wall or in a slot, or the strip is listed for glue.**
  It's listed only if it starts against another's face, where a third strip's slot is in the way.
- **Every strip that can slide off by itself is listed, and no other is.** With no frame, that's one
  whose ends are both at the drawer's walls, that no strip crosses, and that one or more strips end
  in, all from the same side. A strip that's glued to it counts as ending in it.
- **A set that's said to fit goes into the drawer.** It's 1 mm smaller each way. Its strips are as
  high as she chose, or the drawer's height less the liner and 3 mm, whichever is lower. There's a
  template for each of them, and there are none for a set that doesn't fit.
- **A liner changes no compartment, no strip's length and no slot's place along it.** The size to
  cut it is 1 mm smaller than the drawer each way, and there's no such size for a liner of 0.
- **Each template's outline goes round just the wood that the plan keeps,** with every slot widened
  by the fit. Strips that are cut to those outlines never get in each other's way, in place or as
  they're lowered in order.
- **All of every strip is given a place on the sheets.** Each part is on the paper, and clear of the
  others.
- **In a layout on boards, every strip is on exactly one board,** whole, within the margins, and at
  least the kerf plus 1 mm from every other. No board is empty. A board's room is its size less both
  margins, and never under 0. With the switch on, a set that has templates gets its boards unless a
  strip is too long or too high for that room, and just those are flagged.
- **The boards' settings change no compartment and no strip,** and so no template.
- **A strip that a laser cuts from a board's SVG is exactly its template,** once a square beam has
  burned half the kerf on each side of the line. No line runs off the board, or burns another strip.
- **A search replaces her arrangement only with one that fits, or is closer to fitting.**
- **When the page places a new compartment, the set fits if it would in any place that's tried,**
  turned or not.
- **No change, Undo or Redo drops a replaced drawer from the history,** and after any change Undo
  reaches it.

## What's only tested

The proofs leave these to the tests:

- A group asks for no more floor than it needs.
- A tall thing's remedy is offered, and both it and the milder warning allow for a liner.
- A search works out how nearly a layout fits, keeps all of her things, and ignores the boards.
- A new compartment is added, and the places that are tried include those in the Move menu.
- New and Open put the replaced drawer in the history.
- Typed lengths are read, and numbers are turned into warnings, drawings, printed pages and files.

The next section's rules rest on tests too. Most have examples, and these have more:

- Generated moves never lose a thing, lose a label except to another, or leave a drawer that can't
  be read back.
- Generated designs check turns, rows, sliding, and that a warning's figures bear it out. A lone
  pair of facing dividers needs glue only if no places would part them. A search finds room for
  alike things in a drawer that just takes their grid. The boards' lanes match a slow model.
- The laser's files for generated designs, and the sheets for a few large ones, are compared with
  shapes that are worked out afresh from where the strips stand.
- In Chromium, the scripts in test/ print twelve drawers to PDF, click every control straight from a
  field, and emulate forced colors.

The number of compartments is checked as one is added and as a drawer is opened. That no letter in
the key hides another is checked on every call, and they move or shrink until it's so.

## The other rules

### Compartments

- A thing counts as a rectangle. With N rows, a group's things may lie end to end up to N times the
  length of the longest, plus 2 mm between rows. The longest go first, and Turn turns the whole
  block. A search may change a group's rows, as it may turn it.
- A new compartment has 1 row, even for a thing that leaves others. A whole compartment keeps its
  rows when it's moved, or when other things join its own, and those lie the way that its own do.
- What's moved to an edge or into an empty space keeps its turn, unless turning brings the set
  closer to fitting. An empty space takes the rows of what goes in, and stays Snug, Fair or Roomy.
- When a whole compartment, or its only thing, goes into one that has no label, its label goes with
  it. One that has a label keeps its own.
- A click on the shelf, "Your own thing" or "Empty space" adds a compartment, and the others keep
  their order, turn and rows. If no place fits, it's still added, and warned of. One that's dragged
  from there goes where she drops it.
- Spare space is shared by lanes. A snug one takes no share, a fair one takes one and a roomy one
  three. A compartment still grows to match its neighbors, or if all of its row is snug.

### Strips and warnings

- Facing dividers within 30 mm are brought into line if there's room, and become one crossing strip.
  If their slots would run together and no nudge parts them, one stops short, and the page says to
  glue it.
- A set that fits gets one warning for its strips that have no joint, and one for those that can
  slide off. Each offers a frame, which stays her choice, and neither holds back the templates. The
  search prefers sets that get neither. The kitchen and desk examples come with a frame.
- Less than 3 mm over a thing gets a milder warning, "A close shave". A thing that's too tall
  doesn't hold back the templates, but its warning is printed with them.
- Each glued end is named at the step where it first touches the other strip.
- Each sheet prints at full size, and each sheet, board, total and row of the cut list is whole on a
  page.
- On a strip under 10 mm high, the letters on its template and in the laser's files shrink to stay
  on its wood.

### The liner

- A liner lies over the whole floor, and doesn't go up the walls. A thickness of 0 means none. The
  drawer's height is from the bare floor, and stays as she typed it.
- Her things lie on it, so both warnings about height, and their remedies, allow for it.
- The cut list's last total is the size to cut it. A liner has no template, takes no room on the
  boards, and isn't drawn.

### The boards

- Strips run along a board's length, and are never turned or flipped. They lie in lanes from the top
  left margin, the kerf plus 1 mm apart. The longest go first, with ties in letter order, each in
  the first lane on any board that has room. An exact fit counts.
- The cut list gives each strip's board. The boards are drawn after it, with their letters listed
  under them, and aren't printed at full size.
- If a board is too short or too narrow, every step warns of it, and the cut list and the templates
  stay. A set that doesn't fit the drawer, or has no strips, gets no boards and neither warning.
- While the switch is on, there's an SVG for each board and no single one, even if there are no
  boards. Its red lines run half the kerf outside the wood, with square corners, exact to 0.05 mm.
- Those downloads are disabled unless the kerf is under the slot width, and at most twice the
  margin. The screen says which is wrong, and the layout stays.
- Switching off keeps the four lengths. Changing the switch or a length doesn't disturb a search
  that's running.

### Fields and the screen

- Inches are shown to two decimals. They get three in a warning that would otherwise hide the
  difference, and for a kerf that isn't whole sixteenths.
- A click or a tap straight from a field takes what she typed, and then does what she clicked, even
  if a note or a warning moves that control. If the entry removes or disables it, nothing is done.
- With forced colors, as in high contrast, the Arrange step draws the strips and the drawer's walls
  in the color of text, with a gap between a frame and the walls. That's only on the screen.

### Saving and Undo

- The liner, and the boards' switch and lengths, are saved and undone with the drawer, and "Empty
  drawer" keeps them. Changing one makes an example her own work.
- An example, or a drawer that was saved before these settings existed, has 1 row in each
  compartment, no liner and the switch off. Its board is 600 × 300 mm, with a margin of 5 mm and a
  kerf of 0.2 mm.
- The browser keeps one drawer. New and Open ask before they replace it, unless it has no
  compartments or is just as an example comes, apart from its unit. If it can't be read, the page
  says so and shows an example.
- Undo goes back through the last 200 steps, and then through any other drawer that New or Open
  replaced. That includes one that she undid past before making a change. A reload or a change in
  another tab ends all of that.

## Limits

- Stet's pages are experimental. This one has been tried only in Chromium, and nobody has yet cut a
  set from its templates.
- A drawer can have up to 40 compartments, each with from 1 to 24 rows. A liner is from 0 to 10 mm
  thick, and can leave strips as low as 2 mm.
- Every divider runs right across the area that it divides, so there are no L-shaped compartments or
  pinwheels.
- Lengths are kept to 0.1 mm. A stack is added up from those, so one that's really up to 1.2 mm too
  tall may get only the milder warning.
- The search is random, and can miss an arrangement that would fit. It often does in a nearly full
  drawer of 16 or more compartments.
- A row that's all snug may share its spare space unevenly.
- Facing dividers can stay out of line where three columns meet. Only the two that crowd each other
  are nudged, with any in line with them, so a set may need glue that moving more would avoid.
  That's acceptable, since it's warned of.
- Strips that could only slide along with a listed one aren't named, so gluing just the listed ones
  may not be enough.
- With the loose fit, as little as 4.6 mm of board is left between two slots, which is enough.
- The single SVG makes no allowance for a laser's kerf. A board's SVG allows for the kerf that the
  page shows, but a round beam leaves a slot's inner corners slightly rounded.
- Where there are no strips there's no cut list, and so no size for the liner.
- On the very lowest strips the letters are too small to read, though the cut list gives the same
  ones. In a large drawer with many tiny compartments, some of the key's letters are very small too.
- The note about cut-down strips has only two decimals of an inch, so it can seem to give the height
  that she chose.
- A browser that's killed can lose its last minute of changes.
- A shelf's tile that's dragged away, and let go back on that same tile, still adds its thing, even
  after Escape.
- Typing 559 over a width of 560 and pressing Up leaves 559.
- Delete removes the compartment even while its Move menu is open.

## The code

site/src/rules/ has the rules, with no vars or views.

- A `design` is what's saved. It has a `layout` of `group`s of `thing`s, and the `stock` board that
  she buys. `edits` changes it, `arrange` searches, `fitting` measures a shortfall, and `history`
  serves Undo.
- `partition` measures a layout, and `alignment` tidies it. `building` and `strips` merge its
  segments into strips, `joints` slots them, and `plan` ties it together.
- `templates` has each strip's outline, and `sheets` splits those into parts on paper. `boards` lays
  them out on the stock, `laser` allows for the kerf, and `laser_files` writes both kinds of SVG.
  `key` and `scene` are drawings, and `units` and `phrases` have the shared words.
- `walls`, `clearance`, `ends`, `polygons` and proofs/ never run. They hold the claims' words and
  the longer proofs.

site/src/ has the state, and site/src/views/ has what shows it. Each .tests file is beside its code,
and the shared helpers are in pages.tests, rules/samples.tests and rules/reading.tests.

The page uses Stet's look, widgets, data table and drag helper, but leaves these out:

- `Sortable` orders a list, and a drop here picks a place in two dimensions.
- extra/zoomable would clash with dragging, and its buttons would cover the end of a thin board.
- extra/undo can forget a replaced drawer.
- extra/panes and the combobox aren't needed, since the panels have a fixed width and the shelf is
  short.
