# Reviews

## 2027-01-09, at 97d930b

I drove the built page in Chromium with a mouse, keys and touch. That covered half-typed fields, odd
lengths in both units, 150 random drags with Undo and searches, two tabs, Back, full storage, and
files that were cut short, doubled, nested or opened twice. I made PDFs in dark mode and of 254
sheets, and timed 40 full compartments, where the slowest search took 1.6 s. On 118 random designs
with liners and kerfs, I checked the floor that things get, the tall ones' warnings, the cut list's
slots and the area inside each laser line against sums of my own. No proved rule failed.

### Bugs, worst first

**1. Undo loses a replaced drawer that the page said it could bring back.**
- Input: in the kitchen example, label the forks "Mine". Choose New, "Workshop drawer" and Replace.
  Hold the Up key in Drawer width until it goes from 450 to 650, which takes a few seconds. Then
  press Undo until it's disabled.
- Right: her kitchen comes back. She agreed to Replace on the words "Undo can bring yours back until
  the page is reloaded", and README.md names only a reload or another tab as the end of that.
- Seen: Undo stops after 200 presses, at the workshop example. Her drawer is nowhere in the
  browser's storage, and nothing warned her.

**2. A thing from the shelf is put where it doesn't fit, although there's a place where it does.**
- Input: an empty drawer of 400 × 300 mm, with no frame, 3 mm board and 6 mm of finger room. Click
  Rolling pin, Spice jars and Whisk, in that order.
- Right: a set that fits, since the page chose the place. Moving just the whisk "Along the front"
  gives one.
- Seen: "This arrangement is 3 mm too wide for the drawer.", which holds back the templates. It
  happened in 7 of 400 drawers of 400 × 450 mm that were filled at random from a shelf.

**3. Facing dividers 23 mm apart aren't brought into line, although there's room.**
- Input: a drawer of 450 × 410 mm, with no frame, 3 mm board and 6 mm of finger room. It has three
  columns of two, at the shelf's sizes and unturned: Stapler behind Scissors, Pens behind Stapler,
  and Pencils behind Pencils.
- Right: one strip of 449 mm right across, by README.md's rule for dividers within 30 mm. With the
  back row from 192 to 194 mm deep, all six compartments have what they need.
- Seen: the back row is 178, 201 and 201 mm deep, and there are two strips, of 168 and 284 mm. The
  set still holds its things and goes together.

**4. In inches, the note says that strips are cut down to the height that she chose.**
- Input: in the kitchen example, make the drawer 41 mm high, switch to inches, and enter 1 1/2 for
  the dividers' height.
- Right: "1.496 in". README.md gives three decimals to a warning where two would hide the difference.
- Seen: "They're cut down to 1.50 in, so that the drawer closes."

### For the owner to decide

- **Should strips that slide together be named?** With no frame, make three columns of empty spaces.
  The left is Fair behind Roomy, the middle is Roomy behind Fair, and the right is whole. The warning
  names C alone, as the rule says. But if she glues just C, then by the plan nothing stops A, D and C
  from sliding to the right as one, off B.
- **Should a compartment keep its rows when it goes into an empty space?** Twelve spice jars in 3
  rows fit beside a Spare in a framed drawer of 400 × 450 mm. After Move, "In with" and "Spare" they
  have 1 row, and are 181 mm too wide. README.md says that it "keeps its rows when it's moved".
- **Should a row that's all snug share its spare space evenly?** Four snug empty spaces side by side
  in that drawer came out 172, 96, 58 and 58 mm wide.
- **Should a length that can't be read be explained as that?** In inches, a thickness of "0,125" gets
  "has to be from 0.02 to 0.78 in", although it's in that range and "0,12" is taken. Widths of
  "22-3/8" and "22⅜" are blamed on the range too.
- **Is 0.1 mm fine enough for a kerf?** 0.15 becomes 0.2, which makes each slot 0.05 mm too narrow.
  The Exact fit has no play to take that up.
- **Should a paper template have its own letter on the wood?** It's only in the caption, which she
  cuts away. The letters that stay on a strip are those of other strips.
- **Are the gaps that README.md names acceptable?** A liner in a drawer with no strips gets no size.
  On 2 mm strips the slots' letters are 0.8 mm high. With 36 narrow compartments at the back of a
  1500 mm drawer, the key's smallest letters are 5 pixels high. The search didn't miss in 90 tries
  on the examples' things.

## 2027-01-09, a second look, at 60d9c42

I drove the built page in Chromium, where the first review hadn't. I tried clicking straight from a
field, double clicks, keys inside menus and lists, odd names, blocked storage, high contrast, and
printing from each step and with a toast, a tooltip or the help open. After 161 random runs of
drags, edits and Undo, the page was always just as a reload drew it. I compared the spare space in
500 random layouts with a model of my own, gave the search drawers with a known answer, and timed
40 staggered compartments, where an edit took at most 0.6 s. I found no wrong template, no lost work
and no panic. The bugs below are all small, and the first review's four haven't been fixed yet.

### Bugs, worst first

**1. A click is ignored if the length that she has just typed cuts the strips down.**
- Input: in the kitchen example, at the Cut step, type 80 for the dividers' height. Without pressing
  Enter, click "Print the templates".
- Right: the height is taken and the print dialog opens, as happens with 60.
- Seen: the height is taken and the note appears, but nothing is printed until she clicks again. The
  same goes for "SVG for a laser cutter" and for the frame's switch, which stays on. So it does for
  the shelf's Ladle, which isn't added, after she types a drawer height of 52.

**2. In high contrast, the Arrange step shows no dividers and no drawer.**
- Input: open the kitchen example with forced colors on, light or dark, as Windows' contrast themes
  set them. I used Chromium's emulation of that.
- Right: the dividers and the drawer's walls can be seen, since they're what she's arranging, and
  she's told to drop things on them.
- Seen: the things and their labels float on a blank page, above the drawer's handle. Only the
  selected compartment, or the target of a drag, has an outline. The key and the templates are fine.

**3. The Up key can leave a typed length as it was.**
- Input: in the kitchen example, type 559 over the drawer's width of 560. Press Up, and then Tab.
- Right: 560, just as typing 600 and pressing Up gives 601.
- Seen: the field stays at 559, and the drawer becomes 559 mm wide.

### For the owner to decide

- **Should a stack be added up before its things are rounded to 0.1 mm?** In inches, make the kitchen
  drawer 2 3/8 high, and the knives 24 of 0.1 each. That's 2.4 in, which is too tall. The page says
  "The stack is 2.36 in tall", and gives only "A close shave", with "0.01 in to spare". The error
  can't pass 1.2 mm, so such a stack always gets at least that milder warning.
- **Is the search good enough for a full drawer?** README.md says that it can miss. Thirty things of
  90 × 60 mm, each in its own compartment, fit an unframed drawer of 458 × 533 mm as 6 by 5, with
  10 mm to spare each way. From a single row, 11 presses in turn found no fit, and the page advises
  her to try again or take something out. With the same room to spare, one press found a fit for 12
  things in 5 of 6 tries, for 16 in 2, and for 20 in none.
- **Should the instructions say where a strip with no slots stands?** Three empty spaces in a row,
  with no frame, give "It runs back to front. Stand it in place." for both strips. Neither that step
  nor the printout gives a distance, so she has to work it out from the list at the Arrange step.
- **Should the order of assembly be printed with the templates?** It isn't, and the Assemble step has
  no Print button. The browser's own Print does give it there, with stray "Play" and "Next" buttons.
- **Should Delete work while the Move menu is open?** It removes the compartment, with no message.
  Undo brings it back.
