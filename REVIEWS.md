# Reviews

## 2027-01-09, at 97d930b

I drove the built page in Chromium with a mouse, keys and touch. That covered half-typed fields, odd
lengths in both units, 150 random drags with Undo and searches, two tabs, Back, full storage, and
files that were cut short, doubled, nested or opened twice. I made PDFs in dark mode and of 254
sheets, and timed 40 full compartments, where the slowest search took 1.6 s. On 118 random designs
with liners and kerfs, I checked the floor that things get, the tall ones' warnings, the cut list's
slots and the area inside each laser line against sums of my own. No proved rule failed.

### Bugs, worst first

**1. Undo loses a replaced drawer that the page said it could bring back.**
- Input: in the kitchen example, label the forks "Mine". Choose New, "Workshop drawer" and Replace.
  Hold the Up key in Drawer width until it goes from 450 to 650, which takes a few seconds. Then
  press Undo until it's disabled.
- Right: her kitchen comes back. She agreed to Replace on the words "Undo can bring yours back until
  the page is reloaded", and README.md names only a reload or another tab as the end of that.
- Seen: Undo stops after 200 presses, at the workshop example. Her drawer is nowhere in the
  browser's storage, and nothing warned her.

**2. A thing from the shelf is put where it doesn't fit, although there's a place where it does.**
- Input: an empty drawer of 400 × 300 mm, with no frame, 3 mm board and 6 mm of finger room. Click
  Rolling pin, Spice jars and Whisk, in that order.
- Right: a set that fits, since the page chose the place. Moving just the whisk "Along the front"
  gives one.
- Seen: "This arrangement is 3 mm too wide for the drawer.", which holds back the templates. It
  happened in 7 of 400 drawers of 400 × 450 mm that were filled at random from a shelf.

**3. Facing dividers 23 mm apart aren't brought into line, although there's room.**
- Input: a drawer of 450 × 410 mm, with no frame, 3 mm board and 6 mm of finger room. It has three
  columns of two, at the shelf's sizes and unturned: Stapler behind Scissors, Pens behind Stapler,
  and Pencils behind Pencils.
- Right: one strip of 449 mm right across, by README.md's rule for dividers within 30 mm. With the
  back row from 192 to 194 mm deep, all six compartments have what they need.
- Seen: the back row is 178, 201 and 201 mm deep, and there are two strips, of 168 and 284 mm. The
  set still holds its things and goes together.

**4. In inches, the note says that strips are cut down to the height that she chose.**
- Input: in the kitchen example, make the drawer 41 mm high, switch to inches, and enter 1 1/2 for
  the dividers' height.
- Right: "1.496 in". README.md gives three decimals to a warning where two would hide the difference.
- Seen: "They're cut down to 1.50 in, so that the drawer closes."

### For the owner to decide

- **Should strips that slide together be named?** With no frame, make three columns of empty spaces.
  The left is Fair behind Roomy, the middle is Roomy behind Fair, and the right is whole. The warning
  names C alone, as the rule says. But if she glues just C, then by the plan nothing stops A, D and C
  from sliding to the right as one, off B.
- **Should a compartment keep its rows when it goes into an empty space?** Twelve spice jars in 3
  rows fit beside a Spare in a framed drawer of 400 × 450 mm. After Move, "In with" and "Spare" they
  have 1 row, and are 181 mm too wide. README.md says that it "keeps its rows when it's moved".
- **Should a row that's all snug share its spare space evenly?** Four snug empty spaces side by side
  in that drawer came out 172, 96, 58 and 58 mm wide.
- **Should a length that can't be read be explained as that?** In inches, a thickness of "0,125" gets
  "has to be from 0.02 to 0.78 in", although it's in that range and "0,12" is taken. Widths of
  "22-3/8" and "22⅜" are blamed on the range too.
- **Is 0.1 mm fine enough for a kerf?** 0.15 becomes 0.2, which makes each slot 0.05 mm too narrow.
  The Exact fit has no play to take that up.
- **Should a paper template have its own letter on the wood?** It's only in the caption, which she
  cuts away. The letters that stay on a strip are those of other strips.
- **Are the gaps that README.md names acceptable?** A liner in a drawer with no strips gets no size.
  On 2 mm strips the slots' letters are 0.8 mm high. With 36 narrow compartments at the back of a
  1500 mm drawer, the key's smallest letters are 5 pixels high. The search didn't miss in 90 tries
  on the examples' things.
