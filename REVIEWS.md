# Reviews

Bugs 1 and 3 of the review at 4f8d26c have since been fixed, and so have bugs 1 and 2 of the one at
5498405. A layout that can lift off a stop when it's set as the sheet asks now gets a caution.

## 2027-01-09, at 4f8d26c

**What I tried.** I drove the page in Chromium with a mouse, a finger and the keys: leaving a field
half done, undoing and redoing, two tabs, a zoomed plate, a drag off the plate, full storage, the
sheet as it prints, and a part with 60 corners and 12 points, where no step took a second.

I checked 1,000 random layouts against statics of my own. Every one passed, failed or was too close
just as it should. Loads and shifts agreed to 1%, but for two failing layouts with loads of over 30
times the force. On 1,500 layouts that pass, I kept every choice of pieces, and no kept stop changed.

### Bugs, worst first

**1. On a touch screen, what's typed under the plate is lost if the next tap is on the plate.**

- Input: with a finger, at 390 or 1200 px, open the hanger. Tap P1, tap Tolerance, and type 100. With
  no Enter, tap P2 or the bare plate. Open the setup sheet.
- Right: P1 has ±100, and the caution that dirt uses 71% of it. That's what Enter gives. A mouse click
  on the plate keeps the entry too, and so does a tap on the Dirt tab.
- Seen: the entry is dropped without a word. The sheet says "Passes", with no tolerance and no
  caution. A point's Name and a stop's "From corner" are lost in the same way. A page test shows it
  too, with `add_touch_screen`, `type` and then `finger_down`.

**2. Aim and a new clamp say that there's no room, where a lean fits and passes.**

- Input: a part with corners (125, 83), (195, 83), (195, 157) and (125, 157). Stops at (187, 157) in
  J9, (180, 83) in I4, and (125, 149) in F8. With the Clamp tool, click the top edge at (171, 157).
  Or have the clamp there in J10 with no lean, which fails, and press Aim.
- Right: the clamp gets a lean that passes, as README.md says of both. With the slider at −25° it fits
  in J10, and passes with 165, 255 and 42 N and no caution.
- Seen: both say "The clamp would have no room, or no free hole within reach", and change nothing.
  The green for a new clamp leaves that place out. It was so at 75 of 8,634 random places where some
  lean would press all three stops.

**3. Moving a corner by the arrow keys walks a point to measure along a slanted edge.**

- Input: on the opening bracket, add a point on the long slope at (145.3, 132.7). With the Outline
  tool, select corner 5 at (170, 108), and press Right and then Down, ten times over. That takes it to
  (180, 98), so the edge is longer and on the same line as before.
- Right: the point is still where it was, to the nearest millimeter. Dragging the corner to the same
  place leaves it at (145.4, 132.6).
- Seen: it's at (141.1, 136.9), 6 mm away, with no warning, and the sheet prints that. Stops drift too.
  On the gusset, pressing Right 20 times on corner 2 leaves stop 2 about 7 mm from where typing an X
  of 270 does.

**4. Redoing a stop's removal can leave a tick on another stop.**

- Input: on the opening bracket, remove stop 1, and Undo. Open the bracket from Examples. Keep stop 2,
  which is at (190, 56), and Redo.
- Right: no stop is ticked, since README.md says that redoing a removal clears the ticks.
- Seen: "Keep stop 2" is still ticked, and now keeps the stop at (60, 146).

### For the owner to decide

**A layout that passes can lift off a stop, though it's set just as the sheet asks.** The margin is
for errors along an edge, as you specified. But "within 0.4 mm" also allows errors across it, and
those turn the part when two stops are close together. Should the margin cover them, or the sheet ask
for less?

- Take a strip with corners (100, 100), (220, 100), (220, 130) and (100, 130), a bore at (160, 112),
  A on the left end and B on the bottom. Its suggestion has stops at (100, 122), (100, 108) and
  (160, 100), and the clamp at (178, 130), pushing at 225°. It passes with 20, 51 and 71 N, and no caution.
- Set stop 1 at X = 99.6, stop 2 at X = 100.4 and stop 3 at Y = 99.6. By my sums the part then sits
  3.3° askew, and stop 1 would have to pull 2 N, or 5 N with the clamp at 226°. Only the feeler gauge
  would tell her. Of 206 random layouts that pass, 16 could lift off a stop in this way.

**With pieces kept, the search can do far worse than the layout on the plate.** README.md allows that.
Should the plate's own places be among those that it tries? Of 22,500 searches from layouts that pass
with no caution, 216 had a first suggestion with over 1.5 times the plate's worst shift, 125 had one
with a caution, and 6 found nothing, all on one part.

- Take a part from (69, 98) to (251, 142), with a point at (69, 112) and a bore at (160, 120). Stops
  are at (219, 98) in K4, (81, 98) in E4 and (69, 104) in C5, and the clamp is at (251, 131) in O8,
  leaning 15°. Keep all but stop 1. The only suggestion has a worst shift of 546.0 µm, and the plate
  has 70.7.

**Earlier jobs counts each version of a job toward its 20.** I made three jobs, and went back and forth
between two of them 19 times, with a change each time. The third was dropped without a word, and the
list held ten alike entries for each of the others. Should a job's newer version replace its older?

**A kept stop on a rough edge gets no suggestions at all,** and the page says why. The last ticket
didn't ask for that, but SPEC.md's rule on rough edges supports it.

**On a phone 360 px wide, the Setup sheet button runs off the screen,** and the page is 378 px wide.

## 2027-01-09, at 5498405

No code has changed since the review above, so this one looks where that one didn't.

**What I tried.** I drove the released page in Chromium, with a mouse and an emulated touch screen:
pinching with each tool, tapping beside a piece, drawing on a phone, the Add buttons, splitting an
edge, keys under a dialog, and a sheet of two pages. I also ran 1,170 random steps, with reloads.
Damaged files were all refused. Parts that are round, tiny or as large as the plate took under half a
second to search, and stops whose lines all but meet broke nothing. On 600 random parts, I compared the
suggestions with the best of 12,000 random layouts each, as judged by the page's own rules.

### Bugs, worst first

**1. With a finger, adding a point beside another selects the old one, which then gets the entries.**

- Input: with a finger, at 390 px, open the hanger and give P1 a tolerance of 300. With the Measure
  tool, tap (88, 96), which is 8 mm from P1. Type a Tolerance of 1000, and press Enter.
- Right: the new P4 is selected and gets the 1000, and P1 keeps its 300. That's what a mouse gives.
- Seen: P4 is added, but the selection jumps to P1 when the finger lifts. P1's tolerance becomes 1000,
  and P4 has none. It's so from 7 to 14 mm away at 390 px, and from 7 to 9 mm at 1200 px, though I
  didn't see it at 820 px. Beside a stop or the clamp, the selection can jump to that piece.

**2. Pinching to zoom changes the job, unless the Move tool is in hand.**

- Input: at 390 px, open the hanger. Pick a tool, put two fingers at (140, 80) and (190, 125), and
  spread them to twice as far apart.
- Right: the plate zooms and the job stays as it is, as with the Move tool.
- Seen: nothing zooms. Rough marks the base as rough, and clears the mark on the lower slope without a
  word. Datum makes both those edges A, and the layout fails. Outline moves the whole part by (25, 23),
  and Measure adds a bore. Each is saved. At 820 and 1200 px, each of these tools changes the job too.
- While a part is being drawn, a pinch does nothing. After the Zoom in button, neither one finger nor
  two can pan, so most of the plate is out of reach.

**3. A click on a suggestion can put a different layout on the plate.**

- Input: with a mouse, open the hanger and Suggestions. Select P1, and type a Tolerance of 1000. With
  no Enter, click Layout 2, which says "Stops in D3, L5, B6" and "Worst shift 70.7 µm".
- Right: the plate gets the layout that was clicked, or else stays as it is while the list changes.
- Seen: it gets stops in F3, C7 and B4, with a worst shift of 294.5 µm. That layout wasn't on the
  screen when the button went down. It passes, and nothing says that it isn't the one she picked.

**4. Add a stop can put datum A's two stops side by side.**

- Input: on the opening bracket, mark the base as A, remove stop 2, and press Add a stop.
- Right: it goes near the far end from stop 1, which is at (100, 56), since README.md says that "those
  two are far apart". At (221, 56), the worst shift is 93.9 µm.
- Seen: it goes at (83, 56), 17 mm from stop 1 on an edge of 184 mm. The worst shift is 498.8 µm.

### For the owner to decide

**One loose tolerance can make the suggestions much worse for every other point.** That follows from
your rule of keeping the highest Used figure low. Should the worst shift decide, once Used is well
under 25%? Give the hanger's P1 a tolerance of 1000. The plate uses 8%, with a worst shift of 70.7 µm.
The suggestions use 5%, but their worst shifts are 191.7, 294.5 and 356.5 µm. They were 67.5, 70.7 and
70.7 before.

**With nothing kept, the search can find no layout for a plain part.** README.md allows that. It was so
for 10 of the 588 parts on which random tries found one, and 6 of those had one with no caution.
All 10 were 40 mm wide or less. Should it try harder before it gives up?

- Take a part from (145, 65) to (175, 175), with A on the bottom, B on the left, and a point at
  (172, 65) with a tolerance of 400. Stops at (165, 65) in H3, (149, 65) in G3 and (145, 104) in G6
  pass, with the clamp at (175, 118) in K8, leaning 40°. Suggestions says "No layout was found", even
  with that layout on the plate.

**Add the clamp ignores the green.** Remove the hanger's clamp, and pick the Clamp tool, which shows
green. Add the clamp puts it at (112, 70), beside stop 1, and the part "can lift off every stop". The
bracket does the same. Should the button use a green place when there is one?

**Adding a corner moves a stop or a point that's near it, without a word,** though the part's shape is
the same. On the hanger, Split the next edge at corner 8 takes stop 3 from (52, 96) to (52, 100). At
corner 4, it takes P3 from (268, 146) to (268, 145). The sheet then prints those. Should the page say so?

**On a phone, a corner that's 20 mm from the first one finishes the outline.** At 390 px, tapping
(100, 100), (220, 100), (220, 120) and (100, 120) gives a triangle. Should it have to be nearer?

**Undo just after an outline is finished takes back the whole part,** and not its last corner. Redo
brings it back, but after a reload it's gone, and Earlier jobs doesn't have it. Should it be kept there?

**A sheet's second page has no part name and no "Do not use".** The bracket needs two pages once it has
five points. With 12 that are over their tolerances, the second has all the places, the shifts and the
lines to sign. Should each page have the name and the stamp?

**Under Dirt, the figures on the plate cover each other** for points that are 20 mm apart in a row.
The table has them all.
