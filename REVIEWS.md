# Reviews

## 2027-01-09, at 4f8d26c

**What I tried.** I drove the page in Chromium with a mouse, a finger and the keys: leaving a field
half done, undoing and redoing, two tabs, a zoomed plate, a drag off the plate, full storage, the
sheet as it prints, and a part with 60 corners and 12 points, where no step took a second.

I checked 1,000 random layouts against statics of my own. Every one passed, failed or was too close
just as it should. Loads and shifts agreed to 1%, but for two failing layouts with loads of over 30
times the force. On 1,500 layouts that pass, I kept every choice of pieces, and no kept stop changed.

### Bugs, worst first

**1. On a touch screen, what's typed under the plate is lost if the next tap is on the plate.**

- Input: with a finger, at 390 or 1200 px, open the hanger. Tap P1, tap Tolerance, and type 100. With
  no Enter, tap P2 or the bare plate. Open the setup sheet.
- Right: P1 has ±100, and the caution that dirt uses 71% of it. That's what Enter gives. A mouse click
  on the plate keeps the entry too, and so does a tap on the Dirt tab.
- Seen: the entry is dropped without a word. The sheet says "Passes", with no tolerance and no
  caution. A point's Name and a stop's "From corner" are lost in the same way. A page test shows it
  too, with `add_touch_screen`, `type` and then `finger_down`.

**2. Aim and a new clamp say that there's no room, where a lean fits and passes.**

- Input: a part with corners (125, 83), (195, 83), (195, 157) and (125, 157). Stops at (187, 157) in
  J9, (180, 83) in I4, and (125, 149) in F8. With the Clamp tool, click the top edge at (171, 157).
  Or have the clamp there in J10 with no lean, which fails, and press Aim.
- Right: the clamp gets a lean that passes, as README.md says of both. With the slider at −25° it fits
  in J10, and passes with 165, 255 and 42 N and no caution.
- Seen: both say "The clamp would have no room, or no free hole within reach", and change nothing.
  The green for a new clamp leaves that place out. It was so at 75 of 8,634 random places where some
  lean would press all three stops.

**3. Moving a corner by the arrow keys walks a point to measure along a slanted edge.**

- Input: on the opening bracket, add a point on the long slope at (145.3, 132.7). With the Outline
  tool, select corner 5 at (170, 108), and press Right and then Down, ten times over. That takes it to
  (180, 98), so the edge is longer and on the same line as before.
- Right: the point is still where it was, to the nearest millimeter. Dragging the corner to the same
  place leaves it at (145.4, 132.6).
- Seen: it's at (141.1, 136.9), 6 mm away, with no warning, and the sheet prints that. Stops drift too.
  On the gusset, pressing Right 20 times on corner 2 leaves stop 2 about 7 mm from where typing an X
  of 270 does.

**4. Redoing a stop's removal can leave a tick on another stop.**

- Input: on the opening bracket, remove stop 1, and Undo. Open the bracket from Examples. Keep stop 2,
  which is at (190, 56), and Redo.
- Right: no stop is ticked, since README.md says that redoing a removal clears the ticks.
- Seen: "Keep stop 2" is still ticked, and now keeps the stop at (60, 146).

### For the owner to decide

**A layout that passes can lift off a stop, though it's set just as the sheet asks.** The margin is
for errors along an edge, as you specified. But "within 0.4 mm" also allows errors across it, and
those turn the part when two stops are close together. Should the margin cover them, or the sheet ask
for less?

- Take a strip with corners (100, 100), (220, 100), (220, 130) and (100, 130), a bore at (160, 112),
  A on the left end and B on the bottom. Its suggestion has stops at (100, 122), (100, 108) and
  (160, 100), and the clamp at (178, 130), pushing at 225°. It passes with 20, 51 and 71 N, and no caution.
- Set stop 1 at X = 99.6, stop 2 at X = 100.4 and stop 3 at Y = 99.6. By my sums the part then sits
  3.3° askew, and stop 1 would have to pull 2 N, or 5 N with the clamp at 226°. Only the feeler gauge
  would tell her. Of 206 random layouts that pass, 16 could lift off a stop in this way.

**With pieces kept, the search can do far worse than the layout on the plate.** README.md allows that.
Should the plate's own places be among those that it tries? Of 22,500 searches from layouts that pass
with no caution, 216 had a first suggestion with over 1.5 times the plate's worst shift, 125 had one
with a caution, and 6 found nothing, all on one part.

- Take a part from (69, 98) to (251, 142), with a point at (69, 112) and a bore at (160, 120). Stops
  are at (219, 98) in K4, (81, 98) in E4 and (69, 104) in C5, and the clamp is at (251, 131) in O8,
  leaning 15°. Keep all but stop 1. The only suggestion has a worst shift of 546.0 µm, and the plate
  has 70.7.

**Earlier jobs counts each version of a job toward its 20.** I made three jobs, and went back and forth
between two of them 19 times, with a change each time. The third was dropped without a word, and the
list held ten alike entries for each of the others. Should a job's newer version replace its older?

**A kept stop on a rough edge gets no suggestions at all,** and the page says why. The last ticket
didn't ask for that, but SPEC.md's rule on rough edges supports it.

**On a phone 360 px wide, the Setup sheet button runs off the screen,** and the page is 378 px wide.
