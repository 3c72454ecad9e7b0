# Reviews

## 2027-01-09, of f8d6c79

I found one bug, in the split into flights. Nothing that I tried lost a saved plan or gave unsafe
waypoints.

Places are (east, south), in meters. **The meadow** is the plan in case 1 of the return height's
ticket. It has the example's camera and drone, all spots at 40 m, the launch point at (100, 400),
and an area from (350, 420) to (670, 500). Its one level block runs east–west, from (300, 400) to
(720, 520), at 100 m, with overlaps of 70% and 60%.

### What I tried

All of it was on the built page, in Chromium.

- 450 random plans, with hills, cliffs, following blocks, ceilings and return heights. A separate
  model flew the 419 downloads, and checked the 30 m, the ceiling, the greatest heights, the times,
  and which flights are named as raised or dipping. It recounted the coverage of 139. All agreed.
- The ticket's cases 1 to 6, a flight that ends over the launch point, and 9,666 photographs.
- Odd entries (`150.5`, `8,8`, `120 m`, blanks), and entries left in a field while clicking elsewhere.
- Opening a file twice, or one that's cut short or out of range. Undoing an Open, and 205 undos.
- Two tabs, full storage, a killed browser, and about 1,000 random clicks, drags and keys.

### Bug: a flight doesn't always take as many passes as fit

README.md says that "each flight takes as many as fit". It allows that this isn't always the fewest
flights, but in both plans below the first flight has room for every pass, and takes just one.

**The waypoints are refused for a plan that fits one battery.** Take the meadow, with the launch
point at (1500, 460), and the spot at (780, 460) at 300 m.

- With the usual battery, it's one flight, A1–3, of 8:32, and is ready.
- Set a battery of 12 minutes, landing with 28%. The page says "A flight may take 8:38", so the right
  answer is that same flight.
- It gives three flights: A1 in 6:20, A2 in 10:31 and A3 in 6:20. It says "1 pass is too much for a
  battery. Launch closer, or shorten the block", and no waypoints download.

**A return height brings it out on an ordinary slope.** Take the ticket's case 5, which is the ramp
with a following block. Put the launch point at (1200, 460), and set a return height of 120 m and
one battery of 10 minutes.

- Landing with 21%, it's one flight, A1–3, of 7:37, and is ready.
- Landing with 22%, a flight may take 7:48, so the right answer is that same flight.
- It gives A1 in 5:11 and A2–3 in 5:45, and says "The flights need 2 batteries, and you have 1."

### For the owner to decide

These look deliberate, or README.md names them, but each could hurt a user.

1. **Waypoints that break the agreed return height still download.** In the meadow, put the spots at
   200 m east at 100 m, and set a return height of 60 m. The file comes home at 90 m. The panel names
   the flight, but the download's warning says only that the plan "isn't ready to fly", as it does
   for a small gap, and the file has no sign of it. This is README.md's open question.
2. **Playback doesn't show a level trip's climb or descent.** In the meadow, with a return height of
   500 m, the drone climbs over its last photograph from 4:09 to 6:22. At 6:22, playback already has
   it 219 m toward home. A trip that dips does wait there. The ticket says that playback uses the
   trip home, and README.md doesn't mention the difference.
3. **A narrow part of the area can go unphotographed in a ready plan.** Give the meadow's area an arm
   from 451 to 459 m south, out to 1,500 m east, as for a levee. It's still "100%" and "Ready",
   though some 730 m of the arm is in no photograph. README.md calls this a sliver.
4. **A plan can freeze the page for a minute, at every visit.** Take the example, with the spots up
   to 800 m east at 0 m and the rest at 300 m, the launch point at (900, 500), and a 2.5 mm lens. Fly
   one level block over the whole site, at 50 m, with both overlaps at 93%. Opening it took 60 s,
   and reloading 72 s. An earlier ticket chose to have no limit on work.
5. **A block's edge can be given another number than was typed, with no message.** In the example,
   move block A east by typing a west edge of 1000, and then an east edge of 1400. It runs from 860
   to 1400. The field does show the 860.

## 2027-01-09, a second review, of 5856cb0

I found two bugs, both on touch screens. I found no wrong figure. The code hasn't changed since the
review above, so its bug is still open.

### What I tried

All of it was on the built page, in Chromium. The touch screens were emulated, and not real devices.

- Pinching, swiping and flicking on a tablet and a phone, and windows from 320 to 1,400 pixels wide.
- 60 random hilly plans, many with crossed boundaries, or with blocks, markers and the launch point
  on the site's edge. A separate model checked the drawn gaps and counts at 24,000 spots, 720
  markers' counts, 114 blocks' overlaps or clearances, and the corners of about 4,000 footprints in
  playback. All agreed.
- The button that closes gaps, on 13 plans. It never took over 2 s.
- Builds of two earlier versions: their saved plans and files, and a tab of each that's left open
  beside today's. Blocked storage, and going Back after another tab's change. None of these harmed
  the saved plan.
- Entries such as `1,400` and `4,500`, and decimals in four other languages. Dragging off the map,
  zooming in the middle of a drag, held keys, reordering blocks by keyboard, and playing back 3,911
  photographs.

### Bug 1: a pinch can move a block, and saves it there

Take the example on a tablet of 820 × 1,180 pixels, with both blocks following the ground, so that
it's 100% covered and ready. Keep the Move tool, which the page opens with. Put one finger on open
ground at (700, 850), and then a second on block A at (700, 650). Spread them by 50 pixels each.

- The right answer is that the plan doesn't change, whether or not the map zooms. The same pinch
  zooms if both fingers are on open ground. It does nothing if the finger on the block lands first.
- The map doesn't zoom, and block A moves 98 m north, so that its north edge goes from 220 to 122.
  The plan is then 95.1% covered and isn't ready. Nothing says that a block was moved. Undo takes it
  back, but otherwise it's still there after a reload.

### Bug 2: on a phone that's held sideways, the page gets stuck on the map

Open the example at 844 × 390 pixels. The map is 528 pixels tall and fills the width, and the
figures, the verdict and all the settings are below it. Flick up from the toolbar to get to them.

- The right answer is that a finger can always scroll on to the settings, or back to the toolbar.
- Slow swipes stop short, once the toolbar has gone. A hard flick gets past the map. A moderate one
  (600 or 800 pixels a second) stops 133 or 193 pixels down, where only the map is on the screen.
- With only the map on the screen, no swipe scrolls either way, even at the edges, and a reload
  comes back to the same place. A swipe that starts on a block moves it instead: one moved block A
  260 m south, and that was saved, with Undo out of reach. Turning the phone upright frees the page.

### For the owner to decide

These look deliberate, or README.md names them, but each could hurt a user.

1. **The button that closes gaps will pay any price for a partial answer.** In the example, fly both
   blocks at 80 m, which is too low, and press it. The plan goes from 708 photographs in 4 flights
   to 9,948 in 28. It's 96.2% covered, and its blocks are still too low. README.md says only that
   the answer "may need more batteries".
2. **Backspace or Delete removes a block whose settings aren't showing, with no message.** Choose
   block A, open Equipment, and press Backspace outside a field. Delete does it behind the open Plan
   menu too. Undo brings the block back.
3. **On a zoomed map, the keys can move something that's out of sight.** Zoom in once on the example,
   and Tab to marker 6. The map doesn't pan to it, and an arrow key moves it unseen.
