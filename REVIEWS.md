# Reviews

## 2027-01-09, of f8d6c79

I found one bug, in the split into flights. Nothing that I tried lost a saved plan or gave unsafe
waypoints.

Places are (east, south), in meters. **The meadow** is the plan in case 1 of the return height's
ticket. It has the example's camera and drone, all spots at 40 m, the launch point at (100, 400),
and an area from (350, 420) to (670, 500). Its one level block runs east–west, from (300, 400) to
(720, 520), at 100 m, with overlaps of 70% and 60%.

### What I tried

All of it was on the built page, in Chromium.

- 450 random plans, with hills, cliffs, following blocks, ceilings and return heights. A separate
  model flew the 419 downloads, and checked the 30 m, the ceiling, the greatest heights, the times,
  and which flights are named as raised or dipping. It recounted the coverage of 139. All agreed.
- The ticket's cases 1 to 6, a flight that ends over the launch point, and 9,666 photographs.
- Odd entries (`150.5`, `8,8`, `120 m`, blanks), and entries left in a field while clicking elsewhere.
- Opening a file twice, or one that's cut short or out of range. Undoing an Open, and 205 undos.
- Two tabs, full storage, a killed browser, and about 1,000 random clicks, drags and keys.

### Bug: a flight doesn't always take as many passes as fit

README.md says that "each flight takes as many as fit". It allows that this isn't always the fewest
flights, but in both plans below the first flight has room for every pass, and takes just one.

**The waypoints are refused for a plan that fits one battery.** Take the meadow, with the launch
point at (1500, 460), and the spot at (780, 460) at 300 m.

- With the usual battery, it's one flight, A1–3, of 8:32, and is ready.
- Set a battery of 12 minutes, landing with 28%. The page says "A flight may take 8:38", so the right
  answer is that same flight.
- It gives three flights: A1 in 6:20, A2 in 10:31 and A3 in 6:20. It says "1 pass is too much for a
  battery. Launch closer, or shorten the block", and no waypoints download.

**A return height brings it out on an ordinary slope.** Take the ticket's case 5, which is the ramp
with a following block. Put the launch point at (1200, 460), and set a return height of 120 m and
one battery of 10 minutes.

- Landing with 21%, it's one flight, A1–3, of 7:37, and is ready.
- Landing with 22%, a flight may take 7:48, so the right answer is that same flight.
- It gives A1 in 5:11 and A2–3 in 5:45, and says "The flights need 2 batteries, and you have 1."

### For the owner to decide

These look deliberate, or README.md names them, but each could hurt a user.

1. **Waypoints that break the agreed return height still download.** In the meadow, put the spots at
   200 m east at 100 m, and set a return height of 60 m. The file comes home at 90 m. The panel names
   the flight, but the download's warning says only that the plan "isn't ready to fly", as it does
   for a small gap, and the file has no sign of it. This is README.md's open question.
2. **Playback doesn't show a level trip's climb or descent.** In the meadow, with a return height of
   500 m, the drone climbs over its last photograph from 4:09 to 6:22. At 6:22, playback already has
   it 219 m toward home. A trip that dips does wait there. The ticket says that playback uses the
   trip home, and README.md doesn't mention the difference.
3. **A narrow part of the area can go unphotographed in a ready plan.** Give the meadow's area an arm
   from 451 to 459 m south, out to 1,500 m east, as for a levee. It's still "100%" and "Ready",
   though some 730 m of the arm is in no photograph. README.md calls this a sliver.
4. **A plan can freeze the page for a minute, at every visit.** Take the example, with the spots up
   to 800 m east at 0 m and the rest at 300 m, the launch point at (900, 500), and a 2.5 mm lens. Fly
   one level block over the whole site, at 50 m, with both overlaps at 93%. Opening it took 60 s,
   and reloading 72 s. An earlier ticket chose to have no limit on work.
5. **A block's edge can be given another number than was typed, with no message.** In the example,
   move block A east by typing a west edge of 1000, and then an east edge of 1400. It runs from 860
   to 1400. The field does show the 860.
