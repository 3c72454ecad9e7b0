# Aerial Photo Overlap Planner

This is a web page for planning a drone survey of hilly ground. To make a map, every spot has to
appear in several photographs. But if a drone flies level, then over a hill each photograph takes in
less, and the overlap can run out. The page shows where that happens, helps you close the gaps, and
splits the work into flights that fit your batteries.

It has no server, and keeps one plan in the browser, which its tabs share and a crash doesn't lose.
It's written in Stet, whose pages are experimental, and it has been tried only in Chromium.

## A first plan

1. Run `stet run --watch` in this folder, and open http://127.0.0.1:8080. A first visit shows an
   example valley. Later, **Start from the example valley** in the **Plan** menu brings it back.

   The dashed line is the *area* to map, and the H is the *launch point*. A and B are *blocks*,
   which the drone covers in straight *passes*. The numbered squares are *markers* on the ground.
   The page says "85.8% of 55.5 ha covered", and red stripes show the gaps, which are on two hills.
   Its verdict is "7.8 ha is in too few photographs" and "Markers 3 and 5 are in too few
   photographs".
2. Under **Blocks**, choose block A and tick **Follow the ground**. The drone now rises over the
   northern hill, and 90.1% is covered.
3. Do the same for block B. Now 100% is covered, by 351 photographs, and the verdict is "Ready".
4. Open **Flights**. Each flight takes one battery, and you can choose one to watch it.

   | Flight | Greatest height above the ground | Passes | Time | Battery |
   |-|-|-|-|-|
   | 1 | 160 m | A1–7 | 16:06 | 74% |
   | 2 | 152 m | A8–9, B1–6 | 16:16 | 74% |
   | 3 | 143 m | B7–9 | 8:44 | 40% |
5. In the **Plan** menu, choose **Download the waypoints**. The file, waypoints.csv, begins:

   ```
   flight,action,pass,east_m,north_m,above_launch_m
   1,take off,,0,0,0.0
   1,fly to,,0,0,145.0
   1,photograph,A1,-600,340,145.0
   1,photograph,A1,-565,340,143.2
   ```

The drone flies straight from each row to the next. `flight` is the flight's number, and `action` is
take off, fly to, photograph or land. `pass` names a photograph's block and pass. The last three
columns are meters east of the launch point, north of it and above it. So this drone climbs 145 m,
flies to 600 m west and 340 m north, and starts photographing eastward as the ground falls away. The
file isn't in any drone's own format.

## Planning your own survey

1. Choose **Start from flat ground**, and enter your camera and batteries under **Equipment**.
2. Sketch the heights with the **Ground** tool, and drag the dashed line's corners round your area.
3. Draw blocks over it, lay markers, and drag the H to where you'll launch.
4. Point at any spot to see how many photographs it's in, and a view of it from the side. If it has
   its number and is a gap all the same, the page says why.
5. Close the gaps by hand, have a block follow the ground, or let the button raise the overlap.
6. Under **Flights**, set any **ceiling** or **return height**. Then download the waypoints, and
   save the plan as a file, from the **Plan** menu.

You can undo the last 200 changes, until the page is reloaded or another tab changes the plan. A
field that refuses an entry says what it takes. Everything can be done by keyboard, and **Help**
lists the keys. To publish the page, `stet release` writes it to site/dist.

On a touch screen, one finger works as the mouse does. Two on the map zoom it, up to 6 times, with
any tool and whatever they land on. A second finger, even beside the map, calls off whatever the
first was doing, and nothing changes the plan until all are lifted. A swipe outside the map scrolls
the page. The map is at least 96 pixels shorter than the window, so a window of 320 by 320 or more
always has a place for that, 44 pixels across.

## What's proved, in short

`stet prove` proves these for every plan. They're in site/src/rules/promises.stet and survey.stet.

- In a ready plan, every spot of the area is in enough photographs, and all of the 10 m square
  beside it is inside one photograph's frame.
- Every pass is in exactly one flight, whose estimate includes getting there and coming home.
- Waypoints that download stay under any ceiling, and keep 30 m above the ground except when they go
  straight up or down. Each of their flights' estimates fits a battery.
- In a ready plan, every flight comes home at the return height, if there is one.

Writing the waypoints to their file is only tested, and so is all that the page shows. Nothing has
been checked against a real flight. [The details](#whats-proved-and-whats-only-tested) come after
the rules.

## The rules

A plan is **Ready** when the area is covered, each marker is seen enough, each block is flown and
has its clearance, nothing is over the ceiling, each flight keeps to any return height, each flight
fits a battery, and there's a battery for each.

**No waypoints download** while a block has too little clearance, a block or a flight is over the
ceiling, or a flight is too long for a battery. The page names those blocks or flights. With only
other problems, they download with a warning. The plan itself can always be saved.

### Coverage

- The site is 1,600 m by 1,000 m, with heights from 0 to 300 m. A *spot* is a point on a 10 m grid,
  and its *square* is the 10 m one to its southeast. Between spots, the ground is blended from the
  four around it.
- **A spot is covered only when it appears in the required number of photographs at its own ground
  height,** and one photograph shows all four corners of its square. To appear, it has to be inside
  the frame, with no hill in the way. A line of sight that only touches the ground isn't blocked.
  A marker needs the same number of photographs, but has no square.
- A square belongs to the area if its spot is inside the dashed line, and a spot on the line's east
  or south side isn't. So that narrow parts are judged too, a square also belongs if some of the
  line is strictly inside it, unless it touches, by a side or a corner, a square whose spot is
  inside. Each is judged, counted and striped by its own spot.
- The button that closes gaps raises the overlap of blocks that have one within 30 m, up to 92%.

### Blocks

- **A block is level, or follows the ground.** New blocks are level, at a height above the launch
  point. A following block's photographs are at the same places on the map, and each is at the
  block's height above the ground straight under it, with that ground rounded down to a tenth of a
  meter. The drone flies a straight line from each to the next.
- A block is flown north–south or east–west, with the camera pointing straight down. Its photographs
  are spaced for flat ground that's the block's height below them. A level block shows the overlaps
  that are left over its own highest ground, and not over what's beside it. A following block shows
  none.
- A block is at least 20 m each way. A typed edge that's nearer than that to the opposite one, or
  past it, is refused with its limit. A grip that's dragged stops short.
- A plan holds 12 blocks, 40 markers and 10,000 photographs. A block that would go past that many
  photographs, or take them less than a meter apart, isn't flown, and the page says so.

### Heights

A *leg* is one straight line of a flight. A *trip* takes the drone from the launch point to a pass,
from one pass to the next, or home. On a trip it climbs straight up, flies level and comes straight
down, unless one of these rules changes that.

- **The drone keeps 30 m above all ground within 20 m sideways,** on level and sloping legs alike.
  A level block's *clearance* is measured from the highest ground in it or that near it. A following
  block's is the least along its passes, between photographs too. Trips climb to match. Going
  straight up and down at the launch point is the pilot's choice, and raises no problem.
- The 20 m errs on the safe side, since it's rounded outward to spots. A level block looks up to
  29 m past each edge, which is 41 m at a corner. A trip or a following pass looks up to 29 m each
  side of a line that runs along the grid, and further beside a slanting one or past its ends, but
  never more than 50 m.
- **A ceiling is 50 to 500 m above the ground straight below the drone,** and exactly at it is
  allowed. Each flight, and each block that's flown, shows its greatest height above the ground,
  rounded up to a meter. That's exact until it's rounded, except on a trip that slants across the
  grid, where it's measured from the lowest spots round the line and so errs on the safe side. A
  block that's over the ceiling is only reported, and is never lowered for you.
- **A trip that would go over the ceiling dips.** Its line is cut into steps of about 10 m, whose
  ends are rounded to the nearest meter. Each step is flown at the level trip's altitude, or at the
  ceiling above the step's lowest ground if that's less. The drone slopes down to a lower step and
  up from it, and goes straight down or up for any part that a slope would take within 30 m of the
  ground. Steps at one altitude are joined into longer legs, where those keep both rules too.
- If some step has no altitude that keeps both rules, or an end of the trip is over the ceiling,
  the trip is flown level and its flight is over the ceiling. No step fails unless two spots near
  it, within 100 m of each other, differ by more than the ceiling less 30 m.
- **A return height is 30 to 500 m above the launch point.** From its last photograph the drone goes
  straight up or down to that height, flies home level and comes straight down. No other trip
  changes. The 30 m and the ceiling outrank it, so the trip home is raised to the least height that
  keeps the 30 m, and dips if it's over the ceiling. Either way the page names the flight, and the
  plan isn't ready.

### Flights and their times

- **Every pass belongs to exactly one flight,** and they're flown in order. Each flight takes the
  longest run of the next passes that fits a battery, even if a shorter run wouldn't fit. If no run
  fits, the next pass gets a flight alone, which is marked as too long.
- **Each flight's estimate includes getting there and coming home,** by the same trips that its
  waypoints have, and all its climbing and descending. A battery lasts a set time, whatever the
  drone is doing, and there's no wind.
- On a pass, or between two, the drone slows down if the camera couldn't keep up.
- On a following pass, each leg takes the longest of its distance on the map, its rise or fall, and
  the camera's time per photograph. A leg's length is taken to the next millimeter, and their times
  are added and then rounded up once, to a second.
- A level trip takes its climbing and descending, and then its distance, each rounded up to a
  second. A dipping trip is timed like a following pass, without the camera. Either takes 5 seconds
  more for turning.

## Limits

**What a plan can miss**

- Ground between spots can be in fewer photographs than the spots are, or be hidden by a hill.
- A fringe of the area, up to one square deep, isn't judged where it touches a square whose spot is
  inside the dashed line. So a ready plan can miss ground that's up to 10 m from a covered square,
  or just over 14 m at a corner. Draw the line 15 m outside anything that has to be judged.

**Flying it**

- A plan has no ceiling or return height until you set one. With no ceiling, a trip climbs as high
  as its hills need.
- The page knows nothing of other drones. If you agree on a return height with pilots who launch
  from higher or lower ground, allow for the difference.
- A download's warning says only that the plan isn't ready, and the file has no sign of why. Read
  the verdict, since a trip home may be off its return height.
- A trip never goes round anything. Beside a cliff that's taller than the ceiling less 30 m, it may
  have no route, and then the launch point or the block has to move.
- Waypoints' heights are from the ground at the launch point, rounded down to a tenth of a meter. On
  a slope, a drone that measures from where it stands can be up to that much higher than planned.
- Taking the longest run each time isn't always the fewest flights possible, so try the blocks in
  another order if you're a battery short.

**Using the page**

- The button that closes gaps can miss an answer that you could find by hand, and pays any price for
  a partial one. With the example's blocks too low, at 80 m, it goes from 708 photographs in 4
  flights to 9,948 in 28, and still leaves gaps. It moves the photographs, so a following block's
  clearance and greatest height can change.
- Playback spreads a level trip's climb and descent over its whole line, so it shows the drone on
  its way while it would still be climbing.
- Open and "Start from…" don't ask first. They replace the one plan, in every tab, and after a
  reload only a saved file can bring it back.
- Outside a field, Backspace or Delete removes what's selected with no message, even if its settings
  aren't showing. On a zoomed map, the arrow keys can move something that's out of sight. Undo takes
  back either.
- A typed edge that isn't a whole number is told the site's range, and not its block's.
- A finger beside the map helps to zoom it only if the first finger had begun a drag. A pinch with
  both fingers off the map is the browser's, and may enlarge the page until the map fills the
  screen.
- There's no limit on work. Near 10,000 photographs, a change can take seconds. Beside a 300 m
  cliff, the button that closes gaps has frozen the page for a minute and a half, and a plan with a
  2.5 mm lens has taken over a minute to open, at every visit.

## What's proved, and what's only tested

All that's listed here is proved for every plan, unless it says otherwise, provided that the
calculation finishes without an error. "The ground" is the whole surface between the spots, with
nothing rounded. Two gaps apply throughout:

- **What's proved of the waypoints is proved of the route, before it's written to a file.** Writing
  the file is only tested. That includes measuring its places and heights from the launch point.
- **"Fits a battery" means that the estimate does.** That flying the waypoints takes no longer than
  the estimate is only tested. The parts of that which are proved are under Times.

**Ready plans and downloads**

- A plan is Ready exactly when all the conditions for that hold. Otherwise a problem is listed.
- In a ready plan, every spot of the area is in enough photographs, and every point of its square is
  inside the frame of one that's taken, at its own ground height. Every place inside the dashed line
  is in a covered square, or in one that touches a covered square. "Inside" means that a line due
  east from it crosses the dashed line an odd number of times.
- In a ready plan with a return height, every trip home goes straight up or down to exactly that
  height, stays at it until it's over the launch point, and comes straight down.
- Waypoints are refused exactly when a block is too low, a flight is too long, or either is over the
  ceiling. That a refusal names all of those is only tested.
- In waypoints that download, ready or not, every leg is straight up or down, or is at least 30 m
  above all ground within 20 m of it. No part of any leg is above the ceiling, and each flight fits
  its battery.
- Each problem that's listed is real, and has the right block and figure. But it's only tested that
  a flight that's named as dipping on its way home really does, and that the height that's given for
  a raised trip home is right.
- A block that's too low, a flight that's too long, and anything over the ceiling are always listed.
  That each other problem gets its own line is only tested. Gaps and missed markers aren't listed
  until there's an area and a block.

**Coverage**

- Each spot's count, and each marker's, is the number of photographs that show it at its own height.
  The photographs that are counted are exactly those that the flights take.
- A hill is said to be in the way exactly when some ground is above the straight line to the camera.
  Working that out always finishes without an error.
- The gaps are exactly the area's spots that the rule says aren't covered. That the area has exactly
  the narrow parts' squares that the rule gives is only tested, against a separate model.
- Raising a place never brings it into a photograph's frame, and ground that's as high as every
  camera is in no photograph. That the frame's size is right for the lens is only tested, against
  a separate model.
- The share that's covered is rounded down, so it's never 100% while there's a gap.

**Blocks**

- A block's passes run from edge to edge of it, and each photograph is at the height that the rule
  gives. They overlap by at least what was asked, on flat ground that's the block's height below
  them. That there are no more of them than that needs is only tested.
- A block is left out only for the two reasons that the rule gives. The button that closes gaps
  checks each answer, and stops before it would leave out a block that was being flown.
- A block's clearance is never overstated, for any ground within 20 m of a level block or of a
  following pass. A level block's is measured from a real spot, at most 29 m past each edge. That a
  following block's isn't lowered for ground that's more than 50 m away is only tested.
- A block's greatest height is the most that its passes get above the ground, between photographs
  too, rounded up to a meter.
- Setting an edge puts it at exactly that number and moves no other. It's refused only if the block
  would be under 20 m or off the site. The field that asks for it, and its message, are only tested.
- The overlaps that are shown for a level block are only tested. The ground that they're worked out
  for is proved to be at least as high as any in the block.

**Flights and trips**

- Every pass is in exactly one flight, and they stay in order. A flight of two or more passes leaves
  the battery's reserve, and no flight ends where a longer run of the next passes would have fitted.
- A flight's waypoints start and end at the launch point, and have exactly its photographs, in
  order. They end with the same trip home that its estimate is worked out from.
- A flight's greatest height is never understated. It's exact until it's rounded, except on a leg
  that slants across the grid, where it's measured from a spot within 50 m.
- Except straight up or down, each trip flies at least 30 m above all ground within 20 m of it,
  whatever the return height.
- A level trip is flown at the height of its higher end, or at the return height if it's coming home
  at one. It goes higher only as far as some ground within 50 m of its line needs. A return height
  changes no other trip.
- A trip dips only if it's measured as over the ceiling when it's level, and as under it with the
  dip. Just where it dips is only tested, and so is that a dip on the way home goes no higher than
  the level trip would.
- A trip whose ends are under the ceiling stays under it, unless the ground is too rough. That means
  two spots, within 50 m of one place on its line, that differ by more than the ceiling less 30 m.

**Times**

- A flight's estimate is the trip from the launch point, its passes, the trips between them, and the
  trip home. It has time for all the climbing and descending in its waypoints, and for every one of
  its photographs.
- A level trip's time covers its climb, its distance and its descent, one after another, and the
  turning. Rounding adds less than 2 seconds.
- A level pass takes as long as its length or its camera needs. A trip between passes waits for the
  camera too.
- A following pass or a dipping trip has time for the distance between its ends, and for all its
  climbing and descending. That its time is exactly the sum of its legs' is only tested.

The ranges of the settings are checked as they're typed, and as a plan is read. Any index or sum
that the compiler couldn't prove safe is checked as the page runs.

Everything else is only tested: the drawn footprints, the brush, how well the button closes gaps,
files, playback, and all that the page shows. The page tests run in Chromium, and compare its
figures and drawings with answers that were worked out by hand. They read every field's refusal, and
look for text that's cut off at a desktop's width and a phone's, though not in a drop-down list, and
on the map only in markers' numbers. Pinching and scrolling are tested on emulated touch screens,
and haven't been tried on a real one. That a crash doesn't lose the plan was tried by hand.

## The code

The program is in site/src. `stet prove` proves its claims, and `stet test` runs its tests.

rules/ has the plan and all that's worked out from it, with no vars or views. Read it in this order.

| File in rules/ | What it has |
|-|-|
| promises.stet | The main promises about a whole plan |
| plan.stet, survey.stet | What's entered, and what would come of flying it |
| layout.stet, coverage.stet | The blocks' passes, and what their photographs show |
| trips.stet | A `Trip`, with its path and its time. dips.stet finds a way under the ceiling, and legs.stet measures a leg against the ground |
| flights.stet, route.stet | The split into flights, and each one's route |
| problems.stet | What keeps a plan from being ready, and which of those are dangers |
| waypoints.stet | The file that downloads, unless there's a danger |
| surface.stet | What the claims mean by the ground. The long proofs are in the files that end in _proof.stet |

state/ has the vars, the gestures and the keys, and every change to the plan goes through its
editor.stet. map/ and panels/ have the views, and drawing/ turns results into paths and pixels for
them. sentences.stet words a plan's problems, and panels/refusals.stet shows a refused entry.

Tests are beside what they test, or are named for their subject, as downloads.tests is. They share
helpers.tests and rules/fixtures.tests, and rules/sheet_model.tests flies a file of waypoints.

The page uses Stet's look, icons, zoomable, gestures, data_table, sortable, undo, uploads, tabs,
menus, dialog, toasts, notices, tooltips and shortcuts. It leaves out extra/panes, since the map has
a fixed shape and zooms by itself, and the side panel has to go under it on a phone.
