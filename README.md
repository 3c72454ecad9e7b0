# Aerial Photo Overlap Planner

A page for planning a drone survey of hilly ground. If a drone flies level, then over a hill each
photograph takes in less, and the overlap that a map needs can run out. The page shows where that
happens, lets a block follow the ground instead, and splits the work into flights that fit your
batteries and stay under your ceiling.

It has no server, and keeps one plan in the browser, which its tabs share and a crash doesn't lose.
It's written in Stet, whose pages are experimental, and it has been tried only in Chromium.

    stet run --watch    # serves it at http://127.0.0.1:8080
    stet release        # writes the site to site/dist

## Using it

It opens on an example valley. Red stripes are ground that isn't covered.

1. Enter your camera and your batteries under **Equipment**.
2. Sketch the heights with the **Ground** tool, and drag the dashed line's corners round your area.
3. Draw **blocks** over it, lay **markers**, and drag the **H** to where you'll launch.
4. Point at any spot to see how many photographs it's in, and a view of it from the side. If it has
   its number and is a gap all the same, the page says why.
5. Close the gaps by hand, have a block **follow the ground**, or let the button raise the overlap.
6. Under **Flights**, set any **ceiling** or **return height**, check each battery and watch the
   flight. The **Plan** menu downloads the waypoints, and saves the plan as a file.

The last 200 changes can be undone, until the page is reloaded or another tab changes the plan. A
field that refuses an entry says what it takes. All of it can be done by keyboard, and **Help**
lists the keys.

On a touch screen, one finger works as the mouse does, and two zoom the map, with any tool and
whatever they land on. From when the second lands until all are lifted, nothing changes the plan,
and whatever the first was doing is called off. That's so even if one of them is beside the map.
A swipe beside, above or below the map scrolls the page. The map is at least 96 pixels shorter than
the window, so one of 320 by 320 or more always has a place for that, 44 pixels across.

## The rules

- **A spot counts as covered only when it appears in the required number of photographs at its own
  ground height.** To appear, it has to be inside the frame, with no hill in the way. Markers need
  the same number.
- **One photograph also has to hold the spot's whole square.** That's the 10 m square with the spot
  at its northwest corner, and all four corners have to appear in that same photograph. So in a
  ready plan, every point of every square of the area is inside some frame, at its own ground
  height. This isn't asked of markers.
- **A narrow part of the area is judged too.** A square belongs to the area if its spot is inside
  the dashed line. So does one that has some of that line strictly inside it, unless it touches, by
  a side or a corner, a square whose spot is inside. Each is judged, counted and striped by its own
  spot. So in a ready plan, every part of the area is in a covered square, or in one that touches a
  covered square.
- **A block is level, or follows the ground.** New blocks are level, at a height above the launch
  point. A following block's photographs are at the same places on the map, and each is at the
  block's height above the ground straight under it, with that ground rounded down to a tenth of a
  meter. The drone flies a straight line from each to the next.
- **The drone keeps 30 m above all ground within 20 m sideways,** on level and sloping legs alike.
  A level block's clearance is measured from the highest ground in it or that near it. A following
  block's is the least along its passes, between photographs too. Trips climb to match. Going
  straight up and down at the launch point is the pilot's choice, and raises no problem.
- **Downloaded waypoints never go above the ceiling,** if the plan has one. It's 50 to 500 m above
  the ground straight below the drone, and exactly at it is allowed. Each flight, and each block
  that's flown, shows its greatest height above the ground, rounded up to a meter. A trip dips to
  stay under the ceiling, but a block is only reported, and is never lowered for you.
- **Each flight comes home at the return height,** if the plan has one. It's 30 to 500 m above the
  launch point. From its last photograph the drone goes straight up or down to that height, flies
  level to the launch point, and comes straight down. No other trip changes.
- **The 30 m and the ceiling outrank the return height.** If it's too low for the ground on the way,
  that trip home is flown at the least height that keeps the 30 m. If it's over the ceiling, the
  trip dips. Either way the page names the flight and the plan isn't ready, but its waypoints
  download, with a warning.
- **No waypoints download while a block has too little clearance, a block or a flight is over the
  ceiling, or a flight is too long for a battery.** The page names those blocks or flights. With
  only other problems, they download with a warning. The plan itself can always be saved.
- **Every pass belongs to exactly one flight.** Each flight, in order, takes the longest run of the
  next passes that fits a battery, trips included, even if a shorter run wouldn't fit. If no run
  fits, the next pass gets a flight alone, which is marked as too long.
- **Each flight's battery estimate includes getting there and coming home,** and all its climbing
  and descending. It has the same trip home that its waypoints have.

The brief leaves the rest open, and the page decides it like this.

- The site is 1,600 m by 1,000 m, with heights from 0 to 300 m. A spot is a point on a 10 m grid.
  Those on the dashed line's east or south side aren't inside it.
- Between spots, the ground is blended from the four around it. A line of sight that only touches it
  isn't blocked.
- A block is at least 20 m each way. A typed edge that's nearer than that to the opposite one, or
  past it, is refused with its limit. A grip that's dragged stops short.
- The camera points straight down. A block is flown north–south or east–west. Its photographs are
  spaced for flat ground that's the block's height below them.
- On a following pass, each leg takes the longest of its distance on the map, its rise or fall, and
  the camera's time per photograph. Their sum is rounded up once, to a second. A leg's length is
  taken to the next millimeter.
- Between passes, and to and from home, the drone climbs straight up, flies level, and comes
  straight down. With a return height, the trip home may start by going down. Each such trip takes
  its climbing and descending, then its distance, each rounded up to a second, and 5 seconds more
  for turning. On a pass, or between two, it slows down if the camera couldn't keep up.
- **A trip that would go over the ceiling dips.** Its line is cut into steps of about 10 m, whose
  ends are rounded to the nearest meter. Each step is flown at the level trip's altitude, or at the
  ceiling above the step's lowest ground if that's less. The drone slopes down to a lower step and
  up from it, and goes straight down or up for any part that a slope would take within 30 m of the
  ground. Steps at one altitude are joined into longer legs, where those keep both rules too. The
  trip is timed like a following pass, without the camera, plus the 5 seconds.
- If some step has no altitude that keeps both rules, or an end of the trip is over the ceiling,
  the trip is flown level and its flight is over the ceiling. No step fails unless two spots near
  it, within 100 m of each other, differ by more than the ceiling less 30 m.
- The 20 m errs on the safe side, since it's rounded outward to spots. A level block looks up to
  29 m past each edge, which is 41 m at a corner. A trip or a following pass looks up to 29 m each
  side of a line that runs along the grid, and further beside a slanting one or past its ends, but
  never more than 50 m.
- A block's greatest height is exact, until it's rounded. So is a trip's, if it runs along the grid.
  A slanting trip's is measured from the lowest spots round its line, and so errs on the safe side.
- The overlaps that are shown for a level block come from its own highest ground, and not from
  what's beside it. A following block shows none.
- A battery lasts a set time, whatever the drone is doing. There's no wind.
- Passes are flown in order. Taking the longest run each time isn't always the fewest flights
  possible, so try the blocks in another order if you're a battery short.
- A plan is "Ready" when the area is covered, each marker is seen enough, each block is flown and
  has its 30 m of clearance, nothing is over the ceiling, each flight keeps to any return height,
  each flight fits, and there's a battery for each.
- The button that closes gaps raises the overlap of blocks that have one within 30 m, up to 92%. It
  can miss an answer that you could find by hand, and its answer may need more batteries. It moves
  the photographs, so a following block's clearance and greatest height can change.
- A plan holds 12 blocks, 40 markers and 10,000 photographs. A block that would go past that many
  photographs isn't flown, and the page says so.
- Waypoints are in meters from the launch point, and aren't in any drone's own format.

## Limits

- Ground between spots can be in fewer photographs than the spots are, or be hidden by a hill.
- A fringe of the area, up to one 10 m square deep, isn't judged where it touches a square whose
  spot is inside the dashed line. So a ready plan can miss ground that's up to 10 m from a covered
  square, or just over 14 m at a corner. Draw the line 15 m outside anything that has to be judged.
- Starting plans, and those saved by earlier versions, have no ceiling and no return height. Until
  you set a ceiling, a trip climbs as high as its hills need.
- The return height is measured from this plan's launch point, so teams that launch from different
  heights have to allow for that. The page knows nothing of other drones.
- A trip never goes round anything. Beside a cliff that's taller than the ceiling less 30 m, it may
  have no route, and then the launch point or the block has to move.
- Waypoints' heights are from the ground at the launch point, rounded down to a tenth of a meter. On
  a slope, a drone that measures from where it stands can be up to that much higher than planned.
- A pinch with both fingers off the map is the browser's, and may enlarge the whole page. Enlarged
  far enough, the map can still fill the screen.
- Open and "Start from…" don't ask first. They replace the one plan, in every tab, and after a
  reload only a saved file can bring it back.
- There's no limit on work. Near 10,000 photographs, a change can take seconds. Beside a 300 m
  cliff, the button that closes gaps has frozen the page for a minute and a half, and a plan with a
  2.5 mm lens has taken over 30 s to open, at every visit.

## What's proved, and what's only tested

`stet prove` proves these for every plan, provided that the calculation finishes without an error.
Here "the ground" is the whole surface between the spots, with nothing rounded. The claims are in
site/src/rules.

Two gaps apply throughout:

- **What's proved of the waypoints is proved of the route, before it's written to a file.** Writing
  the file is only tested. That includes measuring its places and heights from the launch point.
- **"Fits a battery" means that the estimate does.** That flying the waypoints takes no longer than
  the estimate is only tested. The parts of that which are proved are under Times.

**Coverage**

- Each spot's count, and each marker's, is the number of photographs that show it at its own height.
  The photographs that are counted are exactly those that the flights take.
- A hill is said to be in the way exactly when some ground is above the straight line to the camera.
  Working that out always finishes without an error.
- The gaps are exactly the area's spots whose count is too low, or whose square has no one
  photograph that shows all four corners.
- Every place inside the dashed line is in one of the area's squares, or in a square that touches
  one. "Inside" means that a line due east from it crosses the dashed line an odd number of times.
  That the area has exactly the narrow parts' squares that the rule gives is only tested, against a
  separate model.
- Raising a place never brings it into a photograph's frame, and ground that's as high as every
  camera is in no photograph. That the frame's size is right for the lens is only tested, against
  a separate model.
- The share that's covered is rounded down, so it's never 100% while there's a gap.

**Blocks**

- A block's passes run from edge to edge of it. Each photograph is at the block's height above the
  launch point, or above the ground under it if the block follows the ground.
- The photographs overlap by at least what was asked, on flat ground that's the block's height below
  them. That there are no more of them than that needs is only tested.
- A block is left out only if it would take the plan past 10,000 photographs, or they'd be less than
  a meter apart. The button that closes gaps checks each answer, and stops before it would leave out
  a block that was being flown.
- A level block's clearance is never overstated, for any ground in it or within 20 m. It's measured
  from a real spot, at most 29 m past each edge.
- A following block's clearance is never overstated, for any ground within 20 m of a pass. That it
  isn't lowered for ground that's more than 50 m away is only tested.
- A block's greatest height is the most that its passes get above the ground, between photographs
  too, rounded up to a meter.
- Setting an edge puts it at exactly that number and moves no other. It's refused only if the block
  would be under 20 m or off the site. The field that asks for it, and its message, are only tested.
- The overlaps that are shown for a level block are only tested. The ground that they're worked out
  for is proved to be at least as high as any in the block.

**Flights**

- Every pass is in exactly one flight, and they stay in order.
- A flight of two or more passes leaves the battery's reserve.
- No flight ends where a longer run of the next passes would have fitted its battery. So a flight is
  too long only if no run that starts with its pass fits.
- A flight's waypoints start and end at the launch point, and have exactly its photographs, in
  order. They end with the same trip home that its estimate is worked out from.
- A flight's greatest height is never understated. It's exact until it's rounded, except on a leg
  that slants across the grid, where it's measured from a spot within 50 m.

**Trips, to and from the launch point and between passes**

- Except straight up or down, each trip flies at least 30 m above all ground within 20 m of it,
  whatever the return height.
- A level trip is flown at the height of its higher end, or at the return height if it's coming home
  at one. It goes higher only as far as some ground within 50 m of its line needs.
- A return height changes only the trips home. That a plan with none has the figures and waypoints
  that it had before there were return heights is only tested.
- A trip dips only if it's measured as over the ceiling when it's level, and as under it with the
  dip. Just where it dips is only tested, and so is that a dip on the way home goes no higher than
  the level trip would.
- A trip whose ends are under the ceiling stays under it, unless the ground is too rough. That means
  two spots, within 50 m of one place on its line, that differ by more than the ceiling less 30 m.

**Times**

- A flight's estimate is the trip from the launch point, its passes, the trips between them, and the
  trip home. It has time for all the climbing and descending in its waypoints, and for every one of
  its photographs.
- A level trip's time covers its climb, its distance and its descent, one after another, and the
  turning. Rounding adds less than 2 seconds.
- A level pass takes as long as its length or its camera needs. A trip between passes waits for the
  camera too.
- A following pass or a dipping trip has time for the distance between its ends, and for all its
  climbing and descending. That its time is exactly the sum of its legs' is only tested.

**Ready**

- A plan is "Ready" only when all the conditions for that hold. Otherwise a problem is listed.
- Each problem that's listed is real, and has the right block and figure, but for two things that
  are only tested. One is that a flight that's named as dipping on its way home really does. The
  other is the height that's given for a raised trip home, which is tested only from a launch point
  at 0 m.
- A block that's too low, a flight that's too long, and anything over the ceiling are always listed.
  That each other problem gets its own line is only tested. Gaps and missed markers aren't listed
  until there's an area and a block.
- In a ready plan, every spot of the area is in enough photographs, and every point of its square is
  inside the frame of one that's taken, at its own ground height.
- In a ready plan, every place inside the dashed line is in a covered square, or in one that touches
  a covered square.
- In a ready plan with a return height, every trip home goes straight up or down to exactly that
  height, stays at it until it's over the launch point, and comes straight down.

**Downloads**

- Waypoints are refused exactly when a block is too low, a flight is too long, or either is over the
  ceiling. Which blocks and flights a refusal names is only tested.
- In waypoints that download, ready or not, every leg is straight up or down, or is at least 30 m
  above all ground within 20 m of it. No part of any leg is above the ceiling, and each flight fits
  its battery.

The ranges of the settings are checked as they're typed, and as a plan is read. Any index or sum
that the compiler couldn't prove safe is checked as the page runs.

Everything else is only tested: the drawn footprints, the brush, how well the button closes gaps,
files, playback, and all that the page shows. The page tests run in Chromium, and compare its
figures and drawings with answers that were worked out by hand. They read every field's refusal, and
look for text that's cut off at a desktop's width and a phone's, though not in a drop-down list, and
on the map only in markers' numbers. Pinching and scrolling are tested on emulated touch screens,
and haven't been tried on a real one. That a crash doesn't lose the plan was tried by hand. Nothing
here has been checked against a real flight.

## The code

In site/src, rules/ has the plan and all that's worked out from it, with no vars or views. Start at
survey.stet. legs.stet measures a leg against the ground, and trips.stet finds the dips.
surface.stet says what the claims mean by the ground, and the files that end in _proof.stet have the
long proofs. drawing/ turns the results into paths and pixels, state/ has the vars, the gestures and
the keys, and map/ and panels/ have the views.

It uses Stet's look, icons, zoomable, gestures, data_table, sortable, undo, uploads, tabs, menus,
dialog, toasts, notices, tooltips and shortcuts. It leaves out extra/panes, since the map has a
fixed shape and zooms by itself, and the side panel has to go under it on a phone.
