# Aerial Photo Overlap Planner

A page for planning a drone survey of hilly ground. A drone flies level, so over a hill each
photograph takes in less, and the overlap that a map needs can run out. The page shows where that
happens, and splits the work into flights that fit your batteries.

It has no server, and keeps the plan in the browser. It's written in Stet, whose pages are
experimental, and it has been tried only in Chromium.

    stet run --watch    # serves it at http://127.0.0.1:8080
    stet release        # writes the site to site/dist

## Using it

It opens on an example valley. Red stripes are ground that's in too few photographs.

1. Enter your camera and your batteries under **Equipment**.
2. Sketch the heights with the **Ground** tool, and drag the dashed line's corners round your area.
3. Draw **blocks** over it, lay **markers**, and drag the **H** to where you'll launch.
4. Point at any spot to see how many photographs it's in, and a view of it from the side.
5. Close the gaps by hand, or let the button raise the overlap for you.
6. Under **Flights**, check each battery and watch the flight. The **Plan** menu downloads the
   waypoints, and saves the plan as a file.

Every change to the plan can be undone. **Help** lists the keys.

## The rules

- **A spot counts as covered only when it appears in the required number of photographs at its own
  ground height.** To appear, it has to be inside the frame, with no hill in the way. Markers need
  the same number.
- **Every pass belongs to exactly one flight.** A pass that's too much for a battery by itself still
  gets a flight, which is marked as too long.
- **Each flight's battery estimate includes getting there and coming home.**

The brief leaves the rest open, and the page decides it like this.

- The site is 1,600 m by 1,000 m, with heights from 0 to 300 m. A spot is a point on a 10 m grid, so
  a gap that's narrower than that can fall between two spots.
- The camera points straight down. A block is flown level, north–south or east–west, at a height
  above the launch point. Its photographs are spaced for ground that's level with that point.
- Between passes, and to and from home, the drone climbs straight up, flies level at least 30 m above
  the ground, and comes straight down. Each such trip takes 5 seconds more for turning. On a pass,
  it slows down if the camera couldn't keep up.
- A battery lasts a set time, whatever the drone is doing. There's no wind.
- Passes are flown in order, and each flight takes as many as fit. That isn't always the fewest
  flights possible.
- A plan is "Ready" when the area is covered, each marker is seen enough, each block is flown and
  clears its ground by 30 m, each flight fits, and there's a battery for each.
- A plan holds 12 blocks, 40 markers and 10,000 photographs. A block that would go past that many
  photographs isn't flown, and the page says so. Near that limit, or with a very high overlap over
  cliffs, a change can take seconds.
- Waypoints are in meters from the launch point, and aren't in any drone's own format.

## What's proved, and what's only tested

`stet prove` proves these for every plan, of calls that return. The claims are in site/src/rules.

- Each spot's count, and each marker's, is the number of photographs that show it at its own height.
  The gaps are exactly the area's spots whose count is too low. The photographs that are counted are
  exactly those that the flights take. Whether a hill is in the way, which spots are inside the
  boundary, and the height between spots are only tested.
- Raising a place never brings it into a photograph's frame, and ground that's as high as every
  camera is in no photograph. That the frame's size is right for the lens is only tested, against
  a separate model.
- The area is never called 100% covered while it has a gap.
- The flights' passes, end to end, are exactly the blocks' passes. Laying those passes over a block
  is only tested.
- A flight's estimate is the trip from the launch point, its passes and the hops between them, and
  the trip home. Each trip allows time for its distance at the drone's speed. The exact time of a
  trip, with its climb over hills, is only tested.
- A flight of two or more passes leaves the battery's reserve, and no flight ends while it has room
  for the next pass.
- The list of problems is empty exactly when the conditions for "Ready" hold. Finding a block's
  highest ground is only tested.

Everything else is only tested: the drawn footprints, the brush, the search that closes gaps, files,
waypoints, playback, and all that the page shows. The page tests run in Chromium, and compare its
figures and drawings with answers that were worked out by hand. Nothing here has been checked
against a real flight.

## The code

In site/src, rules/ has the plan and all that's worked out from it, with no vars or views. Start at
survey.stet. drawing/ turns those results into paths and pixels, state/ has the vars and the
gestures, and map/ and panels/ have the views.

It uses Stet's look, icons, zoomable, data_table, sortable, undo, uploads, tabs, menus, dialog,
toasts, tooltips and shortcuts. It leaves out extra/panes, since the map has a fixed shape and zooms
by itself, and the side panel has to go under it on a phone.
