import test_tabs { BoundingBox, BrowserTab, css }
import ./helpers { open_on_touch_screen, saved_plan }
import ./rules/examples

with test_tabs

data Screen { tab: BrowserTab, width: F64, height: F64 }

fn Screen.open(width: Int, height: Int, tool: Str, is_zoomed: Bool) -> Screen {
  tab = open_on_touch_screen(examples.valley(), width, height)
  tab.tap("{tool} tool")
  if is_zoomed { tab.tap("Zoom in") }
  Screen { tab, width: F64(width), height: F64(height) }
}

fn Screen.scrolled(self) -> F64 { -@tab.bounding_box(css("html")).y }

fn Screen.shows(self, target: Str) -> Bool {
  box = @tab.bounding_box(target)
  box.y >= 0.0 and box.y + box.height <= @height + 1.0
}

// The middle of a place that's 44 pixels each way, and is clear of all that keeps a swipe for
// itself.
fn Screen.free_place(self) -> (F64, F64)? {
  keepers = @tab.bounding_boxes(css(".map-frame, .verdict, .sortable-handle"))
  xs = [0.0] + keepers.map(it => it.x + it.width)
  ys = [@height / 2.0 - 22.0, 0.0] + keepers.map(it => it.y + it.height)
  for y in ys.filter(it => 0.0 <= it <= @height - 44.0) {
    for x in xs.filter(it => 0.0 <= it <= @width - 44.0) {
      place = BoundingBox { x, y, width: 44.0, height: 44.0 }
      if not keepers.any(it => it.overlaps(place)) { return (x + 22.0, y + 22.0) }
    }
  }

  none
}

// Swipes to see what's farther down the page, or farther up it, and expects that the page moves.
fn Screen.swipe(self, is_down: Bool) {
  before = @scrolled()
  place = @free_place()
  expect (@width, @height, before, place is not none) == (@width, @height, before, true)
  (x, y) = place else return
  @tab.finger_down(css("html"), x, y + before)
  end = if is_down { max(y - 120.0, 1.0) } else { min(y + 120.0, @height - 1.0) }
  @tab.finger_move(css("html"), x, end + before)
  @tab.finger_up()
  expect if is_down { @scrolled() > before } else { @scrolled() < before }
}

test "on a phone that's held sideways, swipes get past the map to the verdict, and back to Undo" {
  set_time_limit(2m)
  (width, height) = each((844, 390), (667, 375), (568, 320))
  (tool, is_zoomed) = each(("Move", false), ("Ground", false), ("Move", true))
  screen = Screen.open(width, height, tool, is_zoomed)
  while not screen.shows(css(".verdict")) { screen.swipe(true) }
  while not screen.shows("Undo") { screen.swipe(false) }
  is_same = saved_plan(screen.tab) == examples.valley()
  expect is_same and screen.tab.is_disabled("Undo")
}

test "one finger can still drag a block there" {
  (width, height) = each((844, 390), (667, 375), (568, 320))
  tab = open_on_touch_screen(examples.valley(), width, height)
  tab.finger_down(css("#map"), 300.0, 500.0)
  tab.finger_move(css("#map"), 300.0, 400.0)
  tab.finger_up()
  expect (saved_plan(tab).blocks[0].outline.north - 120).abs() <= 4
}
