import test_tabs { BoundingBox, BrowserTab, css }
import ./helpers { open_on_touch_screen, saved_plan }
import ./rules/examples

with test_tabs

data Screen { tab: BrowserTab, width: F64, height: F64 }

fn Screen.open(width: Int, height: Int, tool: Str, is_zoomed: Bool) -> Screen {
  tab = open_on_touch_screen(examples.valley(), width, height)
  tab.tap("{tool} tool")
  if is_zoomed { tab.tap("Zoom in") }
  Screen { tab, width: F64(width), height: F64(height) }
}

fn Screen.scrolled(self) -> F64 { -@tab.bounding_box(css("html")).y }

fn Screen.shows(self, target: Str) -> Bool {
  box = @tab.bounding_box(target)
  box.y >= 0.0 and box.y + box.height <= @height + 1.0
}

// All that keeps a swipe for itself. Beside the map, the panel scrolls before the page does.
fn Screen.keepers(self) -> List<BoundingBox> {
  @tab.bounding_boxes(css(".map-frame, .verdict, .sortable-handle"))
    + @tab.bounding_boxes(css(".panel")).filter(panel => panel.x > 0.0)
}

// The middle of a place that's 44 pixels each way and is clear of them, once the page has been
// scrolled so much farther.
fn Screen.free_place(self, keepers: [BoundingBox], farther: F64) -> (F64, F64)? {
  xs = [0.0] + keepers.map(it => it.x + it.width)
  ys = [@height / 2.0 - 22.0, 0.0] + keepers.map(it => it.y + it.height - farther)
  for y in ys.filter(it => 0.0 <= it <= @height - 44.0) {
    for x in xs.filter(it => 0.0 <= it <= @width - 44.0) {
      place = BoundingBox { x, y: y + farther, width: 44.0, height: 44.0 }
      if not keepers.any(it => it.overlaps(place)) { return (x + 22.0, y + 22.0) }
    }
  }

  none
}

// Swipes to see what's farther down the page, or farther up it, and expects that the page moves.
fn Screen.swipe(self, is_down: Bool) {
  before = @scrolled()
  place = @free_place(@keepers(), 0.0)
  expect (@width, @height, before, place is not none) == (@width, @height, before, true)
  (x, y) = place else return
  @tab.finger_down(css("html"), x, y + before)
  end = if is_down { max(y - 120.0, 1.0) } else { min(y + 120.0, @height - 1.0) }
  @tab.finger_move(css("html"), x, end + before)
  @tab.finger_up()
  expect if is_down { @scrolled() > before } else { @scrolled() < before }
}

test "on a phone that's held sideways, swipes get past the map to the verdict, and back to Undo" {
  set_time_limit(2m)
  (width, height) = each((844, 390), (667, 375), (568, 320), (932, 320))
  (tool, is_zoomed) = each(("Move", false), ("Ground", false), ("Move", true))
  screen = Screen.open(width, height, tool, is_zoomed)
  while not screen.shows(css(".verdict")) { screen.swipe(true) }
  while not screen.shows("Undo") { screen.swipe(false) }
  expect saved_plan(screen.tab) == examples.valley() and screen.tab.is_disabled("Undo")
}

test "in any window, wherever the page is scrolled to, there's a place for a swipe" {
  set_time_limit(3m)
  (tool, is_zoomed) = each(("Move", false), ("Ground", true))
  tab = Screen.open(320, 320, tool, is_zoomed).tab

  // The panel goes beside the map after 896 pixels, and the page then all fits from 608.
  for width in [320, 400, 480, 568, 740, 896, 897, 932, 1400] {
    for height in [320, 360, 430, 520, 607, 700] {
      tab.resize(width, height)
      screen = Screen { tab, width: F64(width), height: F64(height) }
      (page, keepers) = (tab.bounding_box(css("html")), screen.keepers())
      hidden = (page.height - screen.height).to_int_clamped()
      if hidden <= 0 { continue }
      stuck_at = List
        .filled_by(hidden + 1, top => top)
        .first_where(top => screen.free_place(keepers, F64(top) + page.y) is none)
      expect (width, height, stuck_at) == (width, height, none)
    }
  }
}

test "on a phone that's held sideways, one finger drags a block" {
  (width, height) = each((844, 390), (667, 375), (568, 320))
  tab = open_on_touch_screen(examples.valley(), width, height)
  tab.finger_down(css("#map"), 300.0, 500.0)
  tab.finger_move(css("#map"), 300.0, 400.0)
  tab.finger_up()
  expect (saved_plan(tab).blocks[0].outline.north - 120).abs() <= 4
}
