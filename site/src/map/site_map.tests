import test_tabs { BrowserTab, css }
import ../helpers { open_on_touch_screen, saved_plan, text_of }
import ../rules/fixtures { following_valley }

with test_tabs

fn open_on_tablet() -> BrowserTab { open_on_touch_screen(following_valley(120), 820, 1180) }

// Fingers are placed in the frame's pixels, which stay where they are as the map zooms. A place is
// in meters on the whole map, and the finger is so many pixels below it.
fn pixels(place: (Int, Int), below: F64) -> (F64, F64) {
  (F64(place.0) * 820.0 / 1600.0, F64(place.1) * 820.0 / 1600.0 + below)
}

fn land(tab: BrowserTab, finger: Int, place: (Int, Int)) {
  (x, y) = pixels(place, 0.0)
  tab.finger_down(css(".map-frame"), x, y, finger: finger)
}

fn slide(tab: BrowserTab, finger: Int, place: (Int, Int), below: F64) {
  (x, y) = pixels(place, below)
  tab.finger_move(css(".map-frame"), x, y, finger: finger)
}

fn scale(tab: BrowserTab) -> F64 { tab.bounding_box(css("#map")).width / 820.0 }

fn expect_unchanged(tab: BrowserTab) {
  is_same = saved_plan(tab) == following_valley(120)
  expect is_same and tab.is_disabled("Undo")
  expect text_of(tab, ".verdict span").starts_with("Ready.")
  expect text_of(tab, ".totals span") == "351 photographs | 3 flights | 41:06 in the air"
}

const open_ground = (700, 850)
const in_block = (700, 650)
const marker = (420, 640)
const launch = (730, 560)

test "a pinch zooms and changes nothing, whatever the fingers land on" {
  set_time_limit(2m)
  (first, second) = each(
    (open_ground, in_block),
    (in_block, open_ground),
    ((420, 850), marker),
    ((730, 850), launch),
  )

  tab = open_on_tablet()
  land(tab, 1, first)
  land(tab, 2, second)
  outward = if first.1 > second.1 { 50.0 } else { -50.0 }
  slide(tab, 1, first, outward)
  slide(tab, 2, second, -outward)
  tab.finger_up(finger: 1)
  tab.finger_up(finger: 2)
  expect_unchanged(tab)

  // It grows as much as the space between the fingers did.
  apart = F64((first.1 - second.1).abs()) * 820.0 / 1600.0
  expect scale(tab).is_near((apart + 100.0) / apart, 0.02)
}

test "a finger that's lifted and put back on a block is still part of the pinch" {
  tab = open_on_tablet()
  land(tab, 1, if each(true, false) { open_ground } else { marker })
  land(tab, 2, in_block)
  tab.finger_up(finger: 2)
  land(tab, 2, in_block)
  slide(tab, 2, in_block, -50.0)
  tab.finger_up(finger: 2)
  tab.finger_up(finger: 1)
  expect_unchanged(tab)
}
