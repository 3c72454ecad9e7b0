import random
import test_tabs { BrowserTab, css }
import ../helpers { enter, open_on_touch_screen, saved_plan, text_of }
import ../rules/examples
import ../rules/fixtures { following_valley }
import ../state/workspace { Tool }

with test_tabs

fn open_on_tablet() -> BrowserTab { open_on_touch_screen(following_valley(120), 820, 1180) }

// Fingers are placed in the frame's pixels, which stay where they are as the map zooms. A place is
// in meters on the whole map, and the finger is so many pixels below it.
fn pixels(place: (Int, Int), below: F64) -> (F64, F64) {
  (F64(place.0) * 820.0 / 1600.0, F64(place.1) * 820.0 / 1600.0 + below)
}

fn land(tab: BrowserTab, finger: Int, place: (Int, Int)) {
  (x, y) = pixels(place, 0.0)
  tab.finger_down(css(".map-frame"), x, y, finger: finger)
}

fn slide(tab: BrowserTab, finger: Int, place: (Int, Int), below: F64) {
  (x, y) = pixels(place, below)
  tab.finger_move(css(".map-frame"), x, y, finger: finger)
}

fn scale(tab: BrowserTab) -> F64 { tab.bounding_box(css("#map")).width / 820.0 }

fn expect_unchanged(tab: BrowserTab) {
  expect saved_plan(tab) == following_valley(120) and tab.is_disabled("Undo")
  expect text_of(tab, ".verdict span").starts_with("Ready.")
  expect text_of(tab, ".totals span") == "351 photographs | 3 flights | 41:06 in the air"
}

const open_ground = (700, 850)
const in_block = (700, 650)
const marker = (420, 640)
const launch = (730, 560)

test "a pinch zooms and changes nothing, whatever the fingers land on" {
  set_time_limit(2m)
  (first, second) = each(
    (open_ground, in_block),
    (in_block, open_ground),
    ((420, 850), marker),
    ((730, 850), launch),
  )

  tab = open_on_tablet()
  land(tab, 1, first)
  land(tab, 2, second)
  outward = if first.1 > second.1 { 50.0 } else { -50.0 }
  slide(tab, 1, first, outward)
  slide(tab, 2, second, -outward)
  tab.finger_up(finger: 1)
  tab.finger_up(finger: 2)
  expect_unchanged(tab)

  // It grows as much as the space between the fingers did.
  apart = F64((first.1 - second.1).abs()) * 820.0 / 1600.0
  expect scale(tab).is_near((apart + 100.0) / apart, 0.02)

  // What was between them still is.
  (x, y) = pixels((first.0, (first.1 + second.1) / 2), 0.0)
  (frame, map) = (tab.bounding_box(css(".map-frame")), tab.bounding_box(css("#map")))
  expect (map.x + x * scale(tab)).is_near(frame.x + x, 3.0)
  expect (map.y + y * scale(tab)).is_near(frame.y + y, 3.0)
}

test "a pinch zooms to 6 times and no further, from a block or from open ground" {
  (x, y) = pixels(each((400, 450), (700, 900)), 0.0)
  tab = open_on_touch_screen(examples.valley(), 820, 1180)
  tab.finger_down(css(".map-frame"), x - 20.0, y, finger: 1)
  tab.finger_down(css(".map-frame"), x + 20.0, y, finger: 2)
  tab.finger_move(css(".map-frame"), x - 200.0, y, finger: 1)
  tab.finger_move(css(".map-frame"), x + 200.0, y, finger: 2)
  tab.finger_up(finger: 1)
  tab.finger_up(finger: 2)
  expect scale(tab).is_near(6.0, 0.001) and tab.is_disabled("Undo")
}

test "a finger beside the map helps to zoom it only if the first finger had begun a drag" {
  (first, zooms) = each((in_block, true), (open_ground, false))
  tab = open_on_tablet()
  land(tab, 1, first)
  land_on(tab, 2, :off_the_map)
  slide(tab, 1, first, -100.0)
  tab.finger_up(finger: 2)
  tab.finger_up(finger: 1)
  expect (scale(tab) > 1.01) == zooms
  expect_unchanged(tab)
}

test "a finger that's lifted and put back on a block is still part of the pinch" {
  tab = open_on_tablet()
  land(tab, 1, if each(true, false) { open_ground } else { marker })
  land(tab, 2, in_block)
  tab.finger_up(finger: 2)
  land(tab, 2, in_block)
  slide(tab, 2, in_block, -50.0)
  tab.finger_up(finger: 2)
  tab.finger_up(finger: 1)
  expect_unchanged(tab)
}

test "a finger that lands on a block while another scrolls the page doesn't move it" {
  tab = open_on_tablet()
  top = tab.bounding_box(css("#map")).y
  tab.finger_down(css(".side-view"), 250.0, 80.0)
  tab.finger_move(css(".side-view"), 250.0, 20.0)
  expect tab.bounding_box(css("#map")).y < top
  land(tab, 2, in_block)
  slide(tab, 2, in_block, -50.0)
  tab.finger_up(finger: 2)
  tab.finger_up(finger: 1)
  expect_unchanged(tab)
}

test "a second finger on the map also calls off a drag in the list of blocks" {
  has_second_finger = each(false, true)
  tab = open_on_touch_screen(following_valley(120), 820, 1400)
  tab.finger_down("Move block A", 10.0, 10.0)
  tab.finger_move(css(".block-list"), 25.0, 120.0)
  if has_second_finger {
    land(tab, 2, open_ground)
    tab.finger_up(finger: 2)
  }

  tab.finger_up()
  expect text_of(tab, ".letter") == if has_second_finger { "A | B" } else { "B | A" }
}

// The grip is block A's, once that's selected. The last is on the side view, just under the map.
table Landing | x: Int | y: Int {
  ground      | 700    | 850
  block       | 300    | 550
  marker      | 420    | 640
  launch      | 730    | 560
  corner      | 470    | 240
  grip        | 880    | 740
  off_the_map | 500    | 1150
}

fn land_on(tab: BrowserTab, finger: Int, landing: Landing) {
  if landing == :off_the_map {
    tab.finger_down(css(".side-view"), 250.0, 80.0, finger: finger)
  } else {
    land(tab, finger, (landing.x, landing.y))
  }
}

// A finger that's up lands, and one that's down slides or is lifted. The last one stays down.
fn act_at_random(tab: BrowserTab, edit down: Set<Int>, edit rng: random.Rng) {
  (finger, at) = (1 + rng.below(3), Landing.all[rng.below(Landing.all.size)])
  match rng.below(8) {
    0 => tab.press("ctrl+z")
    1 => tab.press("delete")
    2 => drag_with_mouse(tab)
    _ if not down.has(finger) => {
      land_on(tab, finger, at)
      down.add(finger)
    }
    3 | 4 if down.size > 1 => {
      tab.finger_up(finger: finger)
      _ = down.swap_remove(finger)
    }
    else => slide(tab, finger, (at.x + 60, at.y), -30.0)
  }
}

fn drag_with_mouse(tab: BrowserTab) {
  tab.point_at(css(".map-frame"), 300.0, 250.0)
  tab.pointer_down()
  tab.point_at(css(".map-frame"), 350.0, 300.0)
  tab.pointer_up()
}

test "from when a second finger lands until all are lifted, nothing changes the plan" {
  set_time_limit(4m)
  (tool, has_first_moved) = (each(Tool.all), each(false, true))
  var rng = random.new(2 * Int(tool) + if has_first_moved { 1 } else { 0 })
  tab = open_on_tablet()
  enter(tab, "Photographs required", "4")
  (plan, figures) = (saved_plan(tab), text_of(tab, ".summary p"))
  for first in Landing.all {
    tab.tap("Blocks")
    tab.tap("Settings of block A")
    tab.tap("{tool.label} tool")
    if tab.is_enabled("Show all") { tab.tap("Show all") }

    land_on(tab, 1, first)
    if has_first_moved and first != :off_the_map { slide(tab, 1, (first.x + 90, first.y), -40.0) }

    // At least one of the two is on the map.
    choices = Landing.all.filter(it => it != :off_the_map or first != :off_the_map)
    second = choices[rng.below(choices.size)]
    land_on(tab, 2, second)
    slide(tab, 2, (second.x + 60, second.y), -30.0)
    var down = Set.of([1, 2])
    for _ in 0..4 {
      expect (first, second, text_of(tab, ".summary p")) == (first, second, figures)
      act_at_random(tab, edit down, edit rng)
    }

    for finger in down { tab.finger_up(finger: finger) }
    expect (first, second, saved_plan(tab) == plan) == (first, second, true)
  }

  // The entry is still the only step to undo, and the page takes changes again.
  tab.tap("Undo")
  expect_unchanged(tab)
}
