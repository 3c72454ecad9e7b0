import test_tabs { BrowserTab, css, open_tab }
import ../helpers { click_at, drag, enter, open_plan, point_at, saved_plan, start_drag, text_of }
import ../rules/block { Block }
import ../rules/fixtures { field_plan, plain_block }
import ../rules/plan { Plan }

with test_tabs

fn outlines(tab: BrowserTab) -> List<(Int, Int, Int, Int)> {
  saved_plan(tab).blocks
    .map(it => (it.outline.west, it.outline.north, it.outline.east, it.outline.south))
}

test "a block is drawn from any corner, and takes the last block's settings" {
  tab = open_plan(field_plan())
  tab.click("Block tool")
  drag(tab, (1000, 600), (800, 200))
  expect outlines(tab) == [(300, 400, 700, 700), (800, 200, 1000, 600)]
  added = saved_plan(tab).blocks[1]
  expect added.heading == :north_south and added.height == 100
  expect text_of(tab, ".block.selected text") == "B"
}

test "the coverage follows a block while it's dragged, and the drag is one step to undo" {
  tab = open_plan(field_plan())
  start_drag(tab, (500, 550), (600, 550))
  point_at(tab, 1200, 550)
  expect text_of(tab, ".headline strong") == "0%"
  tab.pointer_up()
  expect outlines(tab) == [(1000, 400, 1400, 700)]
  tab.press("ctrl+z")
  expect outlines(tab) == [(300, 400, 700, 700)] and tab.is_disabled("Undo")
}

test "a click selects a block without moving it, and then its grips resize it" {
  tab = open_plan(field_plan())
  drag(tab, (500, 550), (502, 550))
  expect tab.is_disabled("Undo") and tab.count(css(".grip")) == 8
  drag(tab, (700, 700), (900, 800))
  expect outlines(tab) == [(300, 400, 900, 800)]
  click_at(tab, 1200, 200)
  expect tab.count(css(".grip")) == 0
}

test "a drag that's interrupted by a key changes nothing" {
  tab = open_plan(field_plan())
  for key in ["escape", "ctrl+z", "b"] {
    start_drag(tab, (500, 550), (1200, 550))
    expect text_of(tab, ".headline strong") == "0%"
    tab.press(key)
    point_at(tab, 1100, 550)
    tab.pointer_up()
    expect text_of(tab, ".headline strong") == "100%" and tab.is_disabled("Undo")
  }
}

test "a drag is called off by a second finger, or when the browser takes the touch" {
  tab = open_plan(field_plan())
  tab.finger_down(css("#map"), 500.0, 550.0)
  tab.finger_move(css("#map"), 1200.0, 550.0)
  expect text_of(tab, ".headline strong") == "0%"
  if each(true, false) {
    tab.finger_down(css("#map"), 200.0, 200.0, finger: 2)
  } else {
    tab.cancel_touch()
  }

  expect text_of(tab, ".headline strong") == "100%" and tab.is_disabled("Undo")
}

test "a drag doesn't overwrite what another tab did meanwhile" {
  (first, second) = (open_plan(field_plan()), open_tab("/"))
  start_drag(first, (500, 550), (1200, 550))
  enter(second, "Photographs required", "3")
  first.pointer_up()
  expect saved_plan(first).required_photos == 3 and outlines(first) == [(300, 400, 700, 700)]
}

test "a click with the block tool says what to do" {
  tab = open_plan(field_plan())
  tab.press("b")
  click_at(tab, 1000, 500)
  expect tab.is_visible("Drag out a block that's at least 20 m each way.")
  expect tab.is_disabled("Undo")
}

test "a thirteenth block is refused" {
  tab = open_plan(Plan {
    ..field_plan(),
    blocks: List.filled_by(12, id => Block { ..plain_block, id }),
  })

  tab.click("Block tool")
  drag(tab, (800, 200), (1000, 600))
  expect tab.is_visible("A plan can have up to 12 blocks.") and outlines(tab).size == 12
  expect tab.is_disabled("Add a block round the area")
}

test "the keyboard moves a block and removes it" {
  tab = open_plan(field_plan())
  click_at(tab, 500, 550)
  tab.press("right")
  tab.press("shift+up")
  expect outlines(tab) == [(310, 399, 710, 699)]
  tab.press("delete")
  expect outlines(tab).is_empty()
}

test "an arrow key that's held is one step to undo, as a drag is" {
  tab = open_plan(field_plan())
  tab.press_in("Block A", "down")
  tab.key_down("right")
  for _ in 0..5 { tab.key_repeat("right") }
  tab.key_up("right")
  expect outlines(tab) == [(360, 410, 760, 710)]
  tab.click("Undo")
  expect outlines(tab) == [(300, 410, 700, 710)]
  tab.click("Redo")
  expect outlines(tab) == [(360, 410, 760, 710)]
}

test "a drag lands in the right place when the map is zoomed" {
  tab = open_plan(field_plan())
  tab.click("Zoom in")
  drag(tab, (600, 550), (700, 600))
  expect outlines(tab) == [(400, 450, 800, 750)]
}

test "Tab goes from one thing on the map to the next, and selects it" {
  tab = open_plan(field_plan())
  click_at(tab, 420, 450)
  tab.press("tab")
  tab.press("down")
  expect tab.is_focused("Launch point") and saved_plan(tab).launch.y == 10
  expect tab.count(css(".launch.selected")) == 1
}

test "an entry that's still in its field is kept when a finger moves a block" {
  tab = open_plan(field_plan())
  tab.click("Equipment")
  tab.type("A battery lasts", "5")
  tab.finger_down(css("#map"), 500.0, 550.0)
  tab.finger_move(css("#map"), 600.0, 550.0)
  tab.finger_up()
  expect saved_plan(tab).drone.battery_minutes == 5 and outlines(tab) == [(400, 400, 800, 700)]
}

// Types without pressing Enter, and then drags on the map with a mouse or a finger.
fn type_then_drag(tool: Str, from: (Int, Int), is_finger: Bool) -> Plan {
  tab = open_plan(field_plan(), browser: "{tool} {from.0} {is_finger}")
  tab.click("Ground")
  tab.click("Set height")
  tab.click(tool)
  tab.type("Height to paint", "70")
  if tool != "Ground tool" {
    tab.click("Equipment")
    tab.type("A battery lasts", "5")
  }

  if is_finger {
    tab.finger_down(css("#map"), F64(from.0), F64(from.1))
    if tool != "Ground tool" { tab.finger_move(css("#map"), 900.0, 800.0) }
    tab.finger_up()
  } else {
    drag(tab, from, if tool != "Ground tool" { (900, 800) } else { from })
  }

  plan = saved_plan(tab)
  tab.close()
  plan
}

test "after typing, a finger leaves the same plan as a mouse, whatever it does on the map" {
  set_time_limit(3m)
  (tool, from) = each(
    ("Move tool", (420, 450)),
    ("Move tool", (700, 700)),
    ("Block tool", (1000, 500)),
    ("Marker tool", (1000, 500)),
    ("Ground tool", (1000, 500)),
  )

  expect type_then_drag(tool, from, true) == type_then_drag(tool, from, false)
}
