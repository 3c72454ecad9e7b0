import test_tabs { BrowserTab, css, wait }
import ../helpers { click_at, drag, enter, open_plan, saved_plan, start_drag, text_of }
import ../rules/fixtures { field_plan }
import ../rules/geometry { Point }

with test_tabs

fn height_at(tab: BrowserTab, x: Int, y: Int) -> Int {
  saved_plan(tab).ground.height_at(Point { x, y })
}

test "a hill that's painted under a block opens a gap, and Undo takes the whole stroke back" {
  tab = open_plan(field_plan())
  tab.click("Ground")
  tab.click("Set height")
  enter(tab, "Height to paint", "70")
  drag(tab, (400, 550), (600, 550))
  expect [400, 500, 600, 760].map(x => height_at(tab, x, 550)) == [700, 700, 700, 100]
  expect text_of(tab, "#ground-note").starts_with("The ground runs from 10 m to 70 m.")
  expect tab.count(css(".contour")) == 6 and text_of(tab, ".headline strong") != "100%"
  tab.click("Undo")
  expect text_of(tab, ".headline strong") == "100%" and tab.is_disabled("Undo")
}

test "the picture of the land follows the heights" {
  tab = open_plan(field_plan())
  box = tab.bounding_box(css("#relief"))
  low = tab.color_at(css("#relief"), box.width / 2.0, box.height / 2.0)
  tab.click("Ground")
  tab.click("Set height")
  click_at(tab, 800, 500)
  high = tab.color_at(css("#relief"), box.width / 2.0, box.height / 2.0)
  expect (low.r, high.r) == (190, 219)
}

test "a brush that's held goes on raising the ground, until it's let go" {
  tab = open_plan(field_plan())
  tab.press("g")
  start_drag(tab, (1000, 500), (1000, 500))
  wait(550ms)
  tab.pointer_up()
  wait(1s)
  expect height_at(tab, 1000, 500) == 100 + 4 * 40
}

test "a stroke that's called off leaves nothing behind, even in the next drag" {
  tab = open_plan(field_plan())
  tab.press("g")
  start_drag(tab, (1000, 500), (1200, 500))
  tab.press("v")
  wait(1s)
  tab.pointer_up()
  start_drag(tab, (500, 550), (600, 550))
  wait(1s)
  tab.pointer_up()
  expect saved_plan(tab).ground == field_plan().ground
}

test "a stroke is called off when the person leaves the window" {
  tab = open_plan(field_plan())
  tab.press("g")
  start_drag(tab, (500, 550), (500, 550))
  wait(2s)
  expect text_of(tab, ".headline strong") != "100%"
  tab.hide()
  tab.show()
  expect text_of(tab, ".headline strong") == "100%" and tab.is_disabled("Undo")
}
