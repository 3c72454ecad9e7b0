import json
import test_tabs { BrowserTab, css }
import ../helpers { choose_from_plan_menu, enter, open_plan, saved_plan, text_of }
import ../rules/block { Block }
import ../rules/fixtures { field_plan, plain_block, plateau_plan, ramp_plan }

with test_tabs

fn open_file(tab: BrowserTab, name: Str, contents: [u8]) {
  tab.add_file(name, "application/json", contents)
  tab.type(css("input[type=file]"), name)
}

test "a plan that's saved as a file opens again, after starting over" {
  tab = open_plan(plateau_plan())
  choose_from_plan_menu(tab, "Save as a file")
  choose_from_plan_menu(tab, "Start from flat ground")
  expect text_of(tab, ".verdict span") == "There's nothing to fly yet. Draw a block over the area."
  open_file(tab, "mine.json", tab.downloads()[0].body)
  expect saved_plan(tab) == plateau_plan()
  open_file(tab, "again.json", tab.downloads()[0].body)
  expect tab.is_visible("That plan is open already.")
}

test "a ceiling and a following block are the same after a reload, and after saving and opening" {
  tab = open_plan(field_plan())
  tab.click("Settings of block A")
  tab.click("Follow the ground")
  tab.click("Flights")
  enter(tab, "Ceiling", "110")
  tab.reload()
  plan = Plan {
    ..field_plan(),
    ceiling: 110,
    blocks: [Block { ..plain_block, follows_ground: true }],
  }

  choose_from_plan_menu(tab, "Save as a file")
  expect json.try_decode<Plan>(tab.downloads()[0].text()) == plan
  choose_from_plan_menu(tab, each("Start from flat ground", "Start from the example valley"))
  expect saved_plan(tab).ceiling is none and saved_plan(tab).blocks.all(it => not it.follows_ground)
  open_file(tab, "mine.json", tab.downloads()[0].body)
  expect saved_plan(tab) == plan
}

test "a return height is the same after a reload, and after saving and opening" {
  tab = open_plan(field_plan())
  tab.click("Flights")
  enter(tab, "Return height", "150")
  tab.reload()
  tab.click("Flights")
  expect tab.value("Return height") == "150"
  choose_from_plan_menu(tab, "Save as a file")
  choose_from_plan_menu(tab, each("Start from flat ground", "Start from the example valley"))
  expect saved_plan(tab).return_height is none and tab.value("Return height") == ""
  open_file(tab, "mine.json", tab.downloads()[0].body)
  expect saved_plan(tab) == Plan { ..field_plan(), return_height: 150 }
}

test "a file that leaves out the optional settings opens level, with no ceiling or return height" {
  heights = List.filled(161 * 101, "100").join(",")
  rest = `"boundary":{"corners":[{"x":300,"y":400},{"x":700,"y":400},{"x":700,"y":700},{"x":300,"y":700}]},"launch":{"x":0,"y":0},`
    + `"camera":{"sensor_width":15.00,"sensor_height":10.00,"focal_length":10.00,"image_width":5000,"seconds_per_photo":2},`
    + `"drone":{"speed":10,"vertical_speed":5,"battery_minutes":10,"reserve":20,"batteries":4},"required_photos":2,`
    + `"blocks":[{"id":0,"outline":{"west":300,"north":400,"east":700,"south":700},"heading":"east_west","height":100,"forward_overlap":50,"side_overlap":33}],`
    + `"markers":[{"number":1,"point":{"x":420,"y":450}}]}`
  tab = open_plan(ramp_plan())
  open_file(tab, "old.json", "\{\"ground\":[{heights}],{rest}")
  expect saved_plan(tab) == field_plan()
  expect text_of(tab, ".totals span") == "36 photographs | 1 flight | 6:22 in the air"
}

test "starting over can be undone" {
  tab = open_plan(field_plan())
  choose_from_plan_menu(tab, "Start from the example valley")
  expect tab.count(css(".marker")) == 6
  tab.click("Undo")
  expect saved_plan(tab) == field_plan()
}

test "a file that isn't a sound plan is refused" {
  tab = open_plan(field_plan())
  sound =
    json.encode(Plan { ..field_plan(), blocks: [plain_block, Block { ..plain_block, id: 1 }] })

  files = [
    ("notes.json", "hello"),
    ("twins.json", sound.replace(`"id":1`, `"id":0`)),
    (
      "twin-markers.json",
      sound.replace(`"markers":[`, `"markers":[{"number":1,"point":{"x":5,"y":5}},`),
    ),
    ("low-ceiling.json", sound.replace(`"markers":[`, `"ceiling":49,"markers":[`)),
    ("low-return.json", sound.replace(`"markers":[`, `"return_height":29,"markers":[`)),
    ("inside-out.json", sound.replace(`"west":300`, `"west":900`)),
  ]
  for (name, text) in files {
    open_file(tab, name, text)
    expect tab.is_visible("{name} isn't a plan that this page saved.") and tab.is_disabled("Undo")
  }
}
