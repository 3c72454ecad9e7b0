import test_tabs { css }
import ../helpers { enter, open_plan, path_of, saved_plan, text_of }
import ../rules/examples
import ../rules/fixtures { cliff_plan, field_plan, plain_block, plateau_plan, ramp_plan, wall_plan }
import ../rules/plan { Plan }

with test_tabs

fn two_blocks() -> Plan {
  Plan { ..field_plan(), blocks: [plain_block, Block { ..plain_block, id: 1, height: 200 }] }
}

test "a block shows what's left of its overlap on high ground, which flying higher restores" {
  tab = open_plan(plateau_plan())
  tab.click("Settings of block A")
  expect text_of(tab, ".block-row span, .block-row small")
    == "A | 400 × 300 m | 4 passes, 36 photographs"
  expect text_of(tab, ".figures dd") == "None | None | 50 m"

  // Now photographs are 100 m and 150 m apart, and are 150 m by 225 m on the plateau.
  enter(tab, "Height above launch", "200")
  expect text_of(tab, ".figures dd") == "33% | 33% | 150 m"
  expect tab.has_text(css(".panel .note"), "a pixel is 6.0 cm wide")

  // The passes are now 100 m apart.
  enter(tab, "Side overlap", "60")
  expect text_of(tab, ".figures dd") == "33% | 55% | 150 m"
}

test "a clearance is marked as a danger only when it's under 30 m" {
  tab = open_plan(plateau_plan())
  tab.click("Settings of block A")
  enter(tab, "Height above launch", "79")
  expect text_of(tab, ".figures .danger") == "None | None | 29 m"
  enter(tab, "Height above launch", "80")
  expect text_of(tab, ".figures .danger") == "None | None"
}

test "a cliff beside a block changes its clearance, and not its overlaps" {
  tab = open_plan(cliff_plan(640))
  tab.click("Settings of block A")
  expect text_of(tab, ".figures dd") == "70% | 60% | 100 m"
  expect text_of(tab, ".verdict span").starts_with("Ready.")
  enter(tab, "East edge", "700")
  expect text_of(tab, ".figures dd") == "70% | 60% | -200 m"
  expect text_of(tab, ".figures .danger") == "-200 m"
}

test "a following block is measured from the ground, and shows no overlaps for its highest" {
  tab = open_plan(ramp_plan())
  tab.click("Settings of block A")
  expect tab.is_checked("Follow the ground") and tab.value("Height above ground") == "100"
  expect text_of(tab, ".figures dt, .figures dd") == "Clearance | 85 m"
  expect text_of(tab, ".totals span") == "45 photographs | 1 flight | 7:01 in the air"
  expect text_of(tab, ".verdict span").starts_with("Ready.")

  tab.click("Follow the ground")
  expect text_of(tab, ".headline strong") == "35.9%" and tab.value("Height above launch") == "100"
  tab.click("Undo")
  expect saved_plan(tab) == ramp_plan() and tab.is_checked("Follow the ground")
}

test "a following block is too low over a wall that's between its photographs" {
  tab = open_plan(wall_plan())
  tab.click("Settings of block A")
  expect text_of(tab, ".figures .danger") == "20 m"
  expect text_of(tab, ".verdict span")
    .starts_with("Block A clears the ground in or beside it by only 20 m.")
}

test "each block that's flown shows its greatest height above the ground" {
  following = ramp_plan().blocks[0]
  level = Block { ..following, id: 1, height: 90, follows_ground: false }
  dense = Block { ..following, id: 2, height: 20, forward_overlap: 95, side_overlap: 95 }
  tab = open_plan(Plan { ..ramp_plan(), blocks: [following, dense, level] })
  expect text_of(tab, ".greatest-height")
    == "Up to 104 m above the ground | Up to 90 m above the ground"
}

test "a new block is level, even after one that follows the ground" {
  tab = open_plan(ramp_plan())
  tab.click("Add a block round the area")
  expect saved_plan(tab).blocks.map(block => block.follows_ground) == [true, false]
}

test "the overlaps and the direction change the passes" {
  tab = open_plan(field_plan())
  tab.click("Settings of block A")
  enter(tab, "Forward overlap", "75")
  expect text_of(tab, ".block-row small") == "4 passes, 68 photographs"
  enter(tab, "Side overlap", "60")
  expect text_of(tab, ".block-row small") == "6 passes, 102 photographs"
  tab.type("Passes run", "North–south")
  expect path_of(tab, ".passes").starts_with("M300 400L300 425")
}

test "an entry that's left in a field goes to its own block, and not to the next one chosen" {
  tab = open_plan(two_blocks())
  tab.click("Settings of block A")
  tab.type("Height above launch", "150")
  tab.click("Settings of block B")
  expect saved_plan(tab).blocks.map(block => Int(block.height)) == [150, 200]
  expect tab.value("Height above launch") == "200"
}

test "an edge that's typed too near the opposite one, or past it, is refused with its limit" {
  tab = open_plan(examples.valley())
  tab.click("Settings of block A")
  for (label, entry, range, was) in [
    ("West edge", "1000", "0 to 860", "130"),
    ("West edge", "861", "0 to 860", "130"),
    ("East edge", "149", "150 to 1600", "880"),
    ("North edge", "721", "0 to 720", "220"),
    ("South edge", "239", "240 to 1000", "740"),
  ] {
    enter(tab, label, entry)
    expect text_of(tab, ".refusals span").starts_with("{label}: Enter {range} meters.")
    expect saved_plan(tab) == examples.valley()
    expect tab.value(label) == was and tab.is_disabled("Undo")
    tab.click("Dismiss")
  }

  enter(tab, "West edge", "861")
  enter(tab, "West edge", "860")
  expect saved_plan(tab).blocks[0].outline.west == 860 and tab.count(css(".refusals")) == 0
}

test "an edge that's left in its field is refused with its own block's limit" {
  tab = open_plan(examples.valley())
  tab.click("Settings of block A")
  tab.type("West edge", "1000")
  tab.click("Settings of block B")
  expect text_of(tab, ".refusals span").starts_with("West edge: Enter 0 to 860 meters.")
  expect tab.value("West edge") == "940" and tab.is_disabled("Undo")

  // Like any other, its message outlasts an entry in the next field.
  enter(tab, "East edge", "1400")
  expect text_of(tab, ".refusals span").starts_with("West edge: Enter 0 to 860 meters.")
  tab.click("Dismiss")
  expect tab.count(css(".refusals")) == 0
}

test "Backspace in a field doesn't remove the block" {
  tab = open_plan(field_plan())
  tab.click("Settings of block A")
  tab.press_in("Side overlap", "backspace")
  expect tab.count(css(".block")) == 1
}

test "blocks can be put in another order" {
  tab = open_plan(two_blocks())
  tab.drag("Settings of block A", "Settings of block B")
  expect saved_plan(tab).blocks.map(block => letter(block.id)) == ["B", "A"]
}

test "with the last block removed, one can be added round the whole area" {
  tab = open_plan(field_plan())
  tab.click("Settings of block A")
  tab.click("Remove block")
  expect text_of(tab, ".totals span") == "0 photographs | 0 flights | 0:00 in the air"
  tab.click("Add a block round the area")
  expect tab.has_text(css(".block-row"), "480 × 380 m")
  expect text_of(tab, ".headline strong") == "100%"
}
