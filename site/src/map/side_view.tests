import test_tabs { css }
import ../helpers { click_at, open_plan, path_of, point_at, text_of }
import ../rules/fixtures { plateau_plan, ramp_plan, strips_plan }
import ../rules/geometry { Point }
import ../rules/plan { Marker, Plan }

with test_tabs

test "the readout is for the spot under the pointer, a selected marker or the least seen spot" {
  tab = open_plan(plateau_plan())
  expect text_of(tab, "#readout")
    == "The least seen spot, at a height of 60 m, is in 0 photographs."
  point_at(tab, 612, 497)
  expect text_of(tab, "#readout") == "This spot, at a height of 60 m, is in 1 photograph."
  expect tab.count(css("#readout .danger")) == 1
  click_at(tab, 420, 450)
  tab.hover("Equipment")
  expect text_of(tab, "#readout") == "Marker 1, at a height of 10 m, is in 4 photographs."
  expect tab.count(css("#readout .danger")) == 0
  expect path_of(tab, ".seen-from") == "M400 400h0M450 400h0M450 500h0M400 500h0"
}

test "the map shows the nearest footprint, against its size on level ground" {
  tab = open_plan(plateau_plan())
  point_at(tab, 610, 500)
  expect path_of(tab, ".level-footprint") == "M550 425L650 425L650 575L550 575Z"
  expect path_of(tab, ".probe .footprint").starts_with("M575 463L")
  point_at(tab, 1200, 500)
  expect tab.count(css(".probe .footprint")) == 0
}

test "the side view cuts through the pointer, either way" {
  tab = open_plan(plateau_plan())
  point_at(tab, 610, 500)
  expect path_of(tab, ".profile").contains("L490 -100L500 -600")
  expect path_of(tab, ".missed").starts_with("M495 -350L505 -600")
  expect path_of(tab, ".missed").ends_with("M685 -600L695 -600")
  expect tab.count(css(".cone")) == 9 and path_of(tab, ".cone.sees") == "M600 -1100L545 0H655Z"

  tab.type("Side view's direction", "North to south")
  point_at(tab, 610, 510)
  expect path_of(tab, ".cut") == "M610 0L610 1000"
  expect not path_of(tab, ".profile").contains("-100")
  expect tab.count(css(".cone")) == 4 and path_of(tab, ".cone.sees") == "M500 -1100L418 0H582Z"
  expect path_of(tab, ".cameras") == [400, 500, 600, 700].map(y => "M{y} -1100h0.01").join("")
}

test "a following block's cameras and footprints are drawn at their true heights" {
  // The launch point is as high as the cameras at the foot of the ramp.
  tab = open_plan(Plan { ..ramp_plan(), launch: Point { x: 900, y: 400 } })
  point_at(tab, 330, 400)
  expect path_of(tab, ".cameras").contains("M390 -1000h0.01M420 -1100h0.01M450 -1250h0.01")
  expect tab.attribute(css(".side-view svg"), "viewBox") == "0 -2220 1600 2442"
  expect path_of(tab, ".level-footprint") == "M280 325L380 325L380 475L280 475Z"

  // From 155 m, it reaches 66 m down the slope and 40 m up it.
  point_at(tab, 510, 400)
  expect path_of(tab, ".level-footprint") == "M460 325L560 325L560 475L460 475Z"
  expect path_of(tab, ".probe .footprint").starts_with("M444 301L")
  expect path_of(tab, ".probe .footprint").contains("L550 400L")
}

test "a gap that has its number of photographs says why it's a gap, and a marker there isn't one" {
  marker = Marker { number: 1, point: Point { x: 500, y: 350 } }
  tab = open_plan(Plan { ..strips_plan(), markers: [marker] })
  point_at(tab, 500, 350)
  expect text_of(tab, "#readout")
    == "This spot, at a height of 40 m, is in 7 photographs. It's still a gap, as no one photograph holds the whole 10 m square to its southeast."
  expect tab.count(css("#readout .danger")) == 1

  // The first is covered, and the second is outside the area.
  for (x, y) in [(500, 360), (380, 350)] {
    point_at(tab, x, y)
    expect text_of(tab, "#readout") == "This spot, at a height of 40 m, is in 7 photographs."
    expect tab.count(css("#readout .danger")) == 0
  }

  click_at(tab, 500, 350)
  tab.hover("Equipment")
  expect text_of(tab, "#readout") == "Marker 1, at a height of 40 m, is in 7 photographs."
  expect tab.count(css("#readout .danger")) == 0
}

test "saying why a spot is a gap doesn't move the map under the pointer" {
  tab = open_plan(strips_plan())
  tab.resize(1100, 700)
  point_at(tab, 500, 360)
  before = tab.bounding_box(css("#map"))
  point_at(tab, 500, 350)
  expect tab.count(css(".reason")) == 1 and tab.bounding_box(css("#map")) == before
}
