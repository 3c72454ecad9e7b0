import test_tabs { css }
import ../helpers { open_plan, path_of, text_of }
import ../rules/fixtures { field_plan, plateau_plan }

with test_tabs

test "counts are shaded in multiples of the required number" {
  tab = open_plan(field_plan())
  tab.click("Counts")
  expect text_of(tab, ".legend li")
    == "Not covered: in fewer than 2 photographs, or not whole in any | 2+ | 4+ | 6+ | 8+"

  // A spot that's between two passes and in line with a photograph is in six, and none is in more.
  expect path_of(tab, ".counts .band-3").contains("350.0 428.3")
  expect path_of(tab, ".counts .band-4") == ""
}

test "footprints are drawn half as wide on a plateau that's halfway up" {
  tab = open_plan(plateau_plan())
  tab.click("Footprints")
  expect tab.count(css(".tile")) == 10
  expect tab.count(css(`.tile[d^="M250 325L"][d*="L350 475L"]`)) == 1
  expect tab.count(css(`.tile[d^="M675 363L"][d*="L725 437L"]`)) == 1
}
