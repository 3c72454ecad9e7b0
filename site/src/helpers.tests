// Steps that the page tests share.
import json
import test_tabs { BrowserTab, css, open_blank_tab }
import ./rules/plan { Plan }

pub fn open_plan(plan: Plan, browser: Str = "tab") -> BrowserTab {
  visit_with(open_blank_tab(browser: browser), plan)
}

pub fn open_on_touch_screen(plan: Plan, width: Int, height: Int) -> BrowserTab {
  tab = open_blank_tab()
  tab.add_touch_screen()
  tab.resize(width, height)
  visit_with(tab, plan)
}

// Before its first visit, a tab can only be given a plan where earlier versions kept theirs.
fn visit_with(tab: BrowserTab, plan: Plan) -> BrowserTab {
  tab.store(:local, "plan", json.encode(plan))
  tab.visit("/")
  tab
}

// The texts of all that a selector finds, with bars between them.
pub fn text_of(tab: BrowserTab, selector: Str) -> Text { tab.texts(css(selector)).join(" | ") }

pub fn path_of(tab: BrowserTab, selector: Str) -> Text {
  tab.attribute(css(selector), "d") else panic("{selector} isn't a path")
}

pub fn enter(tab: BrowserTab, label: Str, text: Str) {
  tab.type(label, text)
  tab.press("enter")
}

pub fn choose_from_plan_menu(tab: BrowserTab, item: Str) {
  tab.click("Plan")
  tab.click(item)
}

pub fn ask_for_waypoints(tab: BrowserTab) { choose_from_plan_menu(tab, "Download the waypoints") }

// These places are in meters on the site.
pub fn point_at(tab: BrowserTab, x: Int, y: Int) { tab.point_at(css("#map"), F64(x), F64(y)) }

pub fn start_drag(tab: BrowserTab, from: (Int, Int), to: (Int, Int)) {
  point_at(tab, from.0, from.1)
  tab.pointer_down()
  point_at(tab, to.0, to.1)
}

pub fn drag(tab: BrowserTab, from: (Int, Int), to: (Int, Int)) {
  start_drag(tab, from, to)
  tab.pointer_up()
}

pub fn click_at(tab: BrowserTab, x: Int, y: Int) { drag(tab, (x, y), (x, y)) }

pub fn saved_plan(tab: BrowserTab) -> Plan {
  text = tab.stored(:unsent, "plan") else tab.stored(:local, "plan")
  json.try_decode<Plan>(text else "") else panic("no plan is saved")
}
