// Steps that the page tests share. Positions are in millimeters on the plate.
import json
import test_tabs { BrowserTab, css }
import ./rules/job { Example, Job }
import ./rules/plan { Plan }

// Opens the page on a job that was saved with this layout.
pub fn open_saved(plan: Plan) -> BrowserTab {
  tab = test_tabs.open_blank_tab()
  tab.store(:local, "job", json.encode(Job { name: "Saved", plan }))
  tab.visit("/")
  tab
}

pub fn open_suggestions(plan: Plan = Example.bracket.job().plan) -> BrowserTab {
  tab = open_saved(plan)
  tab.click("Suggestions")
  tab
}

pub fn open_example(tab: BrowserTab, item: Str) {
  tab.click("Examples")
  tab.click(item)
}

pub fn point(tab: BrowserTab, x: F64, y: F64) { tab.point_at(css("#board"), x, 240.0 - y) }

pub fn press_at(tab: BrowserTab, x: F64, y: F64) {
  point(tab, x, y)
  tab.pointer_down()
}

pub fn click_at(tab: BrowserTab, x: F64, y: F64) {
  press_at(tab, x, y)
  tab.pointer_up()
}

pub fn drag(tab: BrowserTab, from: (F64, F64), to: (F64, F64)) {
  press_at(tab, from.0, from.1)
  point(tab, to.0, to.1)
  tab.pointer_up()
}

// It's in a browser of its own, so it shares no job with a tab that has a mouse.
pub fn open_by_touch(width: Int = 1280, height: Int = 800, job: Job? = none) -> BrowserTab {
  tab = test_tabs.open_blank_tab(browser: "touch screen")
  tab.add_touch_screen()
  tab.resize(width, height)
  if job is some(saved) { tab.store(:local, "job", json.encode(saved)) }
  tab.visit("/")
  tab
}

// The hanger, on a touch screen that's a phone's unless it's made wider.
pub fn open_hanger_by_touch(width: Int = 390) -> BrowserTab {
  open_by_touch(width, job: Example.hanger.job())
}

pub fn touch_at(tab: BrowserTab, at: (F64, F64), finger: Int = 1) {
  tab.finger_down(css("#board"), at.0, 240.0 - at.1, finger: finger)
}

pub fn slide_to(tab: BrowserTab, to: (F64, F64), finger: Int = 1) {
  tab.finger_move(css("#board"), to.0, 240.0 - to.1, finger: finger)
}

pub fn tap_at(tab: BrowserTab, x: F64, y: F64) {
  touch_at(tab, (x, y))
  tab.finger_up()
}

pub fn saved_job(tab: BrowserTab) -> Job {
  json.try_decode<Job>(tab.stored(:local, "job") else "") else panic("A job has been saved.")
}

pub fn enter(tab: BrowserTab, field: Str, text: Str) {
  tab.type(field, text)
  tab.press("enter")
}

pub const triangle: List<(Int, Int)> = [(83, 61), (241, 79), (203, 177)]
pub const triangle_path = "M 83 61 L 241 79 L 203 177 Z"

pub fn type_corner(tab: BrowserTab, corner: (Int, Int)) {
  tab.type("X", "{corner.0}")
  enter(tab, "Y", "{corner.1}")
}

// Starts a new part, and types its corners without finishing it.
pub fn type_corners(tab: BrowserTab, corners: [(Int, Int)]) {
  tab.click("Draw a part")
  for corner in corners { type_corner(tab, corner) }
}

fn text_of(tab: BrowserTab, selector: Str) -> Text { tab.texts(css(selector)).join("\n") }

pub fn verdict(tab: BrowserTab) -> Text { text_of(tab, ".verdict h2") }
pub fn selection(tab: BrowserTab) -> Text { text_of(tab, ".inspector h2") }
pub fn complaint(tab: BrowserTab) -> Text { text_of(tab, ".complaint") }

pub fn part_path(tab: BrowserTab) -> Text { tab.attribute(css(".board .part"), "d") else "" }

// Such as "Stop 2 at (190, 56)". It leaves that piece selected, with the Move tool in hand.
pub fn place_of(tab: BrowserTab, piece: Str) -> Text {
  tab.click("Move tool")
  tab.focus(piece)
  selection(tab)
}
