// One finger on the plate does what a mouse would.
import test_tabs { BrowserTab, css }
import ./steps { open_hanger_by_touch, saved_job, selection, tap_at }

with test_tabs

const tolerance = "Tolerance (µm)"

// The field is tapped first, as it would be to bring up the keyboard.
fn type_in(tab: BrowserTab, field: Str, text: Str) {
  tab.tap(field)
  tab.type(field, text)
}

test "what's typed with no Enter is kept when the next tap is on the plate" {
  set_time_limit(120s)
  tab = open_hanger_by_touch(each(390, 1200))
  tap_at(tab, 80.0, 96.0)
  type_in(tab, tolerance, "100")
  tap_at(tab, 242.0, 146.0)
  expect selection(tab) == "P2 at (242, 146)" and tab.value(tolerance) == ""
  expect tab.texts(css(".cautions li"))
    == ["Dirt uses 71% of the tolerance of P1, and may use 25% at most."]

  type_in(tab, "Name", "Big bore")
  tap_at(tab, 68.0, 67.0)
  type_in(tab, "From corner (mm)", "20")
  tap_at(tab, 290.0, 30.0)
  expect selection(tab) == ""
  expect saved_job(tab).plan.callouts.map(it => (it.name, it.tolerance))
    == [("", some(100)), ("Big bore", none), ("", none)]
  tap_at(tab, 72.0, 67.0)
  expect selection(tab) == "Stop 1 at (72, 70)"
}
