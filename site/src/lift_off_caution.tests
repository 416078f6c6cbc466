// The caution about stops that are set too far in or out, wherever it's shown.
import test_tabs { BrowserTab, css, open_tab }
import ./rules/shapes { strip }
import ./steps { enter, open_suggestions, place_of, verdict }

with test_tabs

const caution = "Stops set 0.4 mm in or out can let the part lift off. "
  + "Spread the stops, or move or lean the clamp."

fn cautions(tab: BrowserTab) -> List<Text> { tab.texts(css(".cautions li")) }

test "the strip passes with a caution, until its stops are spread" {
  tab = open_suggestions(strip())
  expect tab.count(css(".suggestion")) == 1 and tab.is_visible("It has a caution.")
  tab.click("Use layout 1")
  tab.click("Hold")
  expect ["Stop 1", "Stop 2", "Stop 3", "Clamp"].map(piece => place_of(tab, piece)) == [
    "Stop 1 at (100, 122)",
    "Stop 2 at (100, 108)",
    "Stop 3 at (160, 100)",
    "Clamp at (178, 130)",
  ]
  expect verdict(tab) == "Passes" and tab.texts(css(".amount")) == ["20 N", "51 N", "71 N"]
  expect cautions(tab) == [caution]
  tab.click("Setup sheet")
  expect tab.texts(css(".stamp p"))[1..] == ["Caution: {caution}"]
  tab.click("Close")

  for (stop, along) in [("Stop 1", "4"), ("Stop 2", "26")] {
    tab.focus(stop)
    enter(tab, "From corner (mm)", along)
  }

  expect verdict(tab) == "Passes" and tab.texts(css(".amount")) == ["26 N", "45 N", "71 N"]
  expect cautions(tab).is_empty()
}

test "the bracket, the hanger and their suggestions have no caution" {
  set_time_limit(120s)
  tab = open_tab("/")
  steps.open_example(
    tab,
    each("Alternator bracket, which lifts off a stop", "Exhaust hanger, which passes"),
  )
  tab.click("Suggestions")
  expect tab.count(css(".suggestion")) == 3 and not tab.is_visible("It has a caution.")
  expect cautions(tab).is_empty()
}

test "a deeper strip's suggestion has no caution" {
  tab = open_suggestions(strip(top: 160))
  expect tab.count(css(".suggestion")) == 1 and not tab.is_visible("It has a caution.")
}
