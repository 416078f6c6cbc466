import test_tabs { BrowserTab, css, open_tab }
import ./rules/shapes { toleranced_block }
import ./steps { enter, open_example }

with test_tabs

fn row(tab: BrowserTab, number: Int) -> List<Text> {
  tab.texts(css(".shifts tbody td"))[5 * (number - 1)..5 * number]
}

// The bracket's bottom stops are at x = 100 and 190, and its side stop is at y = 146.
test "the table gives each point's shift for a speck on each stop" {
  tab = open_tab("/")
  tab.click("Dirt")

  // P3 is at (260, 90). A turn of 50 / 90 moves it sideways by 56 times that.
  expect row(tab, 3) == ["P3 edge", "−31.1", "+31.1", "+50.0", "81.1"]

  // P4 is at (82, 196), so its levers are 108 and -18, over 90.
  expect row(tab, 4) == ["P4 edge", "+60.0", "−10.0", "0.0", "60.0"]

  // P1 is at (90, 168), and the specks move it by (12.2, 55.6), (-12.2, -5.6) and (50, 0).
  expect row(tab, 1) == ["P1 bore", "56.9", "13.4", "50.0", "83.4"]
  expect tab.texts(css(".notable")) == ["83.4", "81.5", "112.7", "81.1"]

  enter(tab, "Speck (µm)", "10")
  expect row(tab, 4) == ["P4 edge", "+12.0", "−2.0", "0.0", "12.0"]
}

test "the board shows the speck on the chosen stop, and that stop's figures" {
  tab = open_tab("/")
  tab.click("Dirt")
  expect tab.attribute(css(".speck"), "cx") == "100"
  tab.click("Speck on stop 3")
  expect tab.attribute(css(".speck"), "cy") == "146"
  expect tab.texts(css(".tag.reading"))
    == ["P1: 50.0 µm", "P2: 50.0 µm", "P3: +50.0 µm", "P4: 0.0 µm"]
  expect tab.texts(css(".marked")) == ["50.0", "50.0", "+50.0", "0.0"]
}

test "it says why when there are no figures" {
  tab = open_tab("/")
  tab.click("Dirt")
  for _ in 0..4 {
    tab.focus("P1")
    tab.click("Remove")
  }

  expect tab.is_visible("Add points with the Measure tool, to see how far each one would shift.")
  open_example(tab, "Damper yoke, which slides")
  expect tab.is_visible("There are shifts to show once three stops locate the part.")
  expect tab.count(css(".speck")) == 0
}

test "it says when the figures are for a layout that doesn't hold the part" {
  doubt = "These figures suppose that the part is pressed onto its stops, which this layout doesn't do yet."
  tab = open_tab("/")
  tab.click("Dirt")
  expect tab.is_visible(doubt)
  open_example(tab, "Exhaust hanger, which passes")
  expect tab.count(css(".shifts")) == 1 and not tab.is_visible(doubt)
}

fn rows(tab: BrowserTab) -> List<Text> {
  tab.texts(css(".shifts tbody td")).chunks(7).map(cells => "{cells[0]} | {cells[4..].join(" | ")}")
}

fn allowance(tab: BrowserTab) -> Text { tab.texts(css(".allowance")).join("\n") }

fn largest(speck: Int) -> Text {
  "The largest speck at which no point is over 25% of its tolerance is {speck} µm."
}

test "the table gives each point's name, tolerance and Used, with a caution and the largest speck" {
  tab = steps.open_saved(toleranced_block())
  tab.click("Dirt")
  expect tab.texts(css(".shifts th"))[4..] == ["Worst", "Tol.", "Used"]
  expect rows(tab) == ["P1 edge | 50.0 | ±200 | 25%", "P2 bore Pivot bore | 70.7 | ±300 | 24%"]
  expect tab.count(css(".cautions")) == 0 and allowance(tab) == largest(50)

  tab.focus("P1")
  enter(tab, "Tolerance (µm)", "199")
  expect tab.texts(css(".used.over")) == ["26%"] and steps.verdict(tab) == "Passes"
  expect tab.texts(css(".cautions li"))
    == ["Dirt uses 26% of the tolerance of P1, and may use 25% at most."]
  expect allowance(tab) == largest(49)
  enter(tab, "Speck (µm)", "49")
  expect tab.count(css(".cautions")) == 0 and allowance(tab) == largest(49)
  enter(tab, "Speck (µm)", "50")

  enter(tab, "Tolerance (µm)", "3")
  expect allowance(tab)
    == "Even a speck of 1 µm is too much, since it puts a point over 25% of its tolerance."
  tab.click("Remove")
  expect rows(tab) == ["P1 bore Pivot bore | 70.7 | ±300 | 24%"] and allowance(tab) == largest(53)
}

test "a point with no tolerance has no Used figure, and with none at all there are no such columns" {
  tab = steps.open_saved(toleranced_block(second: none))
  tab.click("Dirt")
  expect rows(tab)[1] == "P2 bore Pivot bore | 70.7 |  | "
  tab.focus("P1")
  enter(tab, "Tolerance (µm)", "")
  expect tab.texts(css(".shifts th")).last() == "Worst" and allowance(tab) == ""
  expect row(tab, 2)[0] == "P2 bore Pivot bore"
}

test "the longest name and tolerance fit the table on a phone, here and on the sheet" {
  tab = steps.open_saved(toleranced_block(first: 5000, second: 20))
  tab.resize(each(360, 1100), 740)
  tab.focus("P2")
  enter(tab, "Name", "Main pivot bore, outward")
  tab.click("Dirt")
  expect not tab.overflows_horizontally(css("html"))
  expect tab.bounding_box(css(".shifts table")).width <= tab.bounding_box(css(".topic")).width
  tab.click("Setup sheet")
  expect tab.bounding_box(css(".setup-sheet .shifts table")).width
    <= tab.bounding_box(css(".stamp")).width
}
