// Moving a corner a step at a time, by the arrow keys or by typing.
import test_tabs { BrowserTab, css }
import ./rules/job { Example }
import ./rules/plan { Plan }
import ./rules/vector { Vector }
import ./steps { enter }

with test_tabs

fn open_at_corner(plan: Plan, number: Int) -> BrowserTab {
  tab = steps.open_saved(plan)
  tab.click("Outline tool")
  tab.focus("Corner {number}")
  tab
}

fn on_sheet(tab: BrowserTab, pieces: [Str]) -> List<Text> {
  tab.click("Setup sheet")
  rows = tab.texts(css(".places tbody td")).chunks(6)
  rows.filter(cells => pieces.has(cells[0])).map(cells => "({cells[2]}, {cells[3]})")
}

test "a point stays put while its edge is made longer, by the keys or by typing" {
  set_time_limit(120s)
  bracket = Example.bracket.job().plan
  spot = bracket.outline.spot_on(4, Vector { x: 145.3, y: 132.7 })
  tab = open_at_corner(bracket.with_probe(4, :on_edge(spot)), 5)
  if each(true, false) {
    for _ in 0..10 {
      tab.press("right")
      tab.press("down")
    }
  } else {
    enter(tab, "X", "180")
    enter(tab, "Y", "98")
  }

  expect on_sheet(tab, ["P5"]) == ["(145.4, 132.6)"]
}

test "twenty presses leave the gusset's pieces where typing the same X does" {
  set_time_limit(120s)
  tab = open_at_corner(Example.gusset.job().plan, 2)
  if each(true, false) {
    for _ in 0..20 { tab.press("right") }
  } else {
    enter(tab, "X", "270")
  }

  expect on_sheet(tab, ["Stop 2", "Clamp"]) == ["(220.7, 113.8)", "(183.5, 154.4)"]
}
