// Moving a corner a step at a time, by the arrow keys or by typing.
import random
import test_tabs { BrowserTab, css }
import ./rules/job { Example }
import ./rules/outline { Flaw }
import ./rules/plan { Misfit, Plan }
import ./rules/plate { Point }
import ./rules/reshaping
import ./rules/vector { Vector }
import ./steps { enter }

with test_tabs

fn open_at_corner(plan: Plan, number: Int) -> BrowserTab {
  tab = steps.open_saved(plan)
  tab.click("Outline tool")
  tab.focus("Corner {number}")
  tab
}

fn on_sheet(tab: BrowserTab, pieces: [Str]) -> List<Text> {
  tab.click("Setup sheet")
  rows = tab.texts(css(".places tbody td")).chunks(6)
  rows.filter(cells => pieces.has(cells[0])).map(cells => "({cells[2]}, {cells[3]})")
}

test "a point stays put while its edge is made longer, by the keys or by typing" {
  set_time_limit(120s)
  bracket = Example.bracket.job().plan
  spot = bracket.outline.spot_on(4, Vector { x: 145.3, y: 132.7 })
  tab = open_at_corner(bracket.with_probe(4, :on_edge(spot)), 5)
  if each(true, false) {
    for _ in 0..10 {
      tab.press("right")
      tab.press("down")
    }
  } else {
    enter(tab, "X", "180")
    enter(tab, "Y", "98")
  }

  expect on_sheet(tab, ["P5"]) == ["(145.4, 132.6)"]
}

test "twenty presses leave the gusset's pieces where typing the same X does" {
  set_time_limit(120s)
  tab = open_at_corner(Example.gusset.job().plan, 2)
  if each(true, false) {
    for _ in 0..20 { tab.press("right") }
  } else {
    enter(tab, "X", "270")
  }

  expect on_sheet(tab, ["Stop 2", "Clamp"]) == ["(220.7, 113.8)", "(183.5, 154.4)"]
}

// The layout, and what it was before the corner that's in hand began to move.
data Model { layout: Plan, start: Plan, corner: Size }

// It's the same model if the single move would be refused.
fn Model.moved(self, corner: Size, to: Point) -> Model {
  start = if corner == @corner { @start } else { @layout }
  layout = reshaping.with_corner_at(start, corner, to) catch Misfit(_) | Flaw(_) { return self }
  Model { layout, start, corner }
}

const keys: List<(Text, Int, Int)> = [
  ("right", 1, 0), ("left", -1, 0), ("up", 0, 1), ("down", 0, -1), ("shift+right", 10, 0),
  ("shift+down", 0, -10),
]

test "however a corner gets somewhere, everything is where a single move would leave it" {
  set_time_limit(300s)
  example = each(Example.all)
  (plan, count) = (example.job().plan, example.job().plan.outline.edge_count())
  var rng = random.new(u32(Int(example))), corner: Size = 1
  var history: List<Model> = [Model { layout: plan, start: plan, corner }]
  tab = open_at_corner(plan, corner + 1)
  for _ in 0..60 {
    now = copy history[history.size - 1]
    if rng.below(8) == 0 { corner = rng.below(count) }
    tab.focus("Corner {corner + 1}")
    at = now.layout.outline.corners[corner].at
    next = match rng.below(12) {
      0 if history.size > 1 => {
        tab.click("Undo")
        _ = history.pop()
        copy history[history.size - 1]
      }
      1 => {
        // Any other change stays, and the moves after it start from there.
        tab.press_in("Whole part", "up")
        layout = reshaping.with_part_shifted(now.layout, Vector { y: 1.0 }) catch Misfit(_) {
          continue
        }

        Model { layout, start: layout, corner }
      }
      2 | 3 => {
        x = plate.X(at.x + [-17, -3, 4, 13][rng.below(4)])
        enter(tab, "X", "{x}")
        now.moved(corner, Point { ..at, x })
      }
      else => {
        (key, right, up) = keys[rng.below(keys.size)]
        tab.press(key)
        now.moved(corner, Point { x: at.x + right, y: at.y + up })
      }
    }

    if next != history[history.size - 1] { history.push(next) }
    expect steps.saved_job(tab).plan == next.layout
  }
}

test "a corner's moves don't bring back the job that another tab has replaced" {
  tab = open_at_corner(Example.gusset.job().plan, 2)
  tab.press("right")
  steps.open_example(test_tabs.open_tab("/"), "Exhaust hanger, which passes")
  tab.press_in("Corner 2", "right")
  expect steps.saved_job(tab).plan
    == reshaping.with_corner_at(Example.hanger.job().plan, 1, Point { x: 173, y: 70 })
}

test "a run of moves carries on after an undo and a redo, but not after a reload" {
  set_time_limit(180s)
  (reloads, place) = each((false, "(220.7, 113.8)"), (true, "(215.9, 119.0)"))
  tab = open_at_corner(Example.gusset.job().plan, 2)
  for _ in 0..20 {
    tab.press_in("Corner 2", "right")
    if reloads {
      tab.reload()
      tab.click("Outline tool")
    } else {
      tab.click("Undo")
      tab.click("Redo")
    }
  }

  expect on_sheet(tab, ["Stop 2"]) == [place]
}
