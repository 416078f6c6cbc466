import test_tabs { css, open_tab, wait }
import ./steps { click_at, drag, point, press_at, selection, verdict }

with test_tabs

test "a piece is dragged just as far when the plate is zoomed in" {
  tab = open_tab("/")
  tab.click("Zoom in")
  wait(1s)
  drag(tab, (224.0, 112.0), (177.0, 112.0))
  expect selection(tab) == "Clamp at (177, 108)"
}

test "the arrow keys move a piece that was clicked" {
  tab = open_tab("/")
  click_at(tab, 30.0, 150.0)
  tab.press("up")
  expect selection(tab) == "Stop 3 at (60, 147)"
  tab.press("escape")
  tab.press("enter")
  expect selection(tab) == "Stop 3 at (60, 147)"
}

test "a finger drags a piece, and a second finger puts it back" {
  tab = steps.open_by_touch()
  board = css("#board")
  tab.finger_down(board, 224.0, 128.0)
  tab.finger_move(board, 177.0, 128.0)
  expect verdict(tab) == "Passes"
  tab.finger_down(board, 280.0, 30.0, finger: 2)
  tab.finger_up(finger: 2)
  tab.finger_up()
  expect verdict(tab) != "Passes" and tab.is_disabled("Undo")
}

test "a drag can't overwrite a job that another tab has opened meanwhile" {
  (other, tab) = (open_tab("/"), open_tab("/"))
  press_at(tab, 224.0, 112.0)
  point(tab, 177.0, 112.0)
  steps.open_example(other, "Frame gusset, which turns")
  point(tab, 176.0, 112.0)
  tab.pointer_up()
  expect verdict(tab) == "Fails: it can turn" and verdict(other) == "Fails: it can turn"
}

test "the layout can still be changed when the browser has no room to save it" {
  tab = open_tab("/")
  tab.set_storage_full(true)
  tab.focus("Clamp")
  steps.enter(tab, "From corner (mm)", "84")
  expect verdict(tab) == "Passes"
}

test "random use never breaks the page" {
  set_time_limit(180s)
  tab = open_tab("/")
  tab.run_random_steps(120)
}

test "on a phone, the zoom buttons cover none of the plate" {
  tab = open_tab("/")
  tab.resize(390, 800)
  for button in ["Zoom in", "Zoom out", "Show all"] {
    expect not tab.bounding_box(button).overlaps(tab.bounding_box(css("#board .plate")))
  }
}

test "no button covers the plate or another button, in a window of any shape" {
  set_time_limit(120s)
  tab = if each(false, true) { steps.open_by_touch() } else { open_tab("/") }
  for width in [320, 390, 640, 641, 844, 960, 961, 1280, 1920] {
    for height in [390, 800, 1400] {
      tab.resize(width, height)
      plate = tab.bounding_box(css("#board .plate"))
      buttons = tab.bounding_boxes(css(".bench button"))
      expect buttons.size == 10 and not buttons.any(button => button.overlaps(plate))
      expect buttons.all(button => buttons.count(other => other.overlaps(button)) == 1)
    }
  }
}

test "a mouse's drag that the browser cancels changes nothing" {
  tab = open_tab("/")
  press_at(tab, 224.0, 112.0)
  point(tab, 177.0, 112.0)
  expect verdict(tab) == "Passes"
  tab.fire_event(css("#board"), "pointercancel")
  tab.pointer_up()
  expect selection(tab) == "Clamp at (224, 108)" and tab.is_disabled("Undo")
}

test "a finger's drag that's interrupted changes nothing, and the next one works" {
  tab = steps.open_hanger_by_touch()
  for is_interrupted in [true, false] {
    steps.touch_at(tab, (80.0, 96.0))
    steps.slide_to(tab, (100.0, 96.0))
    if is_interrupted { tab.cancel_touch() } else { tab.finger_up() }
    expect selection(tab) == if is_interrupted { "P1 at (80, 96)" } else { "P1 at (100, 96)" }
    expect tab.is_disabled("Undo") == is_interrupted
  }
}
