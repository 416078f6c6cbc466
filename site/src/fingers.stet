// Fingers on the plate. One does what a mouse would, and two only zoom and pan.
//
// A Zoomable keeps any pointer that it's given, and can't be given one later. Any finger may turn
// out to be half of a pinch, so it gets none of them, and they move the plate from here.
import browser
import page { Rect }
import extra/gestures { Motion }
import extra/zoomable { Zoom, Zoomable }
import extra/zoomable/zoom { Extent }
import ./pointer { Pointer }

const most_zoom = 4.0

type Gesture =
  | idle
  // A lone finger's press is held back until it slides or lifts.
  | held_back(Pointer)
  // It was on something, and is now passed on as a mouse's would be.
  | editing
  // It was on nothing, or another finger has joined it. They zoom and pan until all have lifted.
  | viewing

var gesture = Gesture.idle
var down = gestures.Pointers.new()
var taps = gestures.Taps.new()
var shown = Zoom.new()

pub view Frame(children: view()) {
  <Zoomable
    label="The plate"
    fills
    most={most_zoom}
    zoom={edit @shown}
    class="stage"
    class.touched={@are_down}
  >
    children()
  </Zoomable>
}

pub live are_down = @down.count() > 0

pub fn put_down(event: PointerEvent) {
  // Or else the browser would follow a tap by focusing the nearest handle, which selects its piece.
  event.prevent_default()
  event.stop_propagation()
  @down.press(in_frame(event))
  if @down.count() > 1 { return stop_editing() }
  @gesture = :held_back(Pointer.of(event))
  pointer.move_to(Pointer.of(event))
}

pub fn slide(event: PointerEvent) {
  motion = @down.move(in_frame(event))
  if motion is not none { await let_through() }
  if @gesture is :held_back(_) | :editing { return pointer.move_to(Pointer.of(event)) }
  follow(motion else return)
}

pub fn lift(event: PointerEvent) {
  at = in_frame(event)
  is_tap = @down.lift(at)
  if @gesture is :held_back(_) {
    await let_through()
    pointer.move_to(Pointer.of(event))
  }

  if @gesture == :editing {
    pointer.release(event.id)
  } else if is_tap and @taps.is_double(at) {
    follow(Motion { x: at.x, y: at.y, scale: if @shown.scale < most_zoom { 2.0 } else { 0.0 } })
  }

  end_gesture()
}

pub fn cancel(event: PointerEvent) {
  @down.cancel(event)
  stop_editing()
}

fn let_through() {
  :held_back(start) = @gesture else return

  // A field has to take in what's been typed before the press can select something else.
  // `Window.focus` would act too late for that.
  document.element("svg#board").focus(prevent_scroll: true)
  await next_draw()
  @gesture = if pointer.press(start) { :editing } else { :viewing }
}

fn stop_editing() {
  pointer.cancel()
  end_gesture()
}

// Any fingers that are left only zoom and pan.
fn end_gesture() {
  @gesture = if @are_down { :viewing } else { :idle }
}

fn frame() -> Rect {
  page.rect(".zoomable-frame") else panic("The plate is always shown.")
}

// An event's own position is on the plate, which moves under it.
fn in_frame(event: PointerEvent) -> PointerEvent {
  box = frame()
  PointerEvent { ..event, x: event.client_x - box.x, y: event.client_y - box.y }
}

fn follow(motion: Motion) {
  box = frame()
  @shown.follow(motion, Extent(box.width, box.width), Extent(box.height, box.height), most_zoom)
}
