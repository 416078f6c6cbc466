// What a press on the plate does, and a drag, whether it's made with a mouse or a finger.
//
// The board sends a mouse's events straight here, and a finger's by way of fingers.stet, which
// holds back those that zoom or pan. Only this file passes them on: to the sketch while a part is
// being drawn, and otherwise to the editor.
import ./drawing
import ./editor
import ./rules/plate
import ./rules/vector { Vector }
import ./sketch

// Where a mouse or a finger is on the plate. `slack` is how far it may miss something by, which is
// a few pixels however large the plate is drawn.
pub data Pointer { id: Int, at: Vector, slack: F64 }

// The drawing is as large as it can be in the middle of its element.
pub fn Pointer.of(event: PointerEvent) -> Pointer {
  scale = min(event.width / drawing.width, event.height / drawing.height)
  at = Vector {
    x: F64(plate.width) / 2.0 + (event.x - event.width / 2.0) / scale,
    y: F64(plate.height) / 2.0 - (event.y - event.height / 2.0) / scale,
  }

  Pointer { id: event.id, at, slack: (if event.touch { 12.0 } else { 7.0 }) / scale }
}

// Returns false if there's nothing there. Nothing is saved until the release.
pub fn press(pointer: Pointer) -> Bool {
  if not sketch.is_open { return editor.press(pointer) }
  sketch.press(pointer)
  true
}

// It may be pressed or not.
pub fn move_to(pointer: Pointer) {
  if sketch.is_open { sketch.aim(pointer) } else { editor.move_to(pointer) }
}

pub fn release(id: Int) {
  if sketch.is_open { sketch.release(id) } else { editor.release(id) }
}

// A sketch shows no next corner while the pointer is off the plate.
pub fn leave() { sketch.look_away() }

pub fn cancel() {
  editor.cancel_drag()
  sketch.look_away()
}
