// What a press on the plate does, and a drag, whether it's made with a mouse or a finger.
import ./drawing
import ./editor { Touch }
import ./rules/plate
import ./rules/vector { Vector }
import ./sketch

// The drawing is as large as it can be in the middle of its element.
pub fn touch_of(event: PointerEvent) -> Touch {
  scale = min(event.width / drawing.width, event.height / drawing.height)
  at = Vector {
    x: F64(plate.width) / 2.0 + (event.x - event.width / 2.0) / scale,
    y: F64(plate.height) / 2.0 - (event.y - event.height / 2.0) / scale,
  }

  Touch { id: event.id, at, slack: (if event.touch { 12.0 } else { 7.0 }) / scale }
}

// Returns false if there's nothing there. Nothing is saved until the release.
pub fn press(touch: Touch) -> Bool {
  if sketch.is_open { sketch.press(touch) }
  sketch.is_open or editor.press(touch)
}

pub fn move_to(touch: Touch) {
  if sketch.is_open { sketch.aim(touch) } else { editor.move_to(touch) }
}

pub fn release(id: Int) {
  if sketch.is_open { sketch.release(id) } else { editor.release(id) }
}

pub fn cancel() {
  editor.cancel_drag()
  sketch.look_away()
}
