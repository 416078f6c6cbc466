import ./statics { Motion }
import ./vector { Vector }

// A motion as a person would describe it.
pub type Movement = slide(direction: Vector) | turn(pivot: Vector, is_clockwise: Bool)

pub fn Movement.of(motion: Motion) -> Movement {
  velocity = Vector { x: F64(motion.x), y: F64(motion.y) }
  if motion.turn == 0 { return :slide(velocity.unit()) }
  :turn(velocity.left() / F64(motion.turn), motion.turn < 0)
}
