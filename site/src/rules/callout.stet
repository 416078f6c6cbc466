// What the part's drawing says about a point to measure.
import json { Json }

pub const longest_name = 24

pub type Name = Text where it.char_count() <= longest_name, "A name can have up to 24 characters."

// How far a point may be off either way, in micrometers.
pub type Tolerance = Int where 1 <= it <= 5000, "The tolerance must be from 1 to 5000 µm."

pub data Callout is Json { name: Name = "", tolerance: Tolerance? = none }
