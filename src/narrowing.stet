// A place where the plastic may be narrower than its cubes read: a neck, or a slice of a low rib.
import ./grid { Point }

pub data Narrowing { width_squared: u32, cubes: List<Point> } where width_squared > 0
