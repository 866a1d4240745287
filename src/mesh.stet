// A part's surface, as CAD gives it.
import ./grid { Point }

// A mesh's coordinates are whole millionths. As in CAD, z points up and y to the back.
pub const farthest = 100_000_000_000

// Seen from outside, the corners go counterclockwise.
pub type Triangle = [Point; 3]
