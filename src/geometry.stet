// Places in the hall, in whole millimeters. The origin is a corner of the floor, and z points up.

pub const max_mm = 1_000_000

pub type Mm = Int where 0 <= it <= max_mm

// A rectangle on the floor plan.
pub data Area { min_x: Mm, min_y: Mm, max_x: Mm, max_y: Mm } where min_x <= max_x and min_y <= max_y

pub fn Area.between_corners(x1: Mm, y1: Mm, x2: Mm, y2: Mm) -> Area {
  Area { min_x: min(x1, x2), min_y: min(y1, y2), max_x: max(x1, x2), max_y: max(y1, y2) }
}
