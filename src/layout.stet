// Where things go across the picture, in pixels.
import ./drawing { Area }

pub const page_width = 1600.0
pub const left_margin = 40.0
pub const right_margin = page_width - left_margin

const sky_left = 790.0

// The sky map and the close-ups are one above the other, and reach the right margin.
pub fn sky_area(top: F64, height: F64) -> Area {
  Area { left: sky_left, top, width: right_margin - sky_left, height }
}
