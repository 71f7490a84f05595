// A finger that lands on a control may only be there to scroll the page.

// A browser has decided whether to scroll by the time that a finger has gone 15 px.
const lead_pixels = 16.0

// Where a finger came down. It's only kept for as long as the finger may be scrolling.
pub data Landing { x: F64, y: F64 }

pub fn Landing.is_dragged_to(self, x: F64, y: F64) -> Bool { is_drag(x - @x, y - @y) }

// Whether a finger that has come this far is dragging, where the page only scrolls up and down.
fn is_drag(across: F64, down: F64) -> Bool { across.abs() > down.abs() + lead_pixels }

test is_drag {
  17.0, 0.0    => true
  -40.0, 20.0  => true
  15.0, 0.0    => false
  60.0, -60.0  => false
  20.0, -150.0 => false
}
