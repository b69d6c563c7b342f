// How each spice behaves in a heap. Lengths are in the stall's units, which are about a pixel.
import ../rules/spices { Spice }

pub const gravity: F32 = 1500

// A heap is kept as a row of columns of this width.
pub const column_width: F32 = 4

// A grain takes up `span` columns to a height of `thickness`, and feels the slope of the next
// `reach` columns. It stops rolling on a gradient that's under `rest`, and once it has stopped, it
// holds until the gradient is over `slip`. `bounce` is the share of a fall's speed that it keeps,
// and `drag` slows it as it rolls.
pub data Habits {
  span: Int,
  thickness: F32,
  reach: Int,
  rest: F32,
  slip: F32,
  bounce: F32,
  drag: F32,
}

pub table habits(spice: Spice) -> Habits {
  :peppercorn => Habits { span: 3, thickness: 7, reach: 9, rest: 0.3, slip: 0.42, bounce: 0.34, drag: 1.2 }
  :mustard    => Habits { span: 1, thickness: 5, reach: 7, rest: 0.4, slip: 0.55, bounce: 0.25, drag: 2.5 }
  :cardamom   => Habits { span: 4, thickness: 10, reach: 7, rest: 0.5, slip: 0.7, bounce: 0.16, drag: 4 }
  :chili      => Habits { span: 2, thickness: 4.5, reach: 6, rest: 0.7, slip: 1.0, bounce: 0.06, drag: 5 }
  :star_anise => Habits { span: 6, thickness: 15, reach: 6, rest: 0.7, slip: 1.3, bounce: 0.12, drag: 6 }
  :turmeric   => Habits { span: 1, thickness: 4, reach: 3, rest: 1.05, slip: 4.5, bounce: 0, drag: 7 }
}
