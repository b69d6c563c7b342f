// How each spice behaves in a heap. Lengths are in the stall's units, which are about a pixel.
import ../rules/spices { Spice }

pub const gravity: F32 = 1500

// A heap is kept as a row of columns of this width.
pub const column_width: F32 = 4

// A grain takes up `span` columns to a height of `thickness`, and feels the slope of the next
// `reach` columns. It stops rolling on a gradient that's under `rest`, and once it has stopped, it
// holds until the gradient is over `slip`. `bounce` is the share of a fall's speed that it keeps,
// and `drag` slows it as it rolls.
pub data Habits {
  span: Int,
  thickness: F32,
  reach: Int,
  rest: F32,
  slip: F32,
  bounce: F32,
  drag: F32,
}

fn Habits.new(
  span: Int,
  thickness: F32,
  reach: Int,
  rest: F32,
  slip: F32,
  bounce: F32,
  drag: F32,
) -> Habits {
  Habits { span, thickness, reach, rest, slip, bounce, drag }
}

// Round seeds come first, then spiky pieces, and then the damp powder.
pub table habits(spice: Spice) -> Habits {
  :peppercorn => Habits(3, 7, 9, 0.3, 0.42, 0.34, 1.2)
  :mustard    => Habits(1, 5, 7, 0.4, 0.58, 0.16, 3)
  :cardamom   => Habits(4, 10, 7, 0.5, 0.7, 0.16, 4)
  :chili      => Habits(2, 4.5, 6, 0.7, 1.0, 0.06, 5)
  :star_anise => Habits(6, 15, 6, 0.7, 1.3, 0.12, 6)
  :turmeric   => Habits(1, 4, 3, 1.05, 4.5, 0, 7)
}

pub fn Habits.area(self) -> F32 { F32(@span) * column_width * @thickness }

pub fn Habits.is_round(self) -> Bool { @slip < 0.6 }
