// The grains that lie still in a vessel. They're stacked in columns, and a large grain lies across
// several. It can't move until all that's on top of it has, which is how pieces lock together.
//
// x is measured from the middle of the vessel, and heights run upward.
import shading { Vec2, vec2 }
import ../rules/spices { Spice }
import ./habits { column_width, habits }

// One grain as it's seen. `id` is its number in the ledger, and `turn` is its angle.
pub data Piece { id: Int, spice: Spice, turn: F32 }

// `first` is the leftmost column that the grain covers, and `base` is the height of its underside.
pub data Lying { piece: Piece, first: Int, x: F32, base: F32 }

// `below` is what the column's height goes back to when the grain is lifted.
data Layer { grain: Lying, below: F32 }

pub type Pile {
  pub readonly floor: List<F32>,
  pub readonly tops: List<F32>,
  stacks: List<List<Layer>>,
  pub readonly has_walls: Bool,
}

pub fn Pile.new(floor: [F32], has_walls: Bool) -> Pile {
  Pile { floor, tops: floor, stacks: List.filled(floor.size, []), has_walls }
}

pub fn Pile.half_width(self) -> F32 { F32(@floor.size) * column_width / 2 }

pub fn Pile.middle_of(self, column: Int) -> F32 {
  (F32(column) + 0.5) * column_width - @half_width()
}

// The first of the `span` columns that are centered on x, or of the nearest ones in the vessel.
pub fn Pile.column_at(self, x: F32, span: Int = 1) -> Int {
  ((x + @half_width()) / column_width - F32(span - 1) / 2).to_int_clamped(0, @floor.size - span)
}

// The mean height of some columns. Past an open edge there's only the bare rim.
pub fn Pile.level(self, first: Int, count: Int) -> F32 {
  var sum: F32 = 0
  for column in first..first + count {
    inside = column.clamp(0, @tops.size - 1)
    sum += if inside == column or @has_walls { @tops[inside] } else { @floor[inside] }
  }

  sum / F32(count)
}

// The height at which a grain of this spice would lie, if it stopped at x.
pub fn Pile.surface(self, x: F32, spice: Spice) -> F32 {
  span = habits(spice).span
  @level(@column_at(x, span), span)
}

// The direction of the surface ahead of a grain, as a unit vector whose y runs down. `heading` is 1
// for the right and -1 for the left. A wall counts as a sheer climb.
pub fn Pile.way_ahead(self, spice: Spice, first: Int, base: F32, heading: F32) -> Vec2 {
  habit = habits(spice)
  is_at_edge = if heading > 0 { first + habit.span == @tops.size } else { first == 0 }
  if is_at_edge and @has_walls { return vec2(0, -1) }

  ahead = @level(if heading > 0 { first + habit.span } else { first - habit.reach }, habit.reach)
  distance = F32(habit.span + habit.reach) * column_width / 2
  vec2(heading * distance, base - ahead).normalize_or_zero()
}

// The grain beds in level, so the pile grows by just the grain's own area.
pub fn Pile.lay(edit self, piece: Piece, x: F32) {
  habit = habits(piece.spice)
  first = @column_at(x, habit.span)
  grain = Lying { piece, first, x, base: @level(first, habit.span) }
  for column in first..first + habit.span {
    @stacks[column].push(Layer { grain, below: @tops[column] })
    @tops[column] = grain.base + habit.thickness
  }
}

// The top grain of a column, unless another one lies on some part of it.
pub fn Pile.free_grain(self, column: Int) -> Lying? {
  grain = (try @stacks[column].last()).grain
  for covered in grain.first..grain.first + habits(grain.piece.spice).span {
    if @stacks[covered].last()?.grain.piece.id != grain.piece.id { return none }
  }

  grain
}

// The grain has to be one that free_grain has just found.
pub fn Pile.lift(edit self, grain: Lying) {
  for column in grain.first..grain.first + habits(grain.piece.spice).span {
    layer = @stacks[column].pop() else panic("a lifted grain wasn't in the pile")
    @tops[column] = layer.below
  }
}

// Calls `visit` once for each grain.
pub fn Pile.each_grain(self, visit: fn(Lying)) {
  for column, stack in @stacks {
    for layer in stack {
      if layer.grain.first == column { visit(layer.grain) }
    }
  }
}
