// The grains that lie still in a vessel. They're stacked in columns, and a large grain lies across
// several. It can't move until all that's on top of it has, which is how pieces lock together.
//
// x is measured from the middle of the vessel, and heights run upward.
import shading { Vec2, vec2 }
import ../rules/spices { Spice }
import ./habits { column_width, habits }

// A wall is as good as a sheer climb.
pub const wall_gradient: F32 = -1000

// One grain as it's seen. `id` is its number in the ledger, and `turn` is its angle.
pub data Piece { id: Int, spice: Spice, turn: F32 }

// Which grain a piece is, however it's turned.
pub data Tag { id: Int, spice: Spice }

pub spec fn Piece.tag(self) -> Tag { Tag { id: @id, spice: @spice } }

// 1 if this is the grain with that tag, and otherwise 0. Proofs add these up to count grains.
pub spec fn Piece.copies(self, tag: Tag) -> Int {
  if @id == tag.id and @spice == tag.spice { 1 } else { 0 }
}

// The grain's middle when its underside is at this height. Here y runs down, as a Pose expects.
pub fn Piece.center_at(self, x: F32, base: F32) -> Vec2 {
  vec2(x, -base - habits(@spice).thickness / 2)
}

pub fn Piece.moment_at(self, x: F32) -> Int {
  @spice.carats * x.round().to_int_clamped(-9999, 9999)
}

// `first` is the leftmost column that the grain covers, and `base` is the height of its underside.
// `footing` is how well it holds, as a share of its spice's own grip.
pub data Lying { piece: Piece, first: Int, x: F32, base: F32, footing: F32 }

fn Lying.is_same_as(self, other: Lying) -> Bool {
  @piece.id == other.piece.id and @piece.spice == other.piece.spice and @first == other.first
}

// `below` is what the column's height goes back to when the grain is lifted.
data Layer { grain: Lying, below: F32 }

pub type Pile {
  pub readonly floor: List<F32>,
  pub readonly tops: List<F32>,
  stacks: List<List<Layer>>,
  pub readonly has_walls: Bool,
  pub readonly moment: Int = 0,
}

// How many times a grain is in the pile. One that covers several columns is counted in its first.
pub spec fn Pile.copies(self, tag: Tag) -> Int {
  claim result >= 0

  range_list(0, @stacks.size).sum(column => copies_in(@stacks[column], column, tag))
}

spec fn copies_in(stack: [Layer], column: Int, tag: Tag) -> Int {
  claim result >= 0

  stack.sum(layer => if layer.grain.first == column { layer.grain.piece.copies(tag) } else { 0 })
}

// A change to one column changes the pile's count by as much as that column's.
proof fn one_column_changed(before: Pile, after: Pile, column: Int, tag: Tag) {
  require 0 <= column < before.stacks.size, after.stacks.size == before.stacks.size
  require every other in 0..before.stacks.size {
    other == column or identical(after.stacks[other], before.stacks[other])
  }

  claim after.copies(tag) - copies_in(after.stacks[column], column, tag)
    == before.copies(tag) - copies_in(before.stacks[column], column, tag)

  sum_differs_at(
    range_list(0, before.stacks.size),
    column,
    k => copies_in(after.stacks[k], k, tag),
    k => copies_in(before.stacks[k], k, tag),
  )
}

pub fn Pile.new(floor: [F32], has_walls: Bool) -> Pile {
  claim every tag: Tag { result.copies(tag) == 0 }

  Pile { floor, tops: floor, stacks: List.filled(floor.size, []), has_walls }
}

pub fn Pile.half_width(self) -> F32 { F32(@floor.size) * column_width / 2 }

pub fn Pile.middle_of(self, column: Int) -> F32 {
  (F32(column) + 0.5) * column_width - @half_width()
}

// The first of the `span` columns that are centered on x, or of the nearest ones in the vessel.
pub fn Pile.column_at(self, x: F32, span: Int = 1) -> Int {
  ((x + @half_width()) / column_width - F32(span - 1) / 2).to_int_clamped(0, @floor.size - span)
}

// The mean height of some columns. Past an open edge there's only the bare rim.
pub fn Pile.level(self, first: Int, count: Int) -> F32 {
  var sum: F32 = 0
  for column in first..first + count {
    inside = column.clamp(0, @tops.size - 1)
    sum += if inside == column or @has_walls { @tops[inside] } else { @floor[inside] }
  }

  sum / F32(count)
}

// The height at which a grain of this spice would lie, if it stopped at x.
pub fn Pile.surface(self, x: F32, spice: Spice) -> F32 {
  span = habits(spice).span
  @level(@column_at(x, span), span)
}

// How steeply the surface falls away from a grain. `heading` is 1 for the right and -1 for the
// left.
pub fn Pile.gradient(self, spice: Spice, first: Int, base: F32, heading: F32) -> F32 {
  habit = habits(spice)
  is_at_edge = if heading > 0 { first + habit.span == @tops.size } else { first == 0 }
  if is_at_edge and @has_walls { return wall_gradient }

  ahead = @level(if heading > 0 { first + habit.span } else { first - habit.reach }, habit.reach)
  (base - ahead) / (F32(habit.span + habit.reach) * column_width / 2)
}

// How a grain would lie if it stopped at x.
pub fn Pile.place(self, piece: Piece, x: F32, footing: F32 = 1) -> Lying {
  span = habits(piece.spice).span
  first = @column_at(x, span)
  limit = @half_width() - F32(span) * column_width / 2
  Lying { piece, first, x: x.clamp(-limit, limit), base: @level(first, span), footing }
}

// The pile rises most under the grain's middle, and by its thickness on average.
pub fn Pile.lay(edit self, piece: Piece, x: F32, footing: F32 = 1) {
  claim every tag: Tag { @copies(tag) == (old self).copies(tag) + piece.copies(tag) }
  claim @has_walls == old @has_walls

  (grain, habit) = (Lying { ..@nestle(piece, x), footing }, habits(piece.spice))
  @moment += piece.moment_at(grain.x)
  for position in 0..habit.span {
    invariant every tag: Tag {
      @copies(tag) == (old self).copies(tag) + if position > 0 { piece.copies(tag) } else { 0 }
    }

    spec before = self
    column = grain.first + position
    @stacks[column].push(Layer { grain, below: @tops[column] })
    @tops[column] += habit.thickness * bulge(position, habit.span)
    prove every tag: Tag {
      @copies(tag) == before.copies(tag) + if position == 0 { piece.copies(tag) } else { 0 }
    } by {
      one_column_changed(before, self, column, tag)
    }
  }
}

// A grain that stops beside a hollow drops into it, unless it's sticky enough to hang on.
fn Pile.nestle(self, piece: Piece, x: F32) -> Lying {
  claim identical(result.piece, piece)

  (here, habit) = (@place(piece, x), habits(piece.spice))
  for distance in [column_width, column_width * F32(habit.span)] {
    (left, right) = (@place(piece, x - distance), @place(piece, x + distance))
    lower = if left.base < right.base { left } else { right }
    if here.base - lower.base > min(habit.slip, 2) * distance { return lower }
  }

  here
}

// An arch over `span` columns, whose heights have a mean of 1.
fn bulge(position: Int, span: Int) -> F32 {
  F32(6 * (position + 1) * (span - position)) / F32((span + 1) * (span + 2))
}

pub fn Pile.top_grain(self, column: Int) -> Lying? { @stacks[column].last()?.grain }

// Whether any grain lies within this many columns of x.
pub fn Pile.has_grains_near(self, x: F32, columns: Int) -> Bool {
  middle = @column_at(x)
  any column in max(middle - columns, 0)..min(middle + columns + 1, @tops.size) {
    @top_grain(column) is not none
  }
}

// Nothing else is on top, in any column that the grain covers.
pub spec fn Pile.is_uncovered(self, grain: Lying) -> Bool {
  every column in grain.first..grain.first + habits(grain.piece.spice).span {
    if 0 <= column < @stacks.size and @stacks[column].last() is some(top) {
      top.grain.is_same_as(grain)
    }
  }
}

// One of the grains that lie on some part of this one.
pub fn Pile.cover_of(self, grain: Lying) -> Lying? {
  claim (result is none) == @is_uncovered(grain)

  for column in grain.first..grain.first + habits(grain.piece.spice).span {
    if @top_grain(column) is some(top) and not top.is_same_as(grain) { return top }
  }

  none
}

// The top grain of a column, unless another one pins it.
pub fn Pile.free_grain(self, column: Int) -> Lying? {
  grain = try @top_grain(column)
  if @cover_of(grain) is none { grain } else { none }
}

pub fn Pile.lift(edit self, grain: Lying) {
  proved require @is_uncovered(grain)
  claim every tag: Tag {
    @copies(tag) == (old self).copies(tag) - grain.piece.copies(tag)
  }

  claim @has_walls == old @has_walls

  @moment -= grain.piece.moment_at(grain.x)
  for column in grain.first..grain.first + habits(grain.piece.spice).span {
    invariant every tag: Tag {
      (old self).copies(tag) - @copies(tag)
        == if column > grain.first { grain.piece.copies(tag) } else { 0 }
    }

    spec before = self
    layer = @stacks[column].pop() else panic("a lifted grain wasn't in the pile")
    @tops[column] = layer.below
    prove every tag: Tag {
      before.copies(tag) - @copies(tag)
        == if column == grain.first { grain.piece.copies(tag) } else { 0 }
    } by {
      one_column_changed(before, self, column, tag)
    }
  }
}

// Calls `visit` once for each grain.
pub fn Pile.each_grain(self, visit: fn(Lying)) {
  for column, stack in @stacks {
    for layer in stack {
      if layer.grain.first == column { visit(layer.grain) }
    }
  }
}

pub fn Pile.grains(self) -> List<Lying> {
  claim every tag: Tag { result.sum(grain => grain.piece.copies(tag)) == @copies(tag) }

  var grains = List<Lying>()
  @each_grain(grain => grains.push(grain))
  grains
}
