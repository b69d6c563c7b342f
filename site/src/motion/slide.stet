// The grains that are moving over a pile, taken together as one layer.
import random { Rng }
import shading { Vec2, abs }
import ../rules/spices { Spice, spice_count }
import ./habits { column_width, gravity, habits }
import ./pile { Lying, Piece, Pile, Tag }

// Each grain is felt this many columns to either side.
const spread = 4

const stripe_depth: F32 = 11

// `speed` is along the surface, and is positive to the right. `climb` is the speed of a hop.
pub data Rolling { piece: Piece, x: F32, base: F32, speed: F32, climb: F32 = 0 }

pub spec fn copies_among(grains: [Rolling], tag: Tag) -> Int {
  claim result >= 0

  grains.sum(grain => grain.piece.copies(tag))
}

pub fn Rolling.of(grain: Lying) -> Rolling {
  Rolling { piece: grain.piece, x: grain.x, base: grain.base, speed: 0 }
}

// The grain's middle, in its vessel's frame.
pub fn Rolling.center(self) -> Vec2 { @piece.center_at(@x, @base) }

// A grain falls until it meets the surface, and skips off it again if it's quick.
pub fn Rolling.hop(edit self, ground: F32, seconds: F32, edit rng: Rng) {
  @climb -= gravity * seconds
  @base += @climb * seconds
  if @base > ground { return }
  @base = ground
  @climb = abs(@speed) * (habits(@piece.spice).bounce + 0.2) * F32(rng.float())
}

// The depth of the layer in each column, and how much area each spice has in it.
pub type Slide { depths: List<F32>, areas: [F32; spice_count] }

pub fn Slide.of(grains: [Rolling], pile: Pile) -> Slide {
  var depths = List.filled(pile.tops.size, F32(0)), areas = [F32(0); spice_count]
  for grain in grains {
    (middle, area) = (pile.column_at(grain.x), habits(grain.piece.spice).area())
    areas[Int(grain.piece.spice)] += area
    for column in max(middle - spread, 0)..min(middle + spread + 1, depths.size) {
      share = F32(spread + 1 - (column - middle).abs()) / F32((spread + 1) * (spread + 1))
      depths[column] += area * share / column_width
    }
  }

  Slide { depths, areas }
}

pub fn Slide.depth(self, column: Int) -> F32 { @depths[column.clamp(0, @depths.size - 1)] }

// How steeply the layer thins toward the right. This is what makes a crowd of grains spread out.
pub fn Slide.gradient(self, column: Int) -> F32 {
  (@depth(column - 2) - @depth(column + 2)) / (4 * column_width)
}

// Grains in a slide carry one another along, so each moves with the mean grip of them all. This is
// that grip, as a share of a spice's own.
pub fn Slide.footing(self, spice: Spice) -> F32 {
  Spice.all.sum(other => @areas[Int(other)] * habits(other).rest) / @areas.sum()
    / habits(spice).rest
}

// The spice that a slide is laying down, and how much of it has settled.
pub data Stripe { spice: Spice, area: F32 = 0 }

// A slide sorts itself. The smallest grains sift to the bottom and settle, while the others ride on
// top and gather. Once there's a bed for those to catch on, they settle together, and the first
// kind rides. That's how a mixture comes to rest in stripes.
pub fn Slide.next_stripe(self, current: Stripe?) -> Stripe? {
  moving = Spice.all.filter(spice => @areas[Int(spice)] > 0)
  if current is not some(stripe) or not moving.has(stripe.spice) {
    return Stripe { spice: try moving.min_by(spice => habits(spice).area()) }
  }

  width = F32(@depths.count(depth => depth > 0)) * column_width
  is_running_out = @areas[Int(stripe.spice)] * 30 < @areas.sum()
  if stripe.area < stripe_depth * width and not is_running_out { return stripe }
  riders = moving.filter(spice => spice != stripe.spice)
  Stripe { spice: riders.max_by(spice => @areas[Int(spice)]) else return stripe }
}
