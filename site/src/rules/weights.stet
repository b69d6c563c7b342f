// The brass weights, and the places where they can stand.
import ./ledger { Place }

pub table Side | pan: Place | other: Side {
  left         | :left_pan  | :right
  right        | :right_pan | :left
}

pub table Brass | carats: Int {
  small         | 150
  medium        | 400
  large         | 800
}

// Only some of the weights are provided for each order, and the rest are put away.
pub type Spot = away | rack | hand | pan(Side)

pub type Weights { spots: [Spot; 3] }

pub fn Weights.new(provided: [Brass]) -> Weights {
  claim every brass: Brass { (result.spot(brass) == :away) == not provided.has(brass) }

  Weights {
    spots: [
      first_spot(:small, provided),
      first_spot(:medium, provided),
      first_spot(:large, provided),
    ],
  }
}

fn first_spot(brass: Brass, provided: [Brass]) -> Spot {
  if provided.has(brass) { :rack } else { :away }
}

pub fn Weights.spot(self, brass: Brass) -> Spot { @spots[Int(brass)] }

// The same weights are out, wherever they stand.
pub spec fn Weights.is_same_set(self, other: Weights) -> Bool {
  every brass: Brass { (@spot(brass) == :away) == (other.spot(brass) == :away) }
}

// A weight that's been put away stays there, whatever is asked.
pub fn Weights.move(edit self, brass: Brass, to: Spot) {
  claim @spot(brass) == if old @spot(brass) == :away { Spot.away } else { to }
  claim every other: Brass { other == brass or @spot(other) == old @spot(other) }

  if @spot(brass) != :away { @spots[Int(brass)] = to }
}

// What the brass in a pan weighs.
pub fn Weights.load(self, side: Side) -> Int {
  claim result
    == (if @spot(:small) == :pan(side) { 150 } else { 0 })
      + (if @spot(:medium) == :pan(side) { 400 } else { 0 })
      + (if @spot(:large) == :pan(side) { 800 } else { 0 })

  Brass.all.sum(brass => if @spot(brass) == :pan(side) { brass.carats } else { 0 })
}
