// A method is a way to measure out an order. Each of its moves is one that a person can make with
// no more to go by than whether the beam is level.
import ./spices { Blend, Spice }
import ./weights { Brass, Side, Weights }

// No method asks a pan to hold more spice than this, in carats.
pub const pan_limit = 800

// `pour` adds a spice until the beam is level, and `halve` shares a pan's heap with the other pan
// until it is. `sell` tips a pan into the jar, and `put_back` tips it into the sack.
pub type Move =
  | place(Brass, Side)
  | lift(Brass)
  | pour(Spice, Side)
  | halve(Side)
  | sell(Side)
  | put_back(Side)

type Portion { spice: Spice, carats: Int }
  // No grain is ever split, and no pan is overfilled.
  claim @carats % @spice.carats == 0 and 0 < @carats <= pan_limit

// The scales on paper, where nothing spills.
type Bench { weights: Weights, heaps: [Portion?; 2] = [none, none], jar: Blend = Blend {} }

// What a method leaves in the jar, or none if one of its moves can't be made.
pub fn rehearse(provided: [Brass], method: [Move]) -> Blend? {
  claim if result is not none {
    every move in method {
      if move is :place(brass, _) { provided.has(brass) }
    }
  }

  // No spice comes from nowhere: there's none in the jar without brass to weigh it against.
  claim if provided.is_empty() and result is some(jar) { jar == Blend {} }

  var bench = Bench { weights: Weights.new(provided) }
  for move in method {
    if not bench.make(move) { return none }
  }

  bench.jar
}

fn Bench.make(edit self, move: Move) -> Bool {
  spec before = old self

  // Selling adds just the tipped heap to the jar, and no other move changes the jar.
  claim if result and move is :sell(side) {
    before.heap(side) is some(heap) and every spice: Spice {
      @jar.of(spice) == before.jar.of(spice) + if spice == heap.spice { heap.carats } else { 0 }
    }
  } else {
    @jar == before.jar
  }

  // A weight goes from the rack to a pan or back, and only in a move that names it.
  claim if result {
    every brass: Brass {
      spec (from, to) = (before.weights.spot(brass), @weights.spot(brass))
      match move {
        :place(placed, side) if placed == brass => from == :rack and to == :pan(side)
        :lift(lifted) if lifted == brass => from is :pan(_) and to == :rack
        else => to == from
      }
    }
  }

  // What each move needs of the heaps, and what it does to them.
  claim if result {
    match move {
      :place(_, _) | :lift(_) => @heaps == before.heaps
      :pour(spice, side) => before.heap(side) is none
        and @heap(side)?.spice == spice
        and @heap(side.other) == before.heap(side.other)
        and @load(:left) == @load(:right)
      :halve(side) => before.heap(side) is some(whole)
        and before.load(side) == whole.carats
        and before.load(side.other) == 0
        and @heap(side) is some(half)
        and half.spice == whole.spice
        and 2 * half.carats == whole.carats
        and @heap(side.other) == half
      :sell(side) | :put_back(side) => before.heap(side) is not none
        and @load(side) == 0
        and @heap(side.other) == before.heap(side.other)
    }
  }

  match move {
    :place(brass, side) => {
      if @weights.spot(brass) != :rack { return false }
      @weights.move(brass, :pan(side))
    }
    :lift(brass) => {
      if @weights.spot(brass) is not :pan(_) { return false }
      @weights.move(brass, :rack)
    }
    :pour(spice, side) => return @pour(spice, side)
    :halve(side) => return @halve(side)
    :sell(side) => {
      heap = @tip(side) else return false
      @jar.add(heap.spice, heap.carats)
    }
    :put_back(side) => return @tip(side) is not none
  }

  true
}

spec fn Bench.heap(self, side: Side) -> Portion? { @heaps[Int(side)] }

fn Bench.load(self, side: Side) -> Int {
  claim result == @weights.load(side) + if @heap(side) is some(heap) { heap.carats } else { 0 }

  @weights.load(side) + (@heaps[Int(side)]?.carats else 0)
}

// The pan has to be free of other spice, and a whole number of grains has to level the beam.
fn Bench.pour(edit self, spice: Spice, side: Side) -> Bool {
  claim if result { @load(:left) == @load(:right) }

  carats = @load(side.other) - @load(side)
  if @heaps[Int(side)] is not none or not (0 < carats <= pan_limit) { return false }
  if carats % spice.carats != 0 { return false }
  @heaps[Int(side)] = Portion { spice, carats }
  true
}

// The heap has to be all that's on the scales, and no grain can be split.
fn Bench.halve(edit self, side: Side) -> Bool {
  claim if result {
    @load(:left) == @load(:right) and 2 * @load(side) == old @load(side)
  }

  Portion { spice, carats } = copy @heaps[Int(side)] else return false
  if @weights.load(side) != 0 or @weights.load(side.other) != 0 { return false }
  if @heaps[Int(side.other)] is not none or carats % (2 * spice.carats) != 0 { return false }
  half = Portion { spice, carats: carats / 2 }
  @heaps = [half, half]
  true
}

// A pan can't be tipped with brass in it.
fn Bench.tip(edit self, side: Side) -> Portion? {
  if @weights.load(side) != 0 { return none }
  @heaps[Int(side)].take()
}
