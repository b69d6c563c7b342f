// The ledger says where every grain is. The beam and the customers go by it alone, and other
// modules can only change it by moving a grain from one place to another.
import ./spices { Blend, Spice, supply }

pub type Place = sack | air | scoop | left_pan | right_pan | jar | counter

const place_count = 7

// A grain has one place, so it can't be in two, or in none.
pub data Grain { spice: Spice, place: Place }

// A grain is known by its position in `grains`. `loads` and `contents` are running totals for each
// place, which save adding up thousands of grains on every frame.
pub type Ledger {
  pub readonly grains: List<Grain> = [],
  loads: [Int; place_count] = [0; place_count],
  contents: [Blend; place_count] = [Blend {}; place_count],
}
  claim every place: Place { @loads[Int(place)] == weight_in(@grains, place) }
  claim every place: Place, spice: Spice {
    @contents[Int(place)].of(spice) == spice_in(@grains, place, spice)
  }

pub spec fn weight_in(grains: [Grain], place: Place) -> Int {
  grains.sum(grain => if grain.place == place { grain.spice.carats } else { 0 })
}

pub spec fn spice_in(grains: [Grain], place: Place, spice: Spice) -> Int {
  grains.sum(grain => if grain.place == place and grain.spice == spice { spice.carats } else { 0 })
}

// The whole supply, in its sacks.
pub fn Ledger.new() -> Ledger {
  claim every grain in result.grains { grain.place == :sack }

  var ledger = Ledger {}
  for spice in Spice.all {
    for _ in 0..supply / spice.carats { ledger.stock(spice) }
  }

  ledger
}

fn Ledger.stock(edit self, spice: Spice) {
  @grains.push(Grain { spice, place: :sack })
  @loads[Int(Place.sack)] += spice.carats
  @contents[Int(Place.sack)].add(spice, spice.carats)
}

pub fn Ledger.move(edit self, id: Int, to: Place) {
  require 0 <= id < @grains.size

  // No grain is made or lost, none changes its weight, and no other grain moves.
  claim @grains.size == old @grains.size
  claim @grains[id] == Grain { spice: (old @grains)[id].spice, place: to }
  claim every other in 0..@grains.size { other == id or @grains[other] == (old @grains)[other] }
  claim @total() == old @total()

  Grain { spice, place: from } = copy @grains[id]
  @grains[id].place = to
  @loads[Int(from)] -= spice.carats
  @loads[Int(to)] += spice.carats
  @contents[Int(from)].add(spice, -spice.carats)
  @contents[Int(to)].add(spice, spice.carats)
}

// What all the grains in a place weigh.
pub fn Ledger.load(self, place: Place) -> Int {
  claim result == weight_in(@grains, place)

  @loads[Int(place)]
}

pub fn Ledger.blend_in(self, place: Place) -> Blend {
  claim every spice: Spice { result.of(spice) == spice_in(@grains, place, spice) }

  @contents[Int(place)]
}

// The loads of all the places together.
pub fn Ledger.total(self) -> Int { @loads.sum() }

// Finds up to `limit` grains of a spice that are still in the sack.
pub fn Ledger.find_in_sack(self, spice: Spice, limit: Size) -> List<Int> {
  claim every id in result { @grains.get(id) == Grain { spice, place: :sack } }
  claim every later in 0..result.size {
    every earlier in 0..later { result[earlier] < result[later] }
  }

  var found = List<Int>()
  for id, grain in @grains {
    if found.size == limit { break }
    if grain.spice == spice and grain.place == :sack { found.push(id) }
  }

  found
}
