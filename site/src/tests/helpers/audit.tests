import ../../motion/grains { Grains }
import ../../motion/pile { Piece }
import ../../motion/vessels { Vessel }
import ../../rules/ledger { Grain, Place }

// Looks for every grain in the heaps and in the air. Each has to be found once, where the ledger
// says that it is and as the spice that it says, or else be in a sack and not be found at all.
pub fn agrees_with_ledger(grains: Grains) -> Bool {
  var seen = List<(Piece, Place)>()
  for grain in grains.flying { seen.push((grain.piece, :air)) }
  for vessel in Vessel.all {
    for grain in grains.heap(vessel).rolling { seen.push((grain.piece, vessel.place)) }
    grains.heap(vessel).pile.each_grain(grain => seen.push((grain.piece, vessel.place)))
  }

  entries = grains.ledger.grains
  Set.of(seen.map(sighting => sighting.0.id)).size == seen.size
    and seen.all(((piece, place)) => entries[piece.id] == Grain { spice: piece.spice, place })
    and seen.size == entries.count(grain => grain.place != :sack)
    and grains.ledger.total() == 24_000
}
