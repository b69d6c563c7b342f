// Enters the moves of real grains in the ledger. A caller has to prove that the ledger has each
// grain where it's said to come from.
import ../rules/ledger { Grain, Ledger, Place }
import ./pile { Piece, Tag }
import ./slide { Rolling, copies_among }

// 1 if the ledger has this grain in this place, and otherwise 0.
pub spec fn entries(ledger: Ledger, place: Place, tag: Tag) -> Int {
  if ledger.grains.get(tag.id) == Grain { spice: tag.spice, place } { 1 } else { 0 }
}

// What a place gains when this many copies of a grain are moved.
pub spec fn gain(place: Place, from: Place, to: Place, copies: Int) -> Int {
  (if place == to { copies } else { 0 }) - (if place == from { copies } else { 0 })
}

pub fn enter(edit ledger: Ledger, piece: Piece, from: Place, to: Place) {
  proved require entries(ledger, from, piece.tag()) == 1
  claim every tag: Tag, place: Place {
    entries(ledger, place, tag)
      == entries(old ledger, place, tag) + gain(place, from, to, piece.copies(tag))
  }

  claim every place: Place {
    place == from or place == to or ledger.blend_in(place) == (old ledger).blend_in(place)
  }

  ledger.move(piece.id, to)
}

pub fn enter_all(edit ledger: Ledger, grains: [Rolling], from: Place, to: Place) {
  proved require every tag: Tag { copies_among(grains, tag) <= entries(ledger, from, tag) }
  claim every tag: Tag, place: Place {
    entries(ledger, place, tag)
      == entries(old ledger, place, tag) + gain(place, from, to, copies_among(grains, tag))
  }

  claim every place: Place {
    if grains.is_empty() or (place != from and place != to) {
      ledger.blend_in(place) == (old ledger).blend_in(place)
    }
  }

  for k, grain in grains {
    invariant every tag: Tag { copies_among(grains[k..], tag) <= entries(ledger, from, tag) }

    enter(edit ledger, grain.piece, from, to)
  }
}
