fn flat_pile() -> Pile { Pile.new(List.filled(20, 0.0), true) }

fn piece(id: Int, spice: Spice) -> Piece { Piece { id, spice, turn: 0 } }

test "a star pins the powder that it lies on" {
  var pile = flat_pile()
  pile.lay(piece(1, :turmeric), 2)
  expect pile.free_grain(10)?.piece.id == 1

  pile.lay(piece(2, :star_anise), 0)
  expect pile.free_grain(10)?.piece.id == 2

  pile.lay(piece(3, :turmeric), -2)
  expect pile.free_grain(10) is none
}

test "any pile can be taken apart grain by grain, down to the bare floor" (
  drops: List<(Spice, i8)>,
) {
  var pile = flat_pile()
  for id, (spice, x) in drops { pile.lay(piece(id, spice), F32(x) / 3) }

  var lifted = List<Int>()
  for _ in drops {
    for column in 0..20 {
      grain = pile.free_grain(column) else continue
      pile.lift(grain)
      lifted.push(grain.piece.id)
    }
  }

  expect lifted.sorted() == List.filled_by(drops.size, id => id)
  expect pile.tops == pile.floor and pile.moment == 0
}
