import shading { vec2 }
import ../rules/spices { Spice }
import ./pile { Piece }

const tick: F32 = 1.0 / 60.0

fn settle(edit heap: Heap, pull: Pull, edit rng: Rng) -> List<Rolling> {
  var fallen = List<Rolling>()
  for _ in 0..300 { fallen.append(heap.step(pull, tick, edit rng)) }
  fallen
}

// Pours onto the middle of a flat tray, at four carats a tick, and lets the heap settle.
fn poured(mixture: [Spice], carats: Int, has_walls: Bool = false) -> Heap {
  var heap = Heap.new(List.filled(160, 0.0), has_walls: has_walls), rng = random.new(7)
  var total = 0, id = 0
  for ticks in 0..carats / 4 {
    while total <= ticks * 4 {
      spice = rng.choice(mixture) else panic("there's nothing to pour")
      (x, speed) = (F32(rng.normal()) * 5, F32(rng.normal()) * 300 * habits(spice).bounce)
      heap.add(Rolling {
        piece: Piece { id, spice, turn: 0 },
        x,
        base: heap.pile.surface(x, spice),
        speed,
      })

      (total, id) = (total + spice.carats, id + 1)
    }

    _ = heap.step(Pull {}, tick, edit rng)
  }

  _ = settle(edit heap, Pull {}, edit rng)
  heap
}

// The angle of the triangle that has the heap's height and area.
fn degrees(heap: Heap) -> F32 {
  height = heap.pile.level(76, 8)
  (height * height).atan2(heap.pile.tops.sum() * 4) * 57.3
}

fn steepest_step(heap: Heap) -> F32 {
  List.filled_by(158, k => abs(heap.pile.tops[k + 2] - heap.pile.tops[k])).max() else 0
}

test "each spice heaps at its own angle" {
  expect 10 < degrees(poured([:peppercorn], 800)) < 20
  expect 15 < degrees(poured([:mustard], 800)) < 25
  expect 27 < degrees(poured([:chili], 800)) < 40
  expect 35 < degrees(poured([:star_anise], 800)) < 55
  expect 42 < degrees(poured([:turmeric], 800)) < 60

  flattest_first: List<Spice> = [:peppercorn, :mustard, :cardamom, :chili, :star_anise, :turmeric]
  angles = flattest_first.map(spice => degrees(poured([spice], 800)))
  expect (every k in 1..angles.size { angles[k - 1] + 1 < angles[k] })
}

test "every spice comes to rest" { expect poured([each(Spice.all)], 400).rolling.is_empty() }

test "every pair of spices comes to rest" {
  expect poured([each(Spice.all), each(Spice.all)], 400).rolling.is_empty()
}

test "digging leaves a cliff in turmeric, but mustard runs back in" {
  spice = each(Spice.turmeric, Spice.mustard)
  var heap = poured([spice], 800), rng = random.new(1)
  for _ in 0..200 / spice.carats {
    _ = heap.take_near(30)
    _ = heap.step(Pull {}, tick, edit rng)
  }

  _ = settle(edit heap, Pull {}, edit rng)
  expect if spice == :turmeric { steepest_step(heap) > 24 } else { steepest_step(heap) <= 15 }
}

test "a tilt that sends peppercorns over the edge leaves star anise locked in place" {
  var corns = poured([:peppercorn], 400), stars = poured([:star_anise], 400), rng = random.new(1)
  tilt = Pull { down: vec2(0.45, 0.89) }
  fallen = settle(edit corns, tilt, edit rng)
  expect fallen.size > 60 and fallen.all(grain => grain.x > 0)
  expect settle(edit stars, tilt, edit rng).is_empty()
}

// A star in a hollow once pinned those ahead of it, and a tipped pan never emptied.
test "tipping and shaking empties any heap" (spice: Spice, stars: u8) {
  var heap = poured([spice, :star_anise], 200 + Int(stars) * 2), rng = random.new(stars)
  for _ in 0..2 {
    _ = settle(edit heap, Pull { down: vec2(0.9, 0.44), shake: 0.95 }, edit rng)
  }

  expect heap.take_near(0) is none
}

test "walls keep everything in" {
  var heap = poured([:peppercorn], 400, has_walls: true), rng = random.new(1)
  expect settle(edit heap, Pull { down: vec2(each(F32(-0.7), 0.7), 0.7), shake: 0.5 }, edit rng)
    .is_empty()
}

// The spices that a bore meets on its way up through the heap. A band has to be three grains deep
// to count.
fn bands_at(heap: Heap, x: F32) -> List<Spice> {
  var core = List<Lying>(), bands = List<Spice>()
  heap.pile.each_grain(grain => if abs(grain.x - x) < 4 { core.push(grain) })
  spices = core.sorted_by(grain => grain.base).map(grain => grain.piece.spice)
  for k in 2..spices.size {
    is_band = spices[k - 2] == spices[k] and spices[k - 1] == spices[k]
    if is_band and bands.last() != spices[k] { bands.push(spices[k]) }
  }

  bands
}

test "a mixture settles in stripes" {
  heap = poured([:mustard, :mustard, :chili], 1400)
  bands = List.filled_by(15, k => bands_at(heap, F32(k - 7) * 8).size)

  // Spices that stayed shuffled give two bands a bore by chance, and ones that only parted give
  // one.
  expect bands.sum() >= 3 * bands.size
}
