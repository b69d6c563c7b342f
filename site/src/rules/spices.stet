// The spices that the stall sells. Every weight is a whole number of carats.

// `word` is its name in passing, and `carats` is what one grain weighs.
pub table Spice | label: Str      | word: Str     | carats: Int {
  peppercorn    | "peppercorns"   | "peppercorns" | 5
  turmeric      | "turmeric"      | "turmeric"    | 1
  star_anise    | "star anise"    | "star anise"  | 20
  mustard       | "mustard seed"  | "mustard"     | 2
  chili         | "chili flakes"  | "chili"       | 2
  cardamom      | "cardamom pods" | "cardamom"    | 10
}

pub const spice_count = 6

// The stall has this many carats of each spice.
pub const supply = 4000

claim every spice: Spice { spice.carats > 0 and supply % spice.carats == 0 }

// A weight for each spice, such as a jar holds or a customer asks for.
pub data Blend { carats: [Int; spice_count] = [0; spice_count] }

pub fn Blend.of(self, spice: Spice) -> Int { @carats[Int(spice)] }

pub fn Blend.add(edit self, spice: Spice, carats: Int) { @carats[Int(spice)] += carats }
