// How a customer judges a jar: by what's truly in it, and never by what the beam seemed to say.
import ./ledger { Ledger, spice_in }
import ./spices { Blend, Spice }

pub table Verdict | coins: Int {
  exact           | 3
  fair            | 2
  refused         | 0
}

claim Verdict.exact.coins == 3 and Verdict.fair.coins == 2 and Verdict.refused.coins == 0

// A customer forgives one part in this many of each spice, either way.
const parts = 20

// A stray grain or two of something that wasn't asked for is forgiven too, up to this many carats
// of each spice.
const stray_carats = 5

pub fn is_near_enough(wanted: Int, found: Int) -> Bool {
  claim if wanted > 0 { result == (95 * wanted <= 100 * found <= 105 * wanted) }
  claim if wanted == 0 { result == (found <= 5) }

  if wanted == 0 { found <= stray_carats } else { (found - wanted).abs() * parts <= wanted }
}

// The verdict that a jar deserves, as the help puts it.
pub spec fn deserved(wanted: Blend, found: Blend) -> Verdict {
  is_exact = every spice: Spice { found.of(spice) == wanted.of(spice) }
  is_fair = every spice: Spice {
    if wanted.of(spice) == 0 {
      found.of(spice) <= 5
    } else {
      19 * wanted.of(spice) <= 20 * found.of(spice) <= 21 * wanted.of(spice)
    }
  }

  if is_exact { :exact } else if is_fair { :fair } else { :refused }
}

pub fn judge(wanted: Blend, ledger: Ledger) -> Verdict {
  claim result == deserved(wanted, ledger.blend_in(:jar))
  claim (result == :exact)
    == every spice: Spice { spice_in(ledger.grains, :jar, spice) == wanted.of(spice) }
  claim if every spice: Spice { wanted.of(spice) >= 0 } {
    (result != :refused) == every spice: Spice {
      is_near_enough(wanted.of(spice), spice_in(ledger.grains, :jar, spice))
    }
  }

  // Nobody pays for a jar that's much short of something, even if another spice makes up the
  // weight.
  claim every spice: Spice {
    if wanted.of(spice) > 0 and result.coins > 0 {
      10 * spice_in(ledger.grains, :jar, spice) > 9 * wanted.of(spice)
    }
  }

  found = ledger.blend_in(:jar)
  if Spice.all.all(spice => found.of(spice) == wanted.of(spice)) { return :exact }
  if Spice.all.all(spice => is_near_enough(wanted.of(spice), found.of(spice))) { return :fair }
  :refused
}
