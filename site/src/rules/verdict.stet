// How a customer judges a jar: by what's truly in it, and never by what the beam seemed to say.
import ./ledger { Ledger, spice_in }
import ./spices { Blend, Spice }

pub table Verdict | coins: Int {
  exact           | 3
  fair            | 2
  refused         | 0
}

claim Verdict.exact.coins == 3 and Verdict.fair.coins == 2 and Verdict.refused.coins == 0

// A customer forgives one part in this many of each spice, either way.
const parts = 20

// A stray grain or two of something that wasn't asked for is forgiven too, up to this many carats
// of each spice.
const stray_carats = 5

pub fn is_near_enough(wanted: Int, found: Int) -> Bool {
  claim if wanted > 0 { result == (95 * wanted <= 100 * found <= 105 * wanted) }
  claim if wanted == 0 { result == (found <= 5) }

  if wanted == 0 { found <= stray_carats } else { (found - wanted).abs() * parts <= wanted }
}

// The verdict that a jar deserves, as the help puts it.
pub spec fn deserved(wanted: Blend, found: Blend) -> Verdict {
  is_exact = every spice: Spice { found.of(spice) == wanted.of(spice) }
  is_fair = every spice: Spice {
    if wanted.of(spice) == 0 {
      found.of(spice) <= 5
    } else {
      19 * wanted.of(spice) <= 20 * found.of(spice) <= 21 * wanted.of(spice)
    }
  }

  if is_exact { :exact } else if is_fair { :fair } else { :refused }
}

pub fn judge(wanted: Blend, ledger: Ledger) -> Verdict {
  claim result == deserved(wanted, ledger.blend_in(:jar))
  claim (result == :exact)
    == every spice: Spice { spice_in(ledger.grains, :jar, spice) == wanted.of(spice) }
  claim if every spice: Spice { wanted.of(spice) >= 0 } {
    (result != :refused) == every spice: Spice {
      is_near_enough(wanted.of(spice), spice_in(ledger.grains, :jar, spice))
    }
  }

  found = ledger.blend_in(:jar)
  if Spice.all.all(spice => found.of(spice) == wanted.of(spice)) { return :exact }
  if Spice.all.all(spice => is_near_enough(wanted.of(spice), found.of(spice))) { return :fair }
  :refused
}

// One line of what the customer says about a jar.
pub data Line { spice: Spice, wanted: Int, found: Int, is_wrong: Bool }

pub fn lines_for(wanted: Blend, found: Blend) -> List<Line> {
  // Each spice that was asked for or found has one line, with both of its weights.
  claim every spice: Spice {
    result.count(line => line.spice == spice) == Int(wanted.of(spice) != 0 or found.of(spice) != 0)
  }

  claim every line in result {
    line.wanted == wanted.of(line.spice) and line.found == found.of(line.spice)
  }

  // A jar is never refused without a line that says why, or paid for with one.
  claim if every spice: Spice { wanted.of(spice) >= 0 } {
    result.any(line => line.is_wrong) == (deserved(wanted, found) == :refused)
  }

  var lines = List<Line>()
  for spice in Spice.all {
    (asked, got) = (wanted.of(spice), found.of(spice))
    if asked == 0 and got == 0 { continue }
    lines.push(Line { spice, wanted: asked, found: got, is_wrong: not is_near_enough(asked, got) })
  }

  lines
}
