// Getting spice into the jar or a pan, on the page.
import test_tabs { BrowserTab, css, wait }
import ../../motion/sacks { Sack }
import ../../rules/spices { Spice }
import ./input { hold, point, tap }

pub fn drop_a_grain_in_a_pan(tab: BrowserTab) {
  hold(tab, 266, 780, 100ms)
  hold(tab, 835, 380, 100ms)
}

// Holding for this long pours about 400.
pub fn scoop_into_jar(tab: BrowserTab, sack_x: F64) {
  hold(tab, sack_x, 780, 100ms)
  point(tab, 1110, 380)
  hold(tab, 1110, 380, 2200ms)
}

pub fn count_into_jar(tab: BrowserTab, sack_x: F64, grains: Int) {
  hold(tab, sack_x, 780, 100ms)
  tap(tab, 1110, 380, grains)
  wait(2s)
}

// Pours a scoopful of 460, less some grains that are first tapped onto the counter.
pub fn pour_all_but(tab: BrowserTab, sack_x: F64, grains: Int) {
  hold(tab, sack_x, 780, 100ms)
  tap(tab, 590, 600, grains)
  wait(1s)
  hold(tab, 1110, 380, 3s)
}

// Fills the jar as the card says, but for some of the lightest grains, and hands it over.
pub fn fill(tab: BrowserTab, grains_short: Int = 0) {
  var short = grains_short
  for spice in Spice.all.sorted_by(it => it.carats) {
    asked = tab.texts(css(".order [data-spice={spice.name}] b")).first() else continue
    (scoopful, sack_x) = (460 / spice.carats, F64(Sack.pure(spice).mouth().x))
    var grains = (asked.to_int() else panic("no number")) / spice.carats - replace(edit short, 0)
    while grains > scoopful / 2 {
      pour_all_but(tab, sack_x, max(scoopful - grains, 0))
      grains -= scoopful
    }

    if grains > 0 { count_into_jar(tab, sack_x, grains) }
  }

  tab.click("Hand over the jar")
  wait(1s)
}
