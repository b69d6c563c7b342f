import test_tabs { BrowserTab, css, open_blank_tab, open_tab, wait }

with test_tabs

// The window is half the stage's size, which is quick to draw in software.
fn open_stall() -> BrowserTab {
  tab = open_blank_tab()
  tab.add_gpu()
  tab.resize(720, 450)
  tab.visit("/")
  wait(50ms)
  tab
}

data Color { red: Int, green: Int, blue: Int }

// The mean color around a place on the stage.
fn color_at(tab: BrowserTab, x: F64, y: F64) -> Color {
  samples = [-2.0, 0.0, 2.0].map(nudge => tab.color_at(css("canvas"), x / 2 + nudge, y / 2))
  Color {
    red: samples.sum(it => Int(it.r)) / 3,
    green: samples.sum(it => Int(it.g)) / 3,
    blue: samples.sum(it => Int(it.b)) / 3,
  }
}

fn Color.is_brass(self) -> Bool {
  @red > 110 and @red > @green > @red * 2 / 3 and @blue < @red * 3 / 4
}

fn Color.is_tile(self) -> Bool { @green > @red + 20 and @blue > @red + 20 }

fn Color.is_peppercorn(self) -> Bool {
  @red < 100 and @green < 85 and @blue < 80 and @blue * 2 > @red
}

fn Color.is_turmeric(self) -> Bool { @red > 190 and 120 < @green < 190 and @blue < 45 }

fn Color.is_star_anise(self) -> Bool {
  70 < @red < 200 and @red > @green * 4 / 3 and @green > @blue
}

fn Color.is_mustard(self) -> Bool { @red > 150 and @green > @red * 4 / 5 and 90 < @blue < @green }
fn Color.is_chili(self) -> Bool { @red > 130 and @red > 2 * @green and @blue < 45 }
fn Color.is_cardamom(self) -> Bool { @green > @red and @green > @blue + 30 }

// Compiling the shaders in software is slow, so each test looks at many things.
test "the stall opens with its scales, weights, jar, scoop and sacks in place" {
  set_time_limit(4m)
  tab = open_stall()
  (sky, lantern) = (color_at(tab, 355, 140), color_at(tab, 120, 215))
  expect sky.blue > sky.red + 30 and lantern.red > 230 and lantern.green > 180
  expect color_at(tab, 110, 474).is_tile()

  for (x, y) in [(490.0, 177.0), (355.0, 556.0), (825.0, 556.0), (570.0, 660.0), (170.0, 625.0)] {
    expect color_at(tab, x, y).is_brass()
  }

  expect color_at(tab, 1104, 500).red > color_at(tab, 1010, 500).red + 20
  expect not color_at(tab, 820, 645).is_tile()

  expect color_at(tab, 104, 780).is_peppercorn() and color_at(tab, 266, 760).is_turmeric()
  expect color_at(tab, 428, 770).is_star_anise() and color_at(tab, 590, 780).is_mustard()
  expect color_at(tab, 752, 770).is_chili() and color_at(tab, 914, 775).is_cardamom()
}

test "a browser with no GPU is told so" {
  tab = open_tab("/")
  wait(50ms)
  expect tab.is_visible("This page needs WebGPU.")
}
