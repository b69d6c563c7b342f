import test_tabs { BrowserTab, css, open_blank_tab, open_tab, wait }

with test_tabs

// The window is half the stage's size, which is quick to draw in software.
fn open_stall() -> BrowserTab {
  tab = open_blank_tab()
  tab.add_gpu()
  tab.resize(720, 450)
  tab.visit("/")
  wait(50ms)
  tab
}

// The color at a place on the stage.
fn color_at(tab: BrowserTab, x: F64, y: F64) -> (Int, Int, Int) {
  color = tab.color_at(css("canvas"), x / 2, y / 2)
  (color.r, color.g, color.b)
}

test "the stall has sky in its arches, a tiled wall and a lit lantern" {
  set_time_limit(3m)
  tab = open_stall()
  (sky, tile, lantern) = (color_at(tab, 355, 140), color_at(tab, 110, 474), color_at(tab, 120, 215))
  expect sky.2 > sky.0 + 30
  expect tile.1 > tile.0 + 30
  expect lantern.0 > 230 and lantern.1 > 180
}

fn is_brass(color: (Int, Int, Int)) -> Bool {
  (red, green, blue) = color
  red > 110 and red > green > red * 2 / 3 and blue < red * 3 / 4
}

test "the scales, the weights and the jar stand on the counter" {
  set_time_limit(3m)
  tab = open_stall()
  for (x, y) in [(490.0, 177.0), (355.0, 556.0), (825.0, 556.0), (570.0, 660.0), (170.0, 625.0)] {
    expect is_brass(color_at(tab, x, y))
  }

  expect color_at(tab, 1104, 500).0 > color_at(tab, 1040 - 64, 630).0 + 20
}

test "a browser with no GPU is told so" {
  tab = open_tab("/")
  wait(50ms)
  expect tab.is_visible("This page needs WebGPU.")
}
