// Looking at the picture.
import test_tabs { BrowserTab, css, wait }

pub fn look(tab: BrowserTab) {
  tab.set_gpu_drawing(true)
  wait(200ms)
  tab.set_gpu_drawing(false)
}

pub data Color { red: Int, green: Int, blue: Int }

// The mean color around a place on the stage.
pub fn color_at(tab: BrowserTab, x: F64, y: F64) -> Color {
  samples = [-2.0, 0.0, 2.0].map(nudge => tab.color_at(css("canvas"), x / 2 + nudge, y / 2))
  Color {
    red: samples.sum(it => Int(it.r)) / 3,
    green: samples.sum(it => Int(it.g)) / 3,
    blue: samples.sum(it => Int(it.b)) / 3,
  }
}

pub fn Color.is_brass(self) -> Bool {
  @red > 110 and @red > @green > @red * 2 / 3 and @blue < @red * 3 / 4
}

pub fn Color.is_tile(self) -> Bool { @green > @red + 20 and @blue > @red + 20 }

pub fn Color.is_peppercorn(self) -> Bool {
  @red < 100 and @green < 85 and @blue < 80 and @blue * 2 > @red
}

pub fn Color.is_turmeric(self) -> Bool { @red > 190 and 120 < @green < 190 and @blue < 45 }

pub fn Color.is_star_anise(self) -> Bool {
  70 < @red < 200 and @red > @green * 4 / 3 and @green > @blue
}

pub fn Color.is_mustard(self) -> Bool {
  @red > 150 and @green > @red * 4 / 5 and 90 < @blue < @green
}

pub fn Color.is_chili(self) -> Bool { @red > 130 and @red > 2 * @green and @blue < 45 }

pub fn Color.is_cardamom(self) -> Bool { @green > @red and @green > @blue + 30 }
