// The stall itself: an arcade with a tiled wall, an awning, two lanterns and the counter.
import shading { Rgb, Vec2, abs, cos, direction, floor, modulo, noise, rgb, sin, smoothstep, vec2 }
import ../layout { counter_y }
import ./light { Light }
import ./paint { Paint, box, brass, bump, circle, outline, stroke }
import ./skyline

const sill_y: F32 = 428
const bay_width: F32 = 470

// `shadow` runs from 0 to 1, and is cast by whatever stands in front.
pub fn color_at(at: Vec2, light: Light, shadow: F32) -> Rgb {
  shade = light.falling_on(at) * (1 - shadow * 0.5)
  if at.y > counter_y { return counter(at) * shade }

  var paint = light.paint()
  paint.fill(-9, wall(at, light) * shade)
  opening = max(arch(at), at.y - sill_y)
  if opening < 2 { paint.fill(opening, skyline.color_at(at, light)) }
  for which in 0..2 { add_lantern(edit paint, at, which, light) }
  add_awning(edit paint, at, light)
  paint.color.rgb()
}

// The outline of a pointed arch, which repeats along the wall.
fn arch(at: Vec2) -> F32 {
  x = abs(modulo(at.x - 120, bay_width) - bay_width / 2)
  circle(vec2(x, min(at.y, 315)), vec2(-34, 315), 200)
}

fn wall(at: Vec2, light: Light) -> Rgb {
  stain = noise(at * 0.012) * 0.22 + noise(at * 0.09) * 0.07 + noise(at * 0.6) * 0.05
  plaster = rgb(0.27, 0.105, 0.06) * (0.78 + stain) * (0.45 + 0.55 * smoothstep(40, 220, at.y))
  var paint = Paint { ..light.paint(), color: plaster.opaque() }

  // The arches are edged with stones of two colors.
  x = abs(modulo(at.x - 120, bay_width) - bay_width / 2)
  around = if at.y < 315 { (315 - at.y).atan2(x + 34) * 212 } else { 315 - at.y }
  stone = smoothstep(-0.1, 0.1, sin(around * 0.11))
  paint.fill(arch(at) - 24, plaster * 0.55)
  paint.fill(arch(at) - 22, plaster * rgb(0.85, 0.7, 0.7).mix(rgb(1.55, 2.5, 2.7), stone))
  paint.fill(arch(at) - 4, plaster * 0.5)

  paint.fill(
    sill_y - at.y,
    tiles(at, light) * (0.8 + stain) * (0.55 + 0.45 * smoothstep(440, 480, at.y)),
  )
  paint.fill(
    outline(at.y - sill_y - 7, 14),
    rgb(0.34, 0.22, 0.13) * (0.6 + stain + bump(at.y, sill_y + 2, 3) * 0.6),
  )
  paint.color.rgb() * (1 - 0.5 * smoothstep(counter_y - 70, counter_y, at.y))
}

// Eight-pointed stars and crosses, kept quiet so that the grains stand out against them.
fn tiles(at: Vec2, light: Light) -> Rgb {
  place = at - vec2(14, sill_y + 14)
  within = vec2(modulo(place.x, 64), modulo(place.y, 64)) - vec2(32, 32)
  star = min(
    box(within, Vec2.zero(), vec2(22.6, 22.6), 0),
    box(within.rotate(direction(0.7854)), Vec2.zero(), vec2(22.6, 22.6), 0),
  )
  glaze = 0.85 + noise((place / 64).map(floor) * 7.3) * 0.3
  var paint = Paint { ..light.paint(), color: rgb(0.03, 0.125, 0.17).opaque() }
  paint.fill(star, rgb(0.04, 0.185, 0.2) * glaze)
  paint.fill(outline(star + 13, 1.5), rgb(0.06, 0.24, 0.24))
  paint.fill(outline(star, 1.8), rgb(0.1, 0.24, 0.24))
  paint.color.rgb()
}

fn add_awning(edit paint: Paint, at: Vec2, light: Light) {
  flutter = sin(at.x * 0.011 - light.time * 1.1) * 2.5 + sin(at.x * 0.031 + light.time * 1.7)
  x = modulo(at.x + 10, 80) - 40
  hem = circle(vec2(x, max(at.y - flutter, 26)), vec2(0, 26), 41)
  if hem > 2 { return }

  stripe = smoothstep(-0.03, 0.03, sin((at.x + 10) * 0.03927))
  cloth = rgb(0.42, 0.035, 0.025).mix(rgb(0.72, 0.52, 0.3), stripe)
  folds = 0.72 + 0.2 * cos(x * 0.075 + 0.5) + 0.08 * sin(at.y * 0.02 + flutter * 0.3)
  paint.fill(hem, cloth * light.falling_on(at) * folds)
  paint.fill(outline(hem + 7, 2.5), rgb(0.6, 0.33, 0.06) * light.falling_on(at))
}

fn add_lantern(edit paint: Paint, at: Vec2, which: Int, light: Light) {
  center = light.lantern_at(which)
  here = at - center
  flame = (0.75 + light.night * 1.3) * (0.92 + noise(vec2(light.time * 5, F32(which) * 9)) * 0.16)
  paint.color += rgb(1, 0.45, 0.1).with_alpha(0) * (bump(here.length(), 0, 75) * flame * 0.1)
  if abs(here.x) > 40 { return }

  paint.fill(stroke(at, vec2(120 + F32(which) * 940, 0), center, 1.1), rgb(0.05, 0.03, 0.015))
  half_width = 29 * smoothstep(-62, -12, here.y) * smoothstep(72, -4, here.y) + 2
  body = max(abs(here.x) - half_width, abs(here.y + 2) - 56)
  across = here.x / half_width
  paint.fill(body, brass(across) * 0.4)
  panes = max(max(body + 2.5, abs(here.y - 4) - 24), abs(modulo(across * 28 + 9, 18) - 9) - 7.6)
  paint.fill(panes, (rgb(0.9, 0.25, 0.03) + rgb(1, 0.9, 0.4) * bump(here.length(), 0, 17)) * flame)
}

fn counter(at: Vec2) -> Rgb {
  depth = at.y - counter_y
  if depth < 26 {
    grain =
      noise(vec2(at.x * 0.006, at.y * 0.45)) * 0.5 + noise(vec2(at.x * 0.05, at.y * 1.1)) * 0.2
    return rgb(0.26, 0.115, 0.04) * (0.6 + grain + bump(depth, 1, 3) * 0.9 - depth * 0.012)
  }

  plank = floor(at.x / 96)
  grain =
    noise(vec2(at.x * 0.16 + plank * 9, at.y * 0.008)) * 0.4 + noise(vec2(plank * 3.7, 0)) * 0.3
  seam = smoothstep(0.5, 2.5, abs(modulo(at.x + 48, 96) - 48))
  rgb(0.13, 0.055, 0.026)
    * ((0.55 + grain) * (0.4 + 0.6 * seam) * (0.3 + 0.7 * smoothstep(22, 75, depth)))
}
