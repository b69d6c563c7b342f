// The town that's seen through the arches.
import shading { Rgb, Vec2, abs, floor, modulo, noise, random, rgb, sin, smoothstep, vec2 }
import ./light { Light }
import ./paint { Paint, box, bump, circle, stroke }

const near_houses: F32 = 122
const near_ground: F32 = 404

pub fn color_at(at: Vec2, light: Light) -> Rgb {
  sky = sky_at(at, light)
  var paint = Paint { softness: light.pixel + 1.2, color: (sky + starlight(at, light)).opaque() }
  add_swifts(edit paint, at, light)

  stone = rgb(0.2, 0.1, 0.11).mix(rgb(0.012, 0.014, 0.045), light.night)
  paint.fill(roofs(at + vec2(31, 0), 83, 372), sky.mix(stone, 0.4))
  paint.fill(roofs(at, near_houses, near_ground), sky.mix(stone, 0.8))
  paint.fill(windows(at), (stone * 0.55).mix(rgb(1.5, 0.8, 0.25), light.night))
  paint.color.rgb()
}

fn sky_at(at: Vec2, light: Light) -> Rgb {
  low = smoothstep(90, 400, at.y)
  day = rgb(0.06, 0.22, 0.46).mix(rgb(0.62, 0.46, 0.36), low * low)
  dusk = rgb(0.09, 0.07, 0.24).mix(rgb(0.85, 0.25, 0.09), low)
  night = rgb(0.008, 0.014, 0.06).mix(rgb(0.06, 0.06, 0.19), low)
  clear =
    day.mix(dusk, smoothstep(0, 0.45, light.night)).mix(night, smoothstep(0.45, 1, light.night))

  drift = vec2(at.x * 0.005 - light.time * 0.012, at.y * 0.028)
  cloud = smoothstep(0.5, 0.85, noise(drift) * 0.7 + noise(drift * 3.1) * 0.3)
  clear * (1 + cloud * 0.35) + rgb(0.24, 0.13, 0.07) * (cloud * (1.05 - light.night))
}

// The moon, and a star at some random place in each cell of a grid.
fn starlight(at: Vec2, light: Light) -> Rgb {
  cell = (at / 37).map(floor)
  seed = (cell.x + cell.y * 131).to_int_clamped(-99_999, 99_999) * 3
  star = (cell + vec2(random(seed), random(seed + 1)) * 0.8 + vec2(0.1, 0.1)) * 37
  twinkle = random(seed + 2).powi(3) * (0.8 + sin(light.time * 2 + F32(seed)) * 0.25)
  crescent = max(circle(at, vec2(268, 262), 22), -circle(at, vec2(277, 256), 19))
  glow = bump((at - star).length(), 0, 1.2) * twinkle + smoothstep(1, -1, crescent)
  rgb(1, 0.92, 0.72) * (glow * smoothstep(0.5, 1, light.night))
}

// A row of houses that are `width` apart, of which some have a dome or a tower.
fn roofs(at: Vec2, width: F32, ground: F32) -> F32 {
  house = floor(at.x / width).to_int_clamped(-1000, 1000)
  (x, kind) = (modulo(at.x, width) - width / 2, random(house * 2))
  top = ground - random(house * 2 + 1) * 34
  dome = min(
    circle(vec2(x, at.y), vec2(0, top - 8), width * 0.27),
    stroke(vec2(x, at.y), vec2(0, top), vec2(0, top - width * 0.46), 1.2),
  )
  tower = min(
    box(vec2(x, at.y), vec2(0, top - 30), vec2(width * 0.085, 52), 1),
    min(
      box(vec2(x, at.y), vec2(0, top - 62), vec2(width * 0.125, 3), 1),
      circle(vec2(x, at.y), vec2(0, top - 84), width * 0.075),
    ),
  )
  min(top - at.y, if kind < 0.35 { dome } else if kind < 0.6 { tower } else { 9 })
}

// Some cells of a grid have a window, if their middle is well inside one of the near houses.
fn windows(at: Vec2) -> F32 {
  spacing = vec2(near_houses / 6, 24)
  cell = (at / spacing).map(floor)
  middle = (cell + vec2(0.5, 0.5)) * spacing
  is_open = random((cell.x + cell.y * 131).to_int_clamped(-9999, 9999)) < 0.4
  if is_open and roofs(middle, near_houses, near_ground) < -8 {
    box(at, middle, vec2(2.5, 4.5), 2)
  } else {
    9
  }
}

fn add_swifts(edit paint: Paint, at: Vec2, light: Light) {
  for k in 0..4 {
    phase = F32(k) * 1.7
    center = vec2(
      modulo(light.time * (38 + phase * 4) + phase * 190, 1900) - 200,
      250 + sin(light.time * 0.4 + phase) * 45,
    )
    wing = vec2(abs(at.x - center.x), at.y - center.y)
    tip = vec2(7, sin(light.time * 7 + phase) * 3 - 2)
    paint.fill(
      stroke(wing, Vec2.zero(), tip, 0.8),
      rgb(0.08, 0.05, 0.07),
      opacity: bump(light.night, 0.1, 0.45),
    )
  }
}
