// The brass scales: the post and its gauge, the beam and its needle, the chains and the pans.
import graphics { RenderPass }
import shading { Vec2, abs, cos, modulo, noise, rgb, round, sin, smoothstep, vec2 }
import ../layout { counter_y }
import ../motion/balance { Balance, arm, drop, pan_depth, pan_floor, pan_radius, pivot }
import ../motion/pose { Pose }
import ../rules/weights { Side }
import ./light { Light }
import ./paint { Paint, box, brass, bump, circle, ellipse, outline, stroke }

pub const needle_length: F32 = 418

// `level` runs from 0 to 1, and lights the jewel on the gauge.
pub fn draw_frame(edit pass: RenderPass, balance: Balance, level: F32, light: Light) {
  light.draw(
    edit pass,
    Pose { at: pivot },
    vec2(0, 200),
    vec2(120, 300),
    at => post(at, level, light),
  )
  beam_pose = Pose { at: pivot, angle: balance.angle }
  light.draw(edit pass, beam_pose, vec2(0, 210), vec2(14, 215), at => needle(at, light))
  light.draw(edit pass, beam_pose, Vec2.zero(), vec2(arm + 24, 56), at => beam(at, light))
  for side in Side.all {
    light.draw(
      edit pass,
      balance.cradle(side),
      vec2(0, -drop / 2),
      vec2(pan_radius + 14, drop / 2 + 16),
      at => chains(at, light),
    )
  }
}

// A pan is cut open, so the far side of its bowl goes behind the heap, and its wall in front.
pub fn draw_pan_back(edit pass: RenderPass, pose: Pose, light: Light) {
  light.draw(edit pass, pose, vec2(0, -24), vec2(pan_radius + 10, 32), at => pan_back(at, light))
}

pub fn draw_pan_wall(edit pass: RenderPass, pose: Pose, light: Light) {
  light.draw(edit pass, pose, vec2(0, -8), vec2(pan_radius + 12, 44), at => pan_wall(at, light))
}

fn post(at: Vec2, level: F32, light: Light) -> Paint {
  foot = counter_y - pivot.y
  shaft = 7
    + at.y * 0.012
    + bump(at.y, 62, 9) * 9
    + bump(at.y, 84, 4) * 5
    + bump(at.y, 250, 34) * 9
    + bump(at.y, 305, 5) * 7
    + bump(at.y, foot - 6, 30) * 52
    + bump(at.y, foot - 7, 9) * 22
  finial = 1.5 + bump(at.y, -52, 11) * 11 + bump(at.y, -30, 4) * 10 + smoothstep(-40, -30, at.y) * 5
  radius = if at.y < 0 { finial } else { shaft }

  var paint = light.paint()
  rings = 0.9 + 0.1 * sin(at.y * 0.9) * smoothstep(foot - 50, foot - 30, at.y)
  paint.fill(max(abs(at.x) - radius, max(-84 - at.y, at.y - foot)), brass(at.x / radius) * rings)
  add_gauge(edit paint, at, level)
  paint
}

fn add_gauge(edit paint: Paint, at: Vec2, level: F32) {
  (along, out) = (at.x.atan2(at.y) * needle_length, at.length() - needle_length)
  plate = box(vec2(along, out), vec2(0, 2), vec2(84, 19), 9)
  paint.fill(plate - 4, brass(out / 26))
  paint.fill(plate, rgb(0.82, 0.74, 0.56) * (0.85 + 0.15 * smoothstep(0, -7, plate)))

  mark = round(along / 12)
  length: F32 = if mark == 0 { 17 } else if modulo(mark, 3) == 0 { 10 } else { 6 }
  tick = box(vec2(along - mark * 12, out), vec2(0, 14 - length), vec2(0.8, length), 0)
  paint.fill(
    max(tick, plate + 4),
    if mark == 0 { rgb(0.55, 0.03, 0.02) } else { rgb(0.1, 0.06, 0.03) },
  )

  jewel = circle(at, vec2(0, needle_length + 34), 7)
  paint.fill(jewel - 2.5, brass(0.7))
  paint.fill(jewel, rgb(0.01, 0.05, 0.03).mix(rgb(0.25, 1.6, 0.55), level) * (1 - jewel * 0.12))
}

fn needle(at: Vec2, light: Light) -> Paint {
  half_width = 0.7 + (needle_length - at.y) * 0.006 + bump(at.y, needle_length - 44, 10) * 4.5
  var paint = light.paint()
  paint.fill(
    max(abs(at.x) - half_width, at.y - needle_length - 2),
    rgb(0.015, 0.02, 0.04) + rgb(0.1, 0.14, 0.22) * bump(at.x / half_width, -0.4, 0.4),
  )
  paint
}

fn beam(at: Vec2, light: Light) -> Paint {
  half = vec2(abs(at.x), at.y)
  var paint = light.paint()

  // Three scrolls stand on each arm, and get smaller toward the end.
  for k in 0..3 {
    radius = 18 - F32(k) * 5
    ring = circle(half, vec2(42 + F32(k) * (37 - F32(k) * 4.5), -9 - radius), radius)
    paint.fill(outline(ring, 4), brass(ring / 2.6))
  }

  radius = 11 - half.x * 0.026 + bump(half.x, 150, 6) * 4 + bump(half.x, arm - 24, 4) * 3
  paint.fill(max(abs(at.y) - radius, half.x - arm + 6), brass(at.y / radius))
  eye = circle(half, vec2(arm, 0), 8)
  paint.fill(outline(eye, 5.5), brass(eye / 3.4))

  petals = at.length() - 23 - cos(at.y.atan2(at.x + 0.001) * 12) * 1.6
  paint.fill(petals, brass((at.x + at.y) / 38))
  paint.fill(at.length() - 14, brass((at.x + at.y) / -24) * 0.8)
  paint.fill(
    at.length() - 7,
    rgb(0.4, 0.01, 0.02) + rgb(1, 0.6, 0.5) * bump(circle(at, vec2(-2, -2), 0), 0, 2),
  )
  paint
}

// Two chains run from the hook to a wire cradle, in which the pan sits.
fn chains(at: Vec2, light: Light) -> Paint {
  half = vec2(abs(at.x), at.y)
  (top, end) = (vec2(0, 16 - drop), vec2(pan_radius + 3, -pan_depth))
  way = (end - top).normalize_or_zero()
  (along, across) = ((half - top).dot(way), (half - top).cross(way))
  link = vec2(modulo(along, 17), across)
  links = min(
    outline(stroke(link, vec2(6, 0), vec2(11, 0), 2.7), 1.7),
    stroke(vec2(abs(link.x - 8.5), across), vec2(4.5, 0), vec2(9, 0), 1.1),
  )

  var paint = light.paint()
  paint.fill(max(links, max(-along, along - (end - top).length())), brass(across / 5 - 0.1) * 0.9)
  paint.fill(outline(circle(at, top - vec2(0, 4), 7), 3), brass(at.x / 10))
  paint.fill(max(outline(at.y + pan_floor(at.x) - 3, 2.5), half.x - end.x), brass(at.x / 200) * 0.8)
  paint
}

fn pan_back(at: Vec2, light: Light) -> Paint {
  far_rim = ellipse(at, vec2(0, -pan_depth), vec2(pan_radius + 2, 11))
  bowl = max(at.y + pan_floor(at.x) - 2, if at.y < -pan_depth { far_rim } else { -9 })
  hammered = 0.85 + noise(at * vec2(0.13, 0.22)) * 0.3

  var paint = light.paint()
  paint.fill(bowl, brass(-at.x / 190 + 0.1) * (hammered * (0.17 + 0.25 * smoothstep(0, -50, at.y))))
  paint.fill(max(outline(far_rim, 2.5), at.y + pan_depth), brass(-at.x / 260))
  paint
}

fn pan_wall(at: Vec2, light: Light) -> Paint {
  thickness = 14 - 9 * (at.x / pan_radius).powi(2)
  depth = (at.y + pan_floor(at.x)) / thickness

  // The ring underneath is what the pan is carried by.
  var paint = light.paint()
  ring = circle(at, vec2(0, 20), 11)
  paint.fill(outline(ring, 4), brass(ring / 2.6))
  beads = 1 - 0.3 * bump(depth, 0.55, 0.16) * smoothstep(-0.2, 0.5, sin(at.x * 0.7))
  paint.fill(
    max((abs(depth - 0.5) - 0.5) * thickness, abs(at.x) - pan_radius - 2),
    brass(depth * 1.5 - 0.75 + at.x / 700) * beads,
  )
  rim = vec2(abs(at.x), at.y) - vec2(pan_radius + 3, 1.5 - pan_depth)
  paint.fill(rim.length() - 4.5, brass(rim.y / 5))
  paint
}
