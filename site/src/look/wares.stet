// The things that are handled: the weights, the scoop and the jar.
import graphics { RenderPass }
import shading { Rgb, Vec2, abs, noise, rgb, sin, smoothstep, vec2 }
import ../motion/pose { Pose }
import ../motion/stall { Stall, shape }
import ../motion/vessels { Vessel, jar_height, scoop_depth, scoop_floor }
import ../rules/weights { Brass }
import ./light { Light }
import ./paint { Paint, box, brass, bump, outline, stroke }

pub fn draw_weights(edit pass: RenderPass, stall: Stall, light: Light) {
  for which in Brass.all {
    size = shape(which).size
    light.draw(
      edit pass,
      stall.weight_pose(which),
      vec2(0, -size.y - 12),
      size + vec2(4, 16),
      at => weight(at, size, light),
    )
  }
}

fn weight(at: Vec2, size: Vec2, light: Light) -> Paint {
  above = -at.y - size.y * 2
  knob = size.x * (0.2 + bump(above, 16, 6) * 0.27 + bump(above, 0, 4) * 0.3)
  grooves = 1 - 0.45 * bump(abs(at.y + size.y), size.y - 6, 1)

  var paint = light.paint()
  paint.fill(
    max(abs(at.x) - knob, abs(above - 9) - 13 + (at.x / size.x).powi(2) * 14),
    brass(at.x / knob),
  )
  paint.fill(
    box(at, vec2(0, -size.y), size, 4),
    brass(at.x / size.x * 0.85 - 0.15) * (grooves * 1.1),
  )
  paint
}

// Like a pan, the scoop is cut open to show what it holds.
pub fn draw_scoop_back(edit pass: RenderPass, pose: Pose, light: Light) {
  light.draw(edit pass, pose, vec2(0, -30), vec2(90, 36), at => {
    rim = at.y + scoop_depth + 12 * smoothstep(-80, 60, at.x)
    bowl = max(max(at.y + scoop_floor(min(at.x, 80)) - 2, -rim), abs(at.x) - 82)
    var paint = light.paint()
    paint.fill(bowl, wood(at) * (0.3 + 0.3 * smoothstep(40, 0, rim) + bump(rim, 1, 2) * 0.6))
    paint
  })
}

pub fn draw_scoop_wall(edit pass: RenderPass, pose: Pose, light: Light) {
  light.draw(edit pass, pose, vec2(52, -36), vec2(142, 52), at => scoop_wall(at, light))
}

fn scoop_wall(at: Vec2, light: Light) -> Paint {
  var paint = light.paint()
  (root, tip) = (vec2(88, -42), vec2(176, -68))
  across = (tip - root).normalize_or_zero().cross(at - root) / 10
  paint.fill(
    stroke(at, root, tip, 6.5 + bump(at.x, 165, 30) * 4),
    wood(at) * (0.85 - across * 0.45),
  )
  paint.fill(max(stroke(at, root, tip, 9.5), abs(at.x + across * 3 - 99) - 7), brass(across))

  // The distance to a curve is about the height above it, over the length of its slope.
  x = at.x.clamp(-80, 82)
  slope = vec2(1, scoop_floor(x + 0.5) - scoop_floor(x - 0.5)).length()
  depth = (at.y + scoop_floor(at.x.clamp(-80, 100))) / slope
  thickness = 2.5 + 7 * smoothstep(-85, 30, at.x)
  ends = max(-82 - at.x, max(at.x - 94, -60 - at.y))
  paint.fill(
    max(abs(depth - thickness / 2) - thickness / 2, ends),
    wood(at) * (1.25 - depth * 0.07),
  )
  paint
}

fn wood(at: Vec2) -> Rgb {
  rgb(0.56, 0.33, 0.14) * (0.75 + noise(at * vec2(0.03, 0.4)) * 0.45)
}

pub fn draw_jar_back(edit pass: RenderPass, pose: Pose, light: Light) {
  light.draw(edit pass, pose, vec2(0, -110), vec2(84, 130), at => {
    var paint = light.paint()
    paint.fill(jar_shape(at), rgb(0.3, 0.42, 0.42), opacity: 0.3)
    paint
  })
}

// `cork` runs from 0, when the jar is open, to 1 when it's stoppered.
pub fn draw_jar_glass(edit pass: RenderPass, pose: Pose, cork: F32, light: Light) {
  light.draw(edit pass, pose, vec2(0, -150), vec2(88, 170), at => jar_glass(at, cork, light))
}

fn jar_shape(at: Vec2) -> F32 {
  box(at, vec2(0, 5 - jar_height / 2), vec2(Vessel.jar.half_width + 6, jar_height / 2 + 5), 10)
}

fn jar_glass(at: Vec2, cork: F32, light: Light) -> Paint {
  (glass, across) = (jar_shape(at), at.x / Vessel.jar.half_width)
  var paint = light.paint()
  stopper = box(at, vec2(0, -jar_height - 8 - (1 - cork) * 60), vec2(66, 20), 6)
  paint.fill(
    stopper,
    rgb(0.42, 0.24, 0.1) * (0.75 + noise(at * 0.4) * 0.45 - across * 0.25),
    opacity: cork,
  )

  streaks = bump(across, -0.68, 0.08) * 0.3
    + bump(across, -0.48, 0.025) * 0.2
    + bump(across, 0.8, 0.05) * 0.13
  paint.fill(
    glass,
    rgb(0.9, 1, 1),
    opacity: streaks * smoothstep(-8, -40, glass - abs(across) * 24),
  )
  paint.fill(outline(glass + 3, 6), rgb(0.45, 0.7, 0.65), opacity: 0.4)
  paint.fill(max(glass, 1 - at.y), rgb(0.35, 0.6, 0.55), opacity: 0.5)
  paint.fill(outline(glass, 1.3), rgb(0.8, 0.95, 0.9), opacity: 0.7)

  collar = box(at, vec2(0, 4 - jar_height), vec2(80, 6), 5)
  paint.fill(
    collar,
    rgb(0.5, 0.75, 0.7) + rgb(0.5, 0.4, 0.4) * bump(across, -0.6, 0.2),
    opacity: 0.6,
  )
  paint.fill(
    box(at, vec2(0, 17 - jar_height), vec2(75, 3), 2),
    rgb(0.45, 0.07, 0.03) * (0.9 + sin(at.x + at.y * 1.5) * 0.3),
  )
  paint
}
