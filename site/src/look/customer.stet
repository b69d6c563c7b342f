// The customer, who watches the work and shows what they think of the jar.
import graphics { RenderPass }
import shading { Rgb, Vec2, abs, cos, modulo, noise, rgb, sin, smoothstep, vec2 }
import ../layout { counter_y }
import ../motion/pose { Pose }
import ../rules/customers { Customer }
import ../rules/orders { order_count }
import ../world { World, street_length }
import ./light { Light }
import ./paint { Paint, box, brass, bump, circle, ellipse, outline, stroke }

type Headgear = scarf | turban | fez

data Looks { skin: Rgb, robe: Rgb, cloth: Rgb, hair: Rgb, headgear: Headgear }

// `gaze` is where the eyes are turned, `smile` runs from -1 to 1, and `nod` lowers the head.
data Face { gaze: Vec2, smile: F32, blink: F32, nod: F32 }

const skins: [Rgb; 4] = [
  rgb(0.5, 0.25, 0.12), rgb(0.3, 0.13, 0.06), rgb(0.64, 0.37, 0.22), rgb(0.17, 0.07, 0.035),
]

const dyes: [Rgb; 7] = [
  rgb(0.42, 0.03, 0.07), rgb(0.72, 0.36, 0.04), rgb(0.05, 0.07, 0.3), rgb(0.7, 0.62, 0.48),
  rgb(0.2, 0.04, 0.22), rgb(0.6, 0.14, 0.03), rgb(0.16, 0.22, 0.04),
]

// The lists have different lengths, so no two of the day's customers are alike. Eleven has no
// factor in common with those lengths, so each of a day's five looks different the next day.
fn looks_of(customer: Customer) -> Looks {
  number = match customer {
    :of_ten(order) => order
    :of_day(day, turn) => order_count + day * 11 + turn
  }

  Looks {
    skin: skins[number % 4],
    robe: dyes[(number * 3 + 2) % 7],
    cloth: dyes[number * 3 % 7],
    hair: if number % 5 == 4 { rgb(0.55, 0.53, 0.5) } else { rgb(0.025, 0.016, 0.012) },
    headgear: Headgear.all[number % 3],
  }
}

pub fn draw(edit pass: RenderPass, world: World, light: Light) {
  away = world.market.distance() * street_length
  stoop = abs(sin(away * 0.02)) * 12 + sin(light.time * 1.3) * 1.5 + 2
  pose = Pose { at: vec2(1310 + away, counter_y) }
  (looks, face) =
    (looks_of(world.market.customer), face_of(world, pose.at - vec2(0, 200), light.time))
  light.draw(
    edit pass,
    pose,
    vec2(0, -150),
    vec2(125, 150),
    at => figure(at - vec2(0, stoop), looks, face, light),
  )
}

fn face_of(world: World, eyes: Vec2, time: F32) -> Face {
  (watched, since) = (world.hand.pointer.at - eyes, world.market.since)
  calm = Face {
    gaze: watched / (watched.length() + 120),
    smile: 0.5,
    blink: smoothstep(0.12, 0.04, abs(modulo(time, 3.7) - 2)),
    nod: 0,
  }

  wag = sin(since * 9) * bump(since, 0.6, 0.6)
  match world.market.last_verdict {
    none => calm
    some(:exact) => Face {
      gaze: vec2(-0.3, 0),
      smile: 1,
      blink: bump(since, 0.8, 0.7),
      nod: wag * 5,
    }
    some(:fair) => Face { ..calm, gaze: vec2(-0.4, 0), smile: 0.6, nod: wag * 3 }
    some(:refused) => Face { ..calm, gaze: vec2(wag * 1.4 - 0.2, 0), smile: -0.8 }
  }
}

fn figure(at: Vec2, looks: Looks, face: Face, light: Light) -> Paint {
  var paint = light.paint()
  add_body(edit paint, at, looks)

  head = at - vec2(face.gaze.x * 5, face.nod - 196)
  if looks.headgear == :scarf { add_scarf(edit paint, head, looks) }
  add_head(edit paint, head, looks)
  add_features(edit paint, head - face.gaze * vec2(9, 4), looks, face)
  match looks.headgear {
    :scarf => add_scarf_hem(edit paint, head, looks)
    :turban => add_turban(edit paint, head, looks)
    :fez => add_fez(edit paint, head, looks)
  }

  paint
}

fn add_body(edit paint: Paint, at: Vec2, looks: Looks) {
  half = vec2(abs(at.x), at.y)
  cloth = looks.robe * (0.75 - at.x * 0.003 + noise(at * vec2(0.06, 0.008)) * 0.45)
  paint.fill(stroke(at, vec2(0, -170), vec2(0, -130), 17), looks.skin * 0.55)
  torso = max(box(at, vec2(0, -40), vec2(76, 102), 56), -circle(at, vec2(0, -152), 24))
  paint.fill(torso, cloth)

  // A band of gold embroidery runs round the collar and down the front.
  band = min(outline(circle(at, vec2(0, -152), 31), 9), max(half.x - 6, -122 - at.y))
  paint.fill(max(band, torso), brass(sin(at.y * 0.6) * cos(at.x * 0.6) * 0.6 + 0.2) * 0.8)

  // The arms are folded on the counter.
  arm = min(
    stroke(half, vec2(62, -100), vec2(88, -24), 23),
    stroke(half, vec2(88, -24), vec2(40, -20), 20),
  )
  paint.fill(max(arm - 2, -96 - at.y), looks.robe * 0.3, opacity: smoothstep(-96, -50, at.y))
  paint.fill(arm, cloth * (0.9 + smoothstep(0, -18, arm) * 0.3))
  paint.fill(max(arm, box(half, vec2(38, -20), vec2(4, 26), 0)), brass(0.2) * 0.8)
  paint.fill(ellipse(at, vec2(12, -16), vec2(23, 14)), looks.skin * 0.7)
  paint.fill(
    ellipse(at, vec2(-10, -19), vec2(24, 14)),
    looks.skin
      * (0.95 - bump(modulo(at.y - at.x * 0.2, 7), 3, 0.7) * smoothstep(-12, 0, at.x) * 0.4),
  )
}

fn add_head(edit paint: Paint, at: Vec2, looks: Looks) {
  if looks.headgear != :scarf {
    paint.fill(ellipse(at, vec2(0, -10), vec2(44, 38)), looks.hair)
    paint.fill(ellipse(vec2(abs(at.x), at.y), vec2(41, 4), vec2(7, 11)), looks.skin * 0.75)
  }

  head = ellipse(at, Vec2.zero(), vec2(39, 47))
  paint.fill(head, looks.skin * (1.15 - (at - vec2(-14, -6)).length_squared() * 0.00015))
  if looks.headgear == :turban {
    beard = max(ellipse(at, vec2(0, 12), vec2(41, 52)), -ellipse(at, vec2(-4, -8), vec2(36, 44)))
    paint.fill(max(beard, -at.y), looks.hair * (0.7 + noise(at * vec2(0.5, 0.08)) * 0.8))
  }
}

fn add_features(edit paint: Paint, at: Vec2, looks: Looks, face: Face) {
  half = vec2(abs(at.x), at.y)
  paint.fill(circle(half, vec2(21, 13), 8), rgb(0.55, 0.1, 0.07), opacity: 0.2)
  eye = ellipse(half, vec2(15, -4), vec2(8, 5.2 * (1.05 - face.blink)))
  iris = vec2(abs(at.x - face.gaze.x * 3), at.y - face.gaze.y * 2)
  paint.fill(
    ellipse(half, vec2(15.5, -5), vec2(9.2, 5.6 * (1.25 - face.blink))),
    rgb(0.03, 0.015, 0.01),
  )
  paint.fill(eye, rgb(0.85, 0.8, 0.72))
  paint.fill(max(eye, circle(iris, vec2(15, -4), 4.2)), rgb(0.03, 0.014, 0.008))
  paint.fill(
    stroke(half, vec2(9, -15 - face.smile * 4), vec2(22, -16.5 - face.smile), 1.8),
    looks.hair,
  )
  paint.fill(max(outline(circle(at, vec2(-1, 7), 6), 1.8), 9 - at.y), looks.skin * 0.45)

  lip = at.y - 26 + face.smile * (at.x * at.x * 0.036 - 2)
  paint.fill(max(abs(lip) - 1.4, half.x - 13), rgb(0.2, 0.025, 0.02))
  grin = max(-lip, lip - (170 - at.x * at.x) * 0.04 * smoothstep(0.6, 1, face.smile))
  paint.fill(grin + 0.6, rgb(0.85, 0.8, 0.72))
  if looks.headgear != :scarf {
    paint.fill(
      stroke(half, vec2(3, 18), vec2(19, 22 - face.smile * 3), 4 - half.x * 0.12),
      looks.hair,
    )
  }
}

fn add_scarf(edit paint: Paint, at: Vec2, looks: Looks) {
  hood = min(ellipse(at, vec2(0, 0), vec2(54, 64)), ellipse(at, vec2(2, 58), vec2(62, 36)))
  folds = 0.8 + sin((at - vec2(-16, -20)).length() * 0.3) * 0.14 - at.x * 0.004
  paint.fill(hood, looks.cloth * folds)
  paint.fill(max(outline(hood + 6, 3), 60 - at.y), brass(0.1))
  paint.fill(ellipse(at, vec2(0, -2), vec2(42, 50)), looks.hair)
}

// Her hair is parted under the scarf, whose edge is sewn with coins.
fn add_scarf_hem(edit paint: Paint, at: Vec2, looks: Looks) {
  opening = ellipse(at, vec2(0, -2), vec2(42, 50))
  paint.fill(max(opening, at.y + 40 - abs(at.x) * 0.62), looks.hair)
  around = modulo(at.x.atan2(-at.y - 0.001) * 46, 11) - 5.5
  paint.fill(max(vec2(around, opening).length() - 3.6, at.y - 6), brass(opening / 5))
}

fn add_turban(edit paint: Paint, at: Vec2, looks: Looks) {
  wound = at.y - abs(at.x + 6) * 0.3
  turban = max(ellipse(at, vec2(0, -42), vec2(54, 38)), wound + 32)
  paint.fill(turban, looks.cloth * (0.85 + sin(wound * 0.45) * 0.2 - at.x * 0.005))
  paint.fill(circle(at, vec2(-6, -42), 7), brass((at.x + 6) / 8))
}

fn add_fez(edit paint: Paint, at: Vec2, looks: Looks) {
  fez = box(at, vec2(0, -54), vec2(40 + (at.y + 30) * 0.2, 24), 4)
  paint.fill(fez, looks.cloth * (0.95 - at.x * 0.012))
  paint.fill(
    min(stroke(at, vec2(6, -79), vec2(34, -72), 1.2), stroke(at, vec2(35, -70), vec2(42, -46), 3)),
    brass(0.2),
  )
}
