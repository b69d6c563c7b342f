// The sacks, and the mounds of spice in them. A mound is a picture of the stock and not the stock
// itself, but it has its spice's angle, and it sinks as the ledger says that the sack is emptied.
import gpu { Buffer }
import graphics { RenderPass }
import shading { Vec2, abs, noise, random, rgb, sin, smoothstep, vec2 }
import ../motion/habits { habits }
import ../motion/pile { Piece }
import ../motion/pose { Pose }
import ../motion/sacks { Sack, sack_radius, sacks }
import ../rules/ledger { Ledger }
import ../rules/spices { supply }
import ./grains { Sprite }
import ./light { Light }
import ./paint { Paint, box, bump, ellipse }

pub type Mounds { sprites: List<Buffer<Sprite>> }

pub fn Mounds.new() -> Mounds {
  Mounds { sprites: sacks.map(sack => Buffer.of(mound(sack))) }
}

// The grains are set out in staggered rows, and then jostled.
fn mound(sack: Sack) -> List<Sprite> {
  recipe = sack.recipe()
  habit = habits(recipe[0])
  (spacing, gradient) = (habit.area().sqrt() * 0.86, min(habit.rest + 0.12, 1.15))
  var sprites = List<Sprite>()
  for k in reverse 0..1600 {
    jostle = vec2(random(k * 3), random(k * 3 + 1)) * 0.7
    place = (vec2(F32(k % 40 - 20) + F32(k / 40 % 2) / 2, F32(k / 40)) + jostle) * spacing
    depth = (sack_radius + 2 - vec2(place.x, 12).length()) * gradient + 22 - gradient * 10 - place.y
    if depth < 0 or abs(place.x) > sack_radius - 4 - spacing / 2 { continue }

    spice = recipe[(depth / 6).to_int_clamped(0, 99) % recipe.size]
    piece = Piece { id: k, spice, turn: random(k * 3 + 2) * 6.3 }
    at = sack.mouth() + vec2(place.x, 10 - place.y)
    brightness = 0.92 - place.x / (30 + abs(place.x)) * 0.38
    sprites.push(Sprite.of(piece, at, brightness: brightness, is_buried: depth > spacing))
  }

  sprites
}

pub fn Mounds.draw(self, edit pass: RenderPass, ledger: Ledger, light: Light) {
  for k, sack in sacks {
    left = F32(ledger.blend_in(:sack).of(sack.recipe()[0])) / F32(supply)
    pose = Pose { at: sack.mouth() }
    light.draw(edit pass, pose, Vec2.zero(), vec2(84, 20), at => far_side(at, light))
    grains.draw(edit pass, @sprites[k], light, shift: vec2(0, (1 - left) * 80))
  }
}

// The near sides are drawn last, so that grains fall behind them.
pub fn draw_cloth(edit pass: RenderPass, light: Light) {
  for sack in sacks {
    seed = F32(sack.position()) * 7.3
    light.draw(
      edit pass,
      Pose { at: sack.mouth() },
      vec2(0, 90),
      vec2(90, 104),
      at => near_side(at, seed, light),
    )
  }
}

fn far_side(at: Vec2, light: Light) -> Paint {
  var paint = light.paint()
  opening = ellipse(at, vec2(0, 2), vec2(sack_radius + 2, 15))
  paint.fill(opening, rgb(0.26, 0.17, 0.08) * (0.2 + 0.8 * smoothstep(-7, -2, opening)))
  paint
}

fn near_side(at: Vec2, seed: F32, light: Light) -> Paint {
  across = at.x / sack_radius
  sag = (1 - across * across) * 9 + noise(vec2(at.x * 0.04, seed)) * 4
  weave =
    0.82 + sin(at.x * 1.7) * sin((at.y - sag) * 1.7) * 0.12 + noise(at * vec2(0.15, 0.7)) * 0.24
  burlap = rgb(0.4, 0.27, 0.13) * (weave * (1 - across * 0.22 - across.powi(4) * 0.38))

  var paint = light.paint()
  folds = 0.7 + noise(vec2(at.x * 0.06 + seed, at.y * 0.012)) * 0.5
  body = box(at, vec2(0, 98), vec2(sack_radius - 1 + bump(at.y, 110, 60) * 7, 92), 14)
  paint.fill(body, burlap * (folds * (0.35 + 0.55 * smoothstep(18, 44, at.y - sag))))
  band = if sin(seed) > 0 { rgb(0.22, 0.03, 0.02) } else { rgb(0.02, 0.07, 0.12) }
  paint.fill(max(body, abs(abs(at.y - sag - 62) - 5) - 2.5), band * weave, opacity: 0.75)

  cuff = box(vec2(at.x, at.y - sag), vec2(0, 7), vec2(sack_radius + 5, 13), 12)
  twist = 0.92 + sin(at.x * 0.11 + at.y * 0.2 + seed) * 0.1
  paint.fill(cuff, burlap * (twist * (0.6 + 0.75 * bump(at.y - sag, 2, 11))))
  paint
}
