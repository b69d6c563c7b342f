// How a grain of each spice looks.
import gpu { Buffer }
import graphics { RenderPass }
import math { tau }
import shading {
  Quad, Rgb, Rgba, Vec2, abs, cos, direction, modulo, noise, random, rgb, saturate, sin, smoothstep,
  vec2,
}
import ../motion/heap { Heap }
import ../motion/pile { Piece }
import ../motion/pose { Pose }
import ../motion/slide { Slide }
import ../rules/spices { Spice }
import ./light { Light }
import ./paint { Paint, bump, ellipse }

// `seed` runs from 0 to 1, and makes each grain a little different. One that `is_buried` has
// darkness drawn behind it, so that the wall doesn't show through the heap.
pub data Sprite { at: Vec2, turn: F32, spice: Spice, seed: F32, brightness: F32, is_buried: Bool }

pub fn Sprite.of(piece: Piece, at: Vec2, brightness: F32 = 1, is_buried: Bool = false) -> Sprite {
  Sprite { at, turn: piece.turn, spice: piece.spice, seed: random(piece.id), brightness, is_buried }
}

table radius(spice: Spice) -> F32 {
  :peppercorn => 6.2
  :turmeric   => 4
  :star_anise => 17.5
  :mustard    => 3.3
  :chili      => 5.4
  :cardamom   => 13
}

table base_color(spice: Spice) -> Rgb {
  :peppercorn => rgb(0.05, 0.032, 0.025)
  :turmeric   => rgb(0.84, 0.33, 0.004)
  :star_anise => rgb(0.24, 0.065, 0.018)
  :mustard    => rgb(0.85, 0.68, 0.34)
  :chili      => rgb(0.52, 0.022, 0.008)
  :cardamom   => rgb(0.27, 0.4, 0.09)
}

// A heap is brighter where it faces the light, and darker deep inside.
pub fn sprites_of(heap: Heap, pose: Pose) -> List<Sprite> {
  var sprites = List<Sprite>()
  pile = heap.pile
  facing = List.filled_by(pile.tops.size, k => (pile.level(k + 1, 8) - pile.level(k - 8, 8)) / 36)
  heap.pile.each_grain(grain => {
    depth = pile.tops[pile.column_at(grain.x)] - grain.base
    brightness = 0.7 + (0.3 + facing[grain.first].clamp(-1, 1) * 0.32) / (1 + depth * 0.012)
    at = pose.to_stage(grain.piece.center_at(grain.x, grain.base))
    piece = Piece { ..grain.piece, turn: grain.piece.turn + pose.angle }
    sprites.push(
      Sprite.of(piece, at, brightness: brightness, is_buried: depth > radius(piece.spice) * 2.2)
    )
  })

  // The grains of a slide are shown at all heights in it, as they would be if they could touch.
  slide = Slide.of(heap.rolling, pile)
  for grain in heap.rolling {
    lift =
      slide.depth(pile.column_at(grain.x)) * random(grain.piece.id + 1) - radius(grain.piece.spice)
    at = pose.to_stage(grain.center() - vec2(0, max(lift, 0)))
    sprites.push(Sprite.of(grain.piece, at))
  }

  sprites
}

// `shift` moves them all together.
pub fn draw(
  edit pass: RenderPass,
  sprites: Buffer<Sprite>,
  light: Light,
  shift: Vec2 = Vec2.zero(),
) {
  pass.draw_quads(
    sprites,
    :alpha,
    sprite => Quad.square(
      sprite.at + shift,
      if sprite.is_buried { radius(sprite.spice) + 3.5 } else { 0 },
    ),
    (pixel, sprite) => {
      nearness = smoothstep(0.5, 0.38, (pixel.uv - vec2(0.5, 0.5)).length())
      (base_color(sprite.spice) * 0.16).with_alpha(nearness)
    },
  )
  pass.draw_quads(
    sprites,
    :premultiplied,
    sprite => Quad.square(sprite.at + shift, radius(sprite.spice) * 1.15 + light.pixel),
    (pixel, sprite) => {
      at = pixel.position_2d()
      sprite.color_at(at - shift, light.pixel) * (light.falling_on(at) * sprite.brightness).opaque()
    },
  )
}

// Each shape is worked out in radii. `offset` is upright, for the light, and `own` turns with the
// grain.
fn Sprite.color_at(self, at: Vec2, pixel: F32) -> Rgba {
  size = radius(@spice) * (0.9 + @seed * 0.2)
  offset = (at - @at) / size
  own = offset.rotate(direction(-@turn))
  tint = base_color(@spice)
  var paint = Paint { softness: pixel * 1.2 / size }
  match @spice {
    :peppercorn => add_peppercorn(edit paint, offset, own, tint, @seed)
    :turmeric => add_powder(edit paint, offset, at, tint, @seed)
    :star_anise => add_star(edit paint, offset, own, tint * (0.75 + @seed * 0.6))
    :mustard =>
      paint.fill(offset.length() - 1, ball(offset, tint.mix(rgb(0.7, 0.4, 0.1), @seed.powi(4))))
    :chili => add_flake(edit paint, own, tint, @seed, @turn)
    :cardamom => add_pod(edit paint, offset, own, tint.mix(rgb(0.46, 0.48, 0.17), @seed))
  }

  paint.color
}

// Something round, which is lit from the upper left.
fn ball(offset: Vec2, tint: Rgb) -> Rgb {
  from_highlight = (offset - vec2(-0.35, -0.42)).length()
  tint * (1.25 - from_highlight * 0.6) + rgb(0.16, 0.14, 0.12) * bump(from_highlight, 0, 0.3)
}

fn add_peppercorn(edit paint: Paint, offset: Vec2, own: Vec2, tint: Rgb, seed: F32) {
  wrinkle = noise(own * 3.2 + vec2(seed * 90, 0))
  skin = if seed > 0.9 { rgb(0.16, 0.045, 0.025) } else { tint }
  paint.fill(offset.length() - 0.92 - wrinkle * 0.14, ball(offset, skin) * (0.35 + wrinkle * 1.3))
}

fn add_powder(edit paint: Paint, offset: Vec2, at: Vec2, tint: Rgb, seed: F32) {
  crumbs = noise(at * 0.8)
  color = tint * rgb(1, 0.9 + seed * 0.2, 1) * (0.88 + crumbs * 0.2 - (offset.x + offset.y) * 0.07)
  paint.fill(offset.length() - 0.75 - crumbs * 0.35, color)
}

// Eight pointed husks, each of which has split to show its seed.
fn add_star(edit paint: Paint, offset: Vec2, own: Vec2, tint: Rgb) {
  around = modulo(own.y.atan2(own.x + 0.0001), tau / 8) - tau / 16
  husk = direction(around) * own.length()
  half_width = 0.2 * sin(min(husk.x, 1) * 2.5 + 0.64)
  edge = max(abs(husk.y) - half_width, husk.x - 1)
  lit = 1 - (offset.x + offset.y) * 0.25
  paint.fill(edge - 0.04, tint * 0.15)
  paint.fill(edge, tint * (lit * (0.5 + smoothstep(0.01, 0.12, abs(husk.y)) * 0.9)))
  paint.fill(ellipse(husk, vec2(0.5, 0), vec2(0.18, 0.07)), rgb(0.62, 0.3, 0.08) * lit)
  paint.fill(own.length() - 0.12, tint * 0.4)
}

// A torn scrap of skin, which catches the light as it turns.
fn add_flake(edit paint: Paint, own: Vec2, tint: Rgb, seed: F32, turn: F32) {
  edge = max(
    max(own.dot(direction(seed)), own.dot(direction(1.7 + seed * 0.6))),
    max(own.dot(direction(3.3)) - 0.2, own.dot(direction(4.6 + seed * 0.5)) + 0.08),
  ) - 0.66
  color = tint.mix(rgb(0.8, 0.1, 0.012), seed * seed) * (0.95 + cos(turn * 2) * 0.3 + own.y * 0.25)
  paint.fill(max(edge, own.length() - 1.1), color * (0.6 + 0.4 * saturate(-edge * 4)))
}

fn add_pod(edit paint: Paint, offset: Vec2, own: Vec2, tint: Rgb) {
  half_width = max(0.5 * (1 - own.x * own.x), 0.04)
  across = own.y / half_width
  edge = max(abs(own.y) - half_width, abs(own.x) - 1.05)
  ribs = (0.9 + cos(across * 9) * 0.14) * (1 - across * across * 0.45)
  paint.fill(edge - 0.04, tint * 0.2)
  paint.fill(edge, tint.mix(rgb(0.3, 0.2, 0.06), own.x.powi(6)) * (ribs * (1.05 - offset.y * 0.55)))
}
