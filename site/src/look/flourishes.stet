// Things that are only there to be seen: dust in the air, and the coins that a customer tosses.
import gpu { Buffer }
import graphics { RenderPass }
import shading { Quad, Vec2, abs, cos, noise, rgb, saturate, smoothstep, vec2 }
import ../layout { counter_y }
import ../motion/dust { Dust, puff_seconds }
import ../motion/pose { Pose }
import ../play/market { Market }
import ./light { Light }
import ./paint { Paint, box, brass, ellipse, outline }

const coin_radius: F32 = 15

pub fn draw_dust(edit pass: RenderPass, dust: Dust, light: Light) {
  pass.draw_quads(
    Buffer.of(dust.puffs),
    :alpha,
    puff => Quad.square(puff.at, 10 + puff.age * 22),
    (pixel, puff) => {
      at = pixel.position_2d()
      wisps = noise(at * 0.07 + vec2(0, light.time * 0.6))
        * smoothstep(0.5, 0, (pixel.uv - vec2(0.5, 0.5)).length())
      (rgb(0.95, 0.5, 0.04) * light.falling_on(at)).with_alpha(
        wisps * 0.4 * (1 - puff.age / puff_seconds).powi(2)
      )
    },
  )
}

// They spin from the customer's hands, one after another, and lean on the counter beside the jar.
pub fn draw_coins(edit pass: RenderPass, market: Market, light: Light) {
  :judged(sale) = market.phase else return
  for k in 0..sale.coins {
    progress = saturate((market.since - 0.3 - F32(k) * 0.25) / 0.8)
    if progress == 0 { continue }
    path =
      vec2(1300, counter_y - 30).mix(vec2(1004 - F32(k) * 24, counter_y - coin_radius), progress)
    pose = Pose { at: path - vec2(0, progress * (1 - progress) * 1250) }
    light.draw(
      edit pass,
      pose,
      Vec2.zero(),
      vec2(18, 18),
      at => coin(at, abs(cos(progress * 12.57)), light),
    )
  }
}

// `facing` is 1 when the coin is seen face on, and 0 when it's edge on.
fn coin(at: Vec2, facing: F32, light: Light) -> Paint {
  squash = vec2(1, max(facing, 0.15))
  edge = ellipse(at, Vec2.zero(), squash * coin_radius)
  var paint = light.paint()
  paint.fill(edge, brass((at.x + at.y) / 40 - 0.2) * 1.2)
  paint.fill(outline(edge + 3.5, 1), brass(0.6))
  paint.fill(outline(box(at / squash, Vec2.zero(), vec2(4.5, 4.5), 1), 1.4), brass(0.6))
  paint
}
