// Draws one frame.
import browser
import graphics { Frame, RenderPass, Texture }
import shading { Vec2, black, direction, exp, transparent, vec2 }
import ../layout
import ../motion/stall { Stall }
import ../motion/vessels { pan }
import ../rules/weights { Side }
import ./backdrop
import ./light { Light }
import ./scales
import ./wares

// What stands on the counter is drawn by itself first, so that it can cast a shadow on the wall.
pub fn draw(canvas: HTMLCanvasElement, stall: Stall, time: F32) {
  var frame = Frame.new(canvas)
  view = layout.view_for(vec2(F32(frame.width), F32(frame.height)))
  light = Light.new(time, view, view.size.x / F32(frame.width))
  front = frame.render_to_texture(frame.width, frame.height, transparent, (edit pass) => {
    pass.camera = view
    draw_stall(edit pass, stall, light)
  })

  frame.render_to_screen(black, (edit pass) => {
    pass.camera = view
    pass.fill(pixel => {
      behind = backdrop.color_at(pixel.position_2d(), light, shadow_at(pixel.uv, front, light))
      nearer = front.sample(pixel.uv)
      vignette = 1.08 - (pixel.uv - vec2(0.5, 0.52)).length_squared() * 0.6
      ((nearer.rgb() + behind * (1 - nearer.a)) * vignette).map(soften)
    })
  })
}

fn draw_stall(edit pass: RenderPass, stall: Stall, light: Light) {
  scales.draw_frame(edit pass, stall.balance, 0, light)
  wares.draw_jar_back(edit pass, stall.grains.pose(:jar), light)
  wares.draw_jar_glass(edit pass, stall.grains.pose(:jar), 0, light)
  for side in Side.all {
    scales.draw_pan_back(edit pass, stall.grains.pose(pan(side)), light)
    scales.draw_pan_wall(edit pass, stall.grains.pose(pan(side)), light)
  }

  wares.draw_weights(edit pass, stall, light)
}

// The samples lie on a spiral, which blurs the shadow evenly.
fn shadow_at(uv: Vec2, front: Texture, light: Light) -> F32 {
  var sum: F32 = 0
  for k in 0..12 {
    offset = vec2(-13, -15) + direction(F32(k) * 2.4) * (F32(k).sqrt() * 2.2)
    sum += front.sample(uv + offset / light.view.size).a
  }

  sum / 12
}

// Lets bright colors ease toward white, where they'd otherwise be clipped.
fn soften(amount: F32) -> F32 {
  if amount < 0.6 { amount } else { 1 - 0.4 * exp((0.6 - amount) / 0.4) }
}
