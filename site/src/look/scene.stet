// Draws one frame.
import browser
import graphics { Frame }
import shading { Rgb, black, exp, rgb, vec2 }
import ../layout
import ./backdrop
import ./light { Light }

pub fn draw(canvas: HTMLCanvasElement, time: F32) {
  frame = Frame.new(canvas)
  view = layout.view_for(vec2(F32(frame.width), F32(frame.height)))
  light = Light.new(time, view, view.size.x / F32(frame.width))
  frame.render_to_screen(black, (edit pass) => {
    pass.camera = view
    pass.fill(pixel => {
      vignette = 1.08 - (pixel.uv - vec2(0.5, 0.52)).length_squared() * 0.75
      (backdrop.color_at(pixel.position_2d(), light, 0) * vignette).map(soften)
    })
  })
}

// Lets bright colors ease toward white, where they'd otherwise be clipped.
fn soften(amount: F32) -> F32 {
  if amount < 0.6 { amount } else { 1 - 0.4 * exp((0.6 - amount) / 0.4) }
}
