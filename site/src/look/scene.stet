// Draws one frame.
import browser
import gpu { Buffer }
import graphics { Frame, RenderPass, Texture }
import shading { Vec2, black, direction, exp, transparent, vec2 }
import ../layout
import ../motion/stall { Stall }
import ../motion/vessels { Vessel, pan }
import ../rules/weights { Side }
import ../world { World }
import ./backdrop
import ./customer
import ./flourishes
import ./grains { Sprite }
import ./light { Light }
import ./sacks { Mounds }
import ./scales
import ./wares

// What's kept on the GPU from one frame to the next.
pub type Scene { mounds: Mounds }

pub fn Scene.new() -> Scene { Scene { mounds: Mounds.new() } }

// What stands on the counter is drawn by itself first, so that it can cast a shadow on the wall.
pub fn Scene.draw(self, canvas: HTMLCanvasElement, world: World) {
  var frame = Frame.new(canvas)
  view = layout.view_for(vec2(F32(frame.width), F32(frame.height)))
  light = Light.new(F32(world.time), view, view.size.x / F32(frame.width))
  front = frame.render_to_texture(frame.width, frame.height, transparent, (edit pass) => {
    pass.camera = view
    customer.draw(edit pass, world, light)
    @draw_stall(edit pass, world.stall, world.market.cork(), light)
    flourishes.draw_coins(edit pass, world.market, light)
    flourishes.draw_dust(edit pass, world.dust, light)
  })

  frame.render_to_screen(black, (edit pass) => {
    pass.camera = view
    pass.fill(pixel => {
      behind = backdrop.color_at(pixel.position_2d(), light, shadow_at(pixel.uv, front, light))
      nearer = front.sample(pixel.uv)
      vignette = 1.08 - (pixel.uv - vec2(0.5, 0.52)).length_squared() * 0.6
      ((nearer.rgb() + behind * (1 - nearer.a)) * vignette).map(soften)
    })
  })
}

fn Scene.draw_stall(self, edit pass: RenderPass, stall: Stall, cork: F32, light: Light) {
  scales.draw_frame(edit pass, stall.balance, stall.jewel(), light)
  jar = stall.grains.pose(:jar)
  wares.draw_jar_back(edit pass, jar, light)
  draw_heap(edit pass, stall, :jar, light)
  wares.draw_jar_glass(edit pass, jar, cork, light)
  draw_heap(edit pass, stall, :counter, light)

  @mounds.draw(edit pass, stall.grains.ledger, light)
  for side in Side.all {
    scales.draw_pan_back(edit pass, stall.grains.pose(pan(side)), light)
    draw_heap(edit pass, stall, pan(side), light)
    scales.draw_pan_wall(edit pass, stall.grains.pose(pan(side)), light)
  }

  wares.draw_weights(edit pass, stall, light)
  flying = stall.grains.flying.map(grain => Sprite.of(grain.piece, grain.at))
  grains.draw(edit pass, Buffer.of(flying), light)
  sacks.draw_cloth(edit pass, light)

  wares.draw_scoop_back(edit pass, stall.grains.pose(:scoop), light)
  draw_heap(edit pass, stall, :scoop, light)
  wares.draw_scoop_wall(edit pass, stall.grains.pose(:scoop), light)
}

fn draw_heap(edit pass: RenderPass, stall: Stall, vessel: Vessel, light: Light) {
  if stall.grains.load(vessel) == 0 { return }
  sprites = grains.sprites_of(stall.grains.heap(vessel), stall.grains.pose(vessel))
  grains.draw(edit pass, Buffer.of(sprites), light)
}

// The samples lie on a spiral, which blurs the shadow evenly.
fn shadow_at(uv: Vec2, front: Texture, light: Light) -> F32 {
  var sum: F32 = 0
  for k in 0..12 {
    offset = vec2(-13, -15) + direction(F32(k) * 2.4) * (F32(k).sqrt() * 2.2)
    sum += front.sample(uv + offset / light.view.size).a
  }

  sum / 12
}

// Lets bright colors ease toward white, where they'd otherwise be clipped.
fn soften(amount: F32) -> F32 {
  if amount < 0.6 { amount } else { 1 - 0.4 * exp((0.6 - amount) / 0.4) }
}
