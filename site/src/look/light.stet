// The light of the market, which goes from afternoon through night and back.
import gpu { Buffer }
import graphics { RenderPass }
import math { tau }
import shading { Camera2d, Quad, Rgb, Vec2, cos, direction, rgb, sin, smoothstep, vec2 }
import ../motion/pose { Pose }
import ./paint { Paint }

const day_seconds: F32 = 420

// `night` runs from 0 to 1, and `pixel` is the size of one pixel on the stage.
pub data Light { time: F32, night: F32, view: Camera2d, pixel: F32 }

pub fn Light.new(time: F32, view: Camera2d, pixel: F32) -> Light {
  Light { time, night: smoothstep(0.9, -0.7, cos(time / day_seconds * tau + 0.55)), view, pixel }
}

pub fn Light.paint(self) -> Paint { Paint { softness: @pixel * 1.2 } }

// The two lanterns hang from hooks above the stage, and sway in the breeze.
pub fn Light.lantern_at(self, which: Int) -> Vec2 {
  hook = vec2(120 + F32(which) * 940, 0)
  hook + direction(tau / 4 + sin(@time * 0.9 + F32(which) * 2) * 0.025) * (215 - F32(which) * 50)
}

// What falls on things under the awning.
pub fn Light.falling_on(self, at: Vec2) -> Rgb {
  daylight = rgb(1.08, 1, 0.9).mix(rgb(0.5, 0.5, 0.66), @night)
  nearness = glow(at - @lantern_at(0)) + glow(at - @lantern_at(1))
  over_the_scales = smoothstep(900, 100, (at - vec2(680, 520)).length())
  daylight
    + rgb(1, 0.55, 0.18) * (nearness * (0.25 + @night * 1.5) + over_the_scales * @night * 0.5)
}

fn glow(offset: Vec2) -> F32 { 1 / (1 + offset.length_squared() / 26_000) }

// Draws one thing under this light. `shape` paints it in its own frame, and is only asked about the
// rectangle that has this center and half size.
pub inline fn Light.draw(
  self,
  edit pass: RenderPass,
  pose: Pose,
  center: Vec2,
  half_size: Vec2,
  shape: pure fn(Vec2) -> Paint,
) {
  bounds = Quad.rectangle(pose.to_stage(center), half_size * 2, pose.angle)
  pass.draw_quads(
    Buffer.of([bounds]),
    :premultiplied,
    quad => quad,
    (pixel, _) => {
      at = pixel.position_2d()
      shape(pose.to_local(at)).color * @falling_on(at).opaque()
    },
  )
}
