// Shapes and colors for the shaders. A shape is given by a point's distance from its outline, which
// is negative inside it.
import shading { Rgb, Rgba, Vec2, abs, exp, rgb, saturate, smoothstep, transparent, vec2 }

// One pixel's coats of paint, premultiplied. Edges fade over `softness`.
pub data Paint { softness: F32, color: Rgba = transparent }

// Paints over what's there, if this pixel is inside the shape.
pub fn Paint.fill(edit self, distance: F32, color: Rgb, opacity: F32 = 1) {
  @color = @color.mix(color.opaque(), saturate(0.5 - distance / @softness) * opacity)
}

pub fn circle(at: Vec2, center: Vec2, radius: F32) -> F32 { (at - center).length() - radius }

// This is only exact for a circle, but it's near enough at the outline.
pub fn ellipse(at: Vec2, center: Vec2, radii: Vec2) -> F32 {
  scaled = (at - center) / radii
  (scaled.length() - 1) * scaled.length() / max((scaled / radii).length(), 0.0001)
}

pub fn box(at: Vec2, center: Vec2, half_size: Vec2, rounding: F32) -> F32 {
  beyond = (at - center).abs() - half_size + vec2(rounding, rounding)
  beyond.max(Vec2.zero()).length() + min(max(beyond.x, beyond.y), 0) - rounding
}

pub fn stroke(at: Vec2, from: Vec2, to: Vec2, radius: F32) -> F32 {
  along = saturate((at - from).dot(to - from) / max((to - from).length_squared(), 0.0001))
  (at - from.mix(to, along)).length() - radius
}

pub fn outline(distance: F32, width: F32) -> F32 { abs(distance) - width / 2 }

// A smooth bump, which is 1 at `middle` and fades away over about `width`.
pub fn bump(x: F32, middle: F32, width: F32) -> F32 {
  offset = (x - middle) / width
  exp(-offset * offset)
}

// Polished brass that curves away to both sides. `across` runs from -1 on the lit side to 1.
pub fn brass(across: F32) -> Rgb {
  body = rgb(0.13, 0.06, 0.012).mix(rgb(0.66, 0.38, 0.075), smoothstep(0.95, -0.35, across))
  edge = 1 - 0.55 * smoothstep(-0.7, -1, across)
  (body + rgb(0.9, 0.8, 0.5) * bump(across, -0.42, 0.17)) * edge
    + rgb(0.26, 0.17, 0.05) * bump(across, 0.78, 0.13)
}
