// Where things stand. The stall is drawn on a stage of a fixed size, whose y runs down.
import shading { Camera2d, Vec2, vec2 }

pub const stage: Vec2 = vec2(1440, 900)
pub const counter_y: F32 = 672

// The part of the world that a window of this size shows: all of the stage, and more of the market
// on either side of it.
pub fn view_for(window: Vec2) -> Camera2d {
  size = window * max(stage.x / window.x, stage.y / window.y)
  Camera2d { top_left: (stage - size) / 2, size }
}
