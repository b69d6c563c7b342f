// Where a vessel is on the stage, and how far it's turned clockwise.
import shading { Vec2, direction, mix, vec2 }

pub data Pose { at: Vec2, angle: F32 = 0 }

// A point in the vessel's own frame, whose y runs down as the stage's does.
pub fn Pose.to_stage(self, local: Vec2) -> Vec2 { @at + local.rotate(direction(@angle)) }

pub fn Pose.to_local(self, point: Vec2) -> Vec2 { (point - @at).rotate(direction(-@angle)) }

// The way that gravity pulls, in the vessel's frame.
pub fn Pose.down(self) -> Vec2 { vec2(0, 1).rotate(direction(-@angle)) }

// The pose that puts one of the vessel's own points at a place on the stage.
pub fn Pose.holding(local: Vec2, at: Vec2, angle: F32) -> Pose {
  Pose { at: at - local.rotate(direction(angle)), angle }
}

// Moves some of the way to another pose, turning about one of the vessel's own points.
pub fn Pose.toward(self, goal: Pose, share: F32, about: Vec2 = Vec2.zero()) -> Pose {
  Pose.holding(
    about,
    @to_stage(about).mix(goal.to_stage(about), share),
    mix(@angle, goal.angle, share),
  )
}
