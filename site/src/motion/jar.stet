// What counts as being at the jar. Each reach is measured across the stage from its middle.
//
// A grain goes in only within `mouth_reach`. Hand over has to wait for every grain that will, so it
// looks further out, and the further the earlier it has to tell:
// - a grain in the air, if it's within `falling_reach`, or will come down there
// - a scoop that's pouring from within `pouring_reach`, or up to `drift` to the right of that
// - a lifted pan with spice in it, once its lip has come within `tipping_reach` from the left
import shading { Vec2, abs, vec2 }
import ./vessels { Vessel, jar_height, jar_stand }

// The height of the jar's mouth on the stage.
pub const rim_y: F32 = jar_stand.y - jar_height

// A grain that's inside is kept this near, clear of the glass.
pub const inner_reach: F32 = Vessel.jar.half_width - 3

// One that comes down on the glass goes in too.
pub const mouth_reach: F32 = Vessel.jar.half_width + 6

// The slack is for how far a grain goes sideways in the step in which it passes the mouth.
pub const falling_reach: F32 = mouth_reach + 6

// A pour from this near is meant for the jar, and the scoop's lip is brought over the mouth.
pub const pouring_reach: F32 = Vessel.jar.half_width + 20

// The scoop pours to the left, and a grain from high up may come down this much further that way.
pub const drift: F32 = 50

// A pan that's let go this near, or anywhere further right, is tipped into the jar.
pub const tipping_reach: F32 = 105

claim inner_reach < mouth_reach < falling_reach < pouring_reach < tipping_reach

pub fn is_near_jar(x: F32, reach: F32) -> Bool { abs(x - jar_stand.x) < reach }

// Where a pan's lip goes to be tipped.
pub const pan_spout: Vec2 = vec2(jar_stand.x - 42, rim_y - 16)

// Where the scoop's lip goes, for a pour from here. It has less room on the left, since the grains
// fall that way.
pub fn scoop_spout(at: Vec2) -> Vec2 {
  vec2(at.x.clamp(jar_stand.x - 30, jar_stand.x + 55), min(at.y, rim_y - 24))
}
