// The haze that powder raises where it lands. It's only a sight, and weighs nothing.
import shading { Vec2, random, sin, vec2 }
import ./grains { Landing }

pub const puff_seconds: F32 = 1.8

pub data Puff { at: Vec2, velocity: Vec2, age: F32 = 0 }

// `seen` counts the grains of powder that have landed.
pub type Dust { pub readonly puffs: List<Puff> = [], seen: Int = 0 }

pub fn Dust.new() -> Dust { Dust {} }

pub fn Dust.step(edit self, landings: [Landing], seconds: F32) {
  for landing in landings {
    if landing.spice != :turmeric { continue }
    @seen += 1
    if @seen % 6 != 0 { continue }

    // The harder it lands, the further the dust is thrown.
    thrown = vec2(random(@seen) * 2 - 1, -0.5 * random(@seen + 1)) * (landing.momentum.y * 0.2)
    @puffs.push(Puff { at: landing.at, velocity: thrown })
  }

  for edit puff in @puffs {
    draft = vec2(8 + sin(puff.at.y * 0.05) * 10, -20)
    puff.velocity = puff.velocity.mix(draft, seconds * 2.2)
    puff.at += puff.velocity * seconds
    puff.age += seconds
  }

  @puffs.retain(puff => puff.age < puff_seconds)
}
