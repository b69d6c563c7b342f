// The row of sacks in front of the counter. There's one for each spice, and a last one whose
// scoopfuls are drawn from two of the others.
import shading { Vec2, abs, vec2 }
import ../rules/spices { Spice }

pub type Sack = pure(Spice) | mixed

pub const sacks: List<Sack> = Spice.all.map(spice => Sack.pure(spice)) + [Sack.mixed]

pub const mouth_y: F32 = 792
pub const sack_radius: F32 = 74

// The spices that a sack gives, in turn.
pub fn Sack.recipe(self) -> List<Spice> {
  match self {
    :pure(spice) => [spice]
    :mixed => [:mustard, :chili, :mustard]
  }
}

pub fn Sack.position(self) -> Int {
  match self {
    :pure(spice) => Int(spice)
    :mixed => Spice.all.size
  }
}

pub fn Sack.mouth(self) -> Vec2 { vec2(104 + F32(@position()) * 162, mouth_y) }

pub fn sack_at(point: Vec2) -> Sack? {
  sacks.first_where(sack => abs(point.x - sack.mouth().x) <= 81 and point.y > mouth_y - 88)
}
