// The things that can hold a heap, and their shapes.
import shading { Vec2, vec2 }
import ../layout
import ../rules/ledger { Place }
import ../rules/weights { Side }
import ./balance { pan_floor, pan_radius }
import ./habits { column_width }
import ./heap { Heap }

pub table Vessel | place: Place | half_width: F32 | has_walls: Bool {
  counter        | :counter     | 720             | true
  jar            | :jar         | 68              | true
  left_pan       | :left_pan    | pan_radius      | false
  right_pan      | :right_pan   | pan_radius      | false
  scoop          | :scoop       | 80              | true
}

pub const vessel_count = 5

pub fn pan(side: Side) -> Vessel {
  if side == :left { :left_pan } else { :right_pan }
}

pub const counter_middle: Vec2 = vec2(layout.stage.x / 2, layout.counter_y)

// The middle of the jar's floor, and the height of its mouth above that.
pub const jar_stand: Vec2 = vec2(1104, layout.counter_y - 10)
pub const jar_height: F32 = 226

// The scoop pours to the left, over a long shallow lip.
pub const scoop_depth: F32 = 46
pub const scoop_lip: Vec2 = vec2(-80, -scoop_depth)

pub fn scoop_floor(x: F32) -> F32 {
  if x < 24 {
    scoop_depth * ((24 - x) / 104).powi(2)
  } else {
    scoop_depth * ((x - 24) / 56).powi(4)
  }
}

pub fn Vessel.floor(self, x: F32) -> F32 {
  match self {
    :counter | :jar => 0
    :left_pan | :right_pan => pan_floor(x)
    :scoop => scoop_floor(x)
  }
}

pub fn Vessel.empty_heap(self) -> Heap {
  columns = (@half_width * 2 / column_width).to_int_clamped(1, 1000)
  floor = List.filled_by(columns, k => @floor((F32(k) + 0.5) * column_width - @half_width))
  Heap.new(floor, has_walls: @has_walls)
}
