// A heap grows and shrinks under the pointer, and that mustn't turn pouring into taking, or taking
// into pouring. So the hand leaves a trail of places where a press would repeat its last flow.
import shading { Vec2 }
import ./scoop { Flow }

// A pointer that has moved less than this is taken to be where it was.
const tremor: F32 = 14

// For this long, a place that was poured at is poured at again, though others were in between.
const recent_seconds: F32 = 2

// A mark is left where a pour begins, and fades as its `age` runs out. One with no age is where a
// flow was let go, and lasts until the next press.
data Mark { flow: Flow, at: Vec2, age: F32? }

// The newest mark is last.
pub type Trail { marks: List<Mark> = [] }

pub fn Trail.new() -> Trail { Trail {} }

pub fn is_same_place(a: Vec2, b: Vec2) -> Bool { (a - b).length() < tremor }

// The flow that a press here would repeat. There's none unless the last press ended in one.
pub fn Trail.flow_at(self, at: Vec2) -> Flow? {
  last = try @marks.last()
  is_marked = @marks.any(mark => mark.flow == last.flow and is_same_place(at, mark.at))
  if last.age is none and is_marked { last.flow } else { none }
}

pub fn Trail.note_press(edit self, at: Vec2, is_pour: Bool) {
  @marks.retain(mark => mark.age is not none)
  if is_pour { @marks.push(Mark { flow: :pour, at, age: 0 }) }
}

pub fn Trail.note_let_go(edit self, at: Vec2, flow: Flow) {
  @marks.push(Mark { flow, at, age: none })
}

pub fn Trail.fade(edit self, seconds: F32) {
  for edit mark in @marks { mark.age = mark.age.map(age => age + seconds) }
  @marks.retain(mark => mark.age is not some(age) or age < recent_seconds)
}
