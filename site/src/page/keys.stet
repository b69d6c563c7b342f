// The keyboard: shortcuts for the buttons, and the arrows and Space in place of a pointer.
import shading { Vec2, vec2 }
import widgets/shortcuts { Command, Listener }
import ./session

// The hand starts slowly, so that it can be placed with care.
const slowest: F32 = 120
const fastest: F32 = 700

pub type Shortcut = next_step | show_me | start_over | sweep | help

pub const commands: List<Command<Shortcut>> = [
  Command { id: :next_step, label: "Hand over the jar, or go on", keys: "n" },
  Command { id: :show_me, label: "Show me", keys: "s" },
  Command { id: :start_over, label: "Start over", keys: "r" },
  Command { id: :sweep, label: "Sweep the counter", keys: "c" },
  Command { id: :help, label: "How to play", keys: "?" },
]

var listener = Listener()
var held_arrows: List<Vec2> = []

// Runs the shortcut that a key stands for, and returns it. A key that's held runs it only once.
pub fn run_shortcut(key: KeyEvent) -> Shortcut? {
  shortcut = try @listener.press(key, commands)
  if key.repeat { return none }
  match shortcut {
    :next_step => session.go_on(key.time_stamp)
    :show_me => session.send(:show_me)
    :start_over => session.send(:start_over)
    :sweep => session.send(:sweep)
    :help => {}
  }

  shortcut
}

table arrow(key: Str) -> Vec2? {
  "ArrowLeft"  => vec2(-1, 0)
  "ArrowRight" => vec2(1, 0)
  "ArrowUp"    => vec2(0, -1)
  "ArrowDown"  => vec2(0, 1)
  else         => none
}

pub fn steer(key: KeyEvent, is_down: Bool) {
  if arrow(key.key) is some(way) {
    key.prevent_default()
    @held_arrows.retain(held => held != way)
    if is_down { @held_arrows.push(way) }
  } else if key.key == " " {
    key.prevent_default()
    if not key.repeat { session.send(:grip(is_down)) }
  }
}

// A key that's let go while the focus is elsewhere is never reported.
pub fn let_go() {
  @held_arrows = []
  session.send(:grip(false))
}

task move_hand {
  run while not @held_arrows.is_empty()

  var speed = slowest, last_frame = await Window.next_frame()
  loop {
    now = await Window.next_frame()
    seconds = F32(min(now - replace(edit last_frame, now), 100.0) / 1000.0)
    speed = min(speed + seconds * 1200, fastest)
    for way in @held_arrows { session.send(:nudge(way * (speed * seconds))) }
  }
}
