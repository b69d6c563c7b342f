// Runs the world: it passes on commands, takes 60 steps a second, and draws each frame.
import browser
import gpu
import graphics
import shading { Vec2, vec2 }
import ../layout
import ../look/scene { Scene }
import ../motion/stall { shape }
import ../play/hand { Pointer }
import ../play/market { Phase }
import ../rules/customers { Customer }
import ../rules/orders { Order, orders }
import ../rules/swaps { swapped }
import ../world { Command, World, step_seconds }
import ./gestures
import ./sound
import ./takings
import ./words

// What the page's own text needs to know of the world.
pub data Report {
  customer: Customer = :of_ten(0),
  order: Order = orders[0],
  is_insisting: Bool = false,
  phase: Phase = :waiting,
  next_step: Command? = none,
  caption: Text = "",
  footnote: Text? = none,
  can_grab: Bool = false,
  is_asking: Bool = false,
}

pub fn Report.is_walking(self) -> Bool { @phase is :arriving | :leaving(_) }

// Some words that are shown at a place on the stage.
pub data Label { text: Text, at: Vec2 }

pub var has_gpu: Bool? = none
pub var report = Report {}
pub var weight_labels: List<Label> = []
pub var pointer_tag: Label? = none
pub var shows_calendar = false

var screen: HTMLCanvasElement? = none
var scene: Scene? = none
var commands: List<Command> = []

pub fn attach(canvas: HTMLCanvasElement) { @screen = canvas }

// Commands wait for the next frame, in order, so that a tap between two frames isn't lost.
pub fn send(command: Command) {
  if @has_gpu == true and not @shows_calendar { @commands.push(command) }
}

// No input is heard while it's open, so a press mustn't outlast its opening.
pub fn open_calendar() {
  send(:grip(false))
  @shows_calendar = true
}

pub fn close_calendar() { @shows_calendar = false }

// Takes the sale's next step, unless this is the second half of a double click, which would sweep
// away the verdict that the first half asked for. Handing over sweeps nothing away, and may follow
// a press that the world refused as too early. `now` is the event's time.
pub fn go_on(now: F64) {
  command = @report.next_step else return
  if gestures.is_rest_of_going_on(now) and command != :hand_over { return }
  gestures.note_going_on(now)
  send(command)
}

// The question closes without waiting for the next frame, or it would swallow a quick key.
pub fn answer(command: Command) {
  @commands.push(command)
  @report.is_asking = false
}

// The card changes without waiting for the next frame, or a jar that's handed over before then
// would be judged against an order that the card had yet to show.
pub fn swap(line: Size) {
  send(:swap(line))
  if swapped(@report.customer, @report.order, line) is some(order) { @report.order = order }
}

pub fn follow(event: PointerEvent, is_pressed: Bool) {
  window = vec2(F32(max(event.width, 1.0)), F32(max(event.height, 1.0)))
  view = layout.view_for(window)
  send(:point(Pointer {
    at: view.top_left + vec2(F32(event.x), F32(event.y)) / window * view.size,
    is_pressed,
  }))
}

// A browser may take its GPU away, as after a long sleep, and then have none for a while.
task find_gpu {
  loop {
    @has_gpu = await gpu.start()
    if @has_gpu == true {
      await gpu.lost()

      // This can't be left to the next frame, since a hidden tab may get none till the GPU is back.
      // No input is heard meanwhile, so a press mustn't outlast the gap.
      send(:grip(false))
      (@has_gpu, @scene) = (none, none)
    }

    await sleep(2s)
  }
}

// The world is all on the CPU, so it outlasts a lost GPU, and only its picture is made again.
task play {
  var world = World.new(Random.below(1_000_000))
  var last_frame = await Window.next_frame(), unspent = step_seconds / 4
  loop {
    now = await Window.next_frame()
    elapsed = F32((now - replace(edit last_frame, now)) / 1000.0)
    if @has_gpu != true or @screen is not some(canvas) { continue }

    // A hidden tab gets no frames, so the gap is limited.
    unspent = min(unspent + elapsed, 6.25 * step_seconds)
    for payment in world.obey_all(replace(edit @commands, [])) {
      takings.record(payment.customer, payment.coins)
    }

    while unspent >= step_seconds {
      sound.patter(world.step())
      unspent -= step_seconds
    }

    publish(world)
    graphics.resize_to_display(canvas)
    if @scene is none { @scene = Scene.new() }
    if @scene is some(scene) { scene.draw(canvas, world) }
  }
}

fn publish(world: World) {
  if world.market.phase is :judged(sale) and @report.phase is not :judged(_) {
    sound.announce(sale.verdict)
  }

  // It's saved only as the sale moves along, so that a tab that's left open doesn't keep saving it.
  if world.market.phase != @report.phase and world.market.expected().day() is some(day) {
    takings.note_played(day)
  }

  @report = Report {
    customer: world.market.customer,
    order: world.market.order,
    is_insisting: world.market.is_insisting(),
    phase: world.market.phase,
    next_step: world.next_step(takings.best, takings.last_played),
    caption: words.caption(world),
    footnote: words.footnote(world),
    can_grab: world.keeper is none
      and world.hand.act(world.stall) is :lift_weight(_) | :lift_pan(_),
    is_asking: world.asked_for is not none,
  }

  @weight_labels = world.market.order.provided.map(brass => Label {
    text: "{brass.carats}",
    at: world.stall.weight_pose(brass).to_stage(vec2(0, -shape(brass).size.y)),
  })

  @pointer_tag = words.tag(world).map(text => Label { text, at: world.hand.pointer.at })
}
