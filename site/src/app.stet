// The page: the picture, and the words over it.
import browser
import widgets/tooltips { Tooltips }
import ./page/calendar { Calendar }
import ./page/controls { Controls }
import ./page/gestures
import ./page/help { Help }
import ./page/keys
import ./page/labels { Labels }
import ./page/order_card { OrderCard }
import ./page/question { Question }
import ./page/session

view Page() {
  var shows_help = false

  // The rest of a double click mustn't move the focus to whatever the first half has uncovered.
  <main
    class="light"
    on.keydown={if keys.run_shortcut(event) == :help { @shows_help = true }}
    on.pointerdown={gestures.note_press(event)}
    on.mousedown={if gestures.is_rest_of(:uncovering, event) { event.prevent_default() }}
  >
    <h1 class="sr-only">"Heaps on Brass Scales"</h1>
    <Picture/>
    if session.has_gpu == false {
      <p class="notice">"This page needs WebGPU."</p>
    } else if session.has_gpu == true {
      <div class="stage">
        <p class="caption" role="status">
          {session.report.caption}
          if session.report.footnote is some(footnote) { <small>{footnote}</small> }
        </p>
        <Labels/>
        <div class="speech"><OrderCard/></div>
        <Controls on.help={@shows_help = true}/>
      </div>
      if session.shows_calendar { <Calendar/> }
      if session.report.is_asking { <Question/> }
    }
    if @shows_help { <Help on.close={@shows_help = false}/> }
    <Tooltips/>
  </main>
}

// There's only one hand, so a second finger is ignored while the first is down.
view Picture() {
  var pressed_by: Int? = none

  fn release(event: PointerEvent) {
    if @pressed_by != event.id { return }
    @pressed_by = none
    session.follow(event, false)
  }

  // The question and the calendar end a press, so a finger that's still down afterward mustn't take
  // it up again.
  task forget_press {
    run while session.report.is_asking or session.shows_calendar

    @pressed_by = none
  }

  <canvas
    role="application"
    tabindex="0"
    aria-label="A spice stall, with brass scales, weights, a jar and a row of sacks"
    class.can-grab={session.report.can_grab}
    on.mount={session.attach(element)}
    on.pointerdown={
      if @pressed_by is not none or event.button != 0 { return }
      if gestures.is_rest_of(:uncovering, event) { return }
      @pressed_by = event.id
      session.follow(event, true)
    }
    on.pointermove={
      if @pressed_by is none or @pressed_by == event.id {
        session.follow(event, @pressed_by is not none)
      }
    }
    on.keydown={keys.steer(event, true)}
    on.keyup={keys.steer(event, false)}
    on.blur={keys.let_go()}
    on.pointerup={release(event)}
    on.pointercancel={release(event)}
  ></canvas>
}
