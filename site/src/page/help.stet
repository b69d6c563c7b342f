// How to play.
import widgets/dialog { Dialog }
import widgets/shortcuts
import ./clicks
import ./keys

pub view Help(on.close) {
  var is_press_unmeant = false

  fn close() {
    if not @is_press_unmeant { on.close() }
  }

  // What's left of the double click that opened it mustn't close it.
  <Dialog
    aria-label="How to play"
    class="help"
    on.close={close()}
    on.pointerdown={@is_press_unmeant = clicks.is_rest_of_opening(event)}
    on.click={clicks.note_shift(event)}
    on.keydown={@is_press_unmeant = false}
  >
    // Otherwise the button at the end would take the focus, and be scrolled to.
    <h2 tabindex="-1" autofocus>"Heaps on Brass Scales"</h2>
    <p>
      "Fill each customer's jar. Exact weights earn three coins, and weights within a twentieth earn two."
    </p>
    <ul>
      <li>
        <b>"Scoop."</b>" Press a sack, and then hold over a pan to pour. A tap drops one grain."
      </li>
      <li><b>"Take back."</b>" Hold on a heap to take some of it into the scoop."</li>
      <li><b>"Weigh."</b>" Drag brass into either pan. The green jewel lights when they agree."</li>
      <li><b>"Tip."</b>" Drag a pan by its underside to the jar, or to a sack."</li>
      <li><b>"Swap."</b>" Press a spice on the card, and the customer takes another instead."</li>
      <li>
        <b>"Play."</b>" Pour the mixed sack out on the counter, and watch it settle in stripes."
      </li>
      <li><b>"Market days."</b>" Choose any day of the year, and serve its five customers."</li>
    </ul>
    <p>"With the picture focused, the arrow keys move your hand, and Space presses."</p>
    <shortcuts.Sheet commands={keys.commands}/>
    <footer><button class="primary" on.click={close()}>"Back to the stall"</button></footer>
  </Dialog>
}
