// How to play.
import widgets/shortcuts
import ./keys
import ./panel { Panel }

pub view Help(on.close) {
  <Panel aria-label="How to play" class="help" on.close={on.close()}>
    // Otherwise the button at the end would take the focus, and be scrolled to.
    <h2 tabindex="-1" autofocus>"Heaps on Brass Scales"</h2>
    <p>
      "Fill each customer's jar. Exact weights earn three coins, and weights within a twentieth earn two."
    </p>
    <ul>
      <li>
        <b>"Scoop."</b>" Press a sack, and then hold over a pan to pour. A tap drops one grain."
      </li>
      <li><b>"Take back."</b>" Hold on a heap to take some of it into the scoop."</li>
      <li><b>"Weigh."</b>" Drag brass into either pan. The green jewel lights when they agree."</li>
      <li><b>"Tip."</b>" Drag a pan by its underside to the jar, or to a sack."</li>
      <li><b>"Swap."</b>" Press a spice on the card, and the customer takes another instead."</li>
      <li>
        <b>"Play."</b>" Pour the mixed sack out on the counter, and watch it settle in stripes."
      </li>
      <li><b>"Market days."</b>" Choose any day of the year, and serve its five customers."</li>
    </ul>
    <p>"With the picture focused, the arrow keys move your hand, and Space presses."</p>
    <shortcuts.Sheet commands={keys.commands}/>
  </Panel>
}
