// The question that's asked before the player's work is thrown away.
import widgets/dialog { AlertDialog }
import ./session

pub view Question() {
  <AlertDialog aria-labelledby="question" class="question" on.close={session.answer(:keep_working)}>
    <h2 id="question">"Empty the jar and the pans?"</h2>
    <footer>
      <button class="primary" autofocus on.click={session.answer(:keep_working)}>"Keep working"</button>
      <button on.click={session.answer(:empty_them)}>"Empty them"</button>
    </footer>
  </AlertDialog>
}
