// The rules, in brief and in full.
import widgets/dialog
import widgets/shortcuts
import ../keys
import ../rules/hole { depth }
import ../rules/scoring { points_for, smallest_set }

// This shows until the first raid.
pub view Primer() {
  <div class="primer">
    <p>
      <b>"Stack three or more of a kind"</b>
      " in a hole, and keep them until the week ends."
    </p>
    <p>
      <b>"Bury in the shade, and pretend in the light."</b>
      " He can't tell the difference."
    </p>
  </div>
}

pub view Help(on.close) {
  <dialog.Dialog class="help" aria-label="The rules" on.close={on.close()}>
    <h2 tabindex="-1" autofocus>"How to play"</h2>
    <p>
      <b>"Gather sets."</b>
      " Three or more of a kind, lying together in a hole, score when the week ends. There are"
      " seven socks, seven bones and seven balls. One of each is golden, and doubles its set."
    </p>
    <ul class="prices">
      for size in smallest_set..=depth { <li>"{size} cards " <b>"{points_for(size)}"</b></li> }
    </ul>
    <p>
      <b>"By day"</b>
      " you get three finds and four digs. Your mouth holds two cards, and picks up the next"
      " find as soon as there's room. A dig buries a card, digs up a hole's top card, or just"
      " pretends. Finds that you haven't picked up by nightfall are tidied away."
    </p>
    <p>
      <b>"He's watching."</b>
      " He sees digs on the lit lawn, and takes each one for a burial. The four eyes under a"
      " hole show when he'll see it today."
    </p>
    <p>
      <b>"At midnight"</b>
      " you can move two top cards unseen, if your mouth has room."
    </p>
    <p>
      <b>"Then he raids"</b>
      " the hole that he thinks is fullest, or in a tie, the one that he noticed last. With no"
      " hunch at all, he tries the one that he has ignored for longest, even if he never saw it dug."
      " He takes the top two cards, and remembers how many he left. Better bury them again!"
    </p>
    <details><summary>"Keys"</summary><shortcuts.Sheet commands={keys.commands}/></details>
    <footer><button class="primary" on.click={on.close()}>"Let's dig"</button></footer>
  </dialog.Dialog>
}
