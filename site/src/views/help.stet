// The rules, in brief and in full.
import widgets/dialog
import widgets/shortcuts
import ../keys
import ../rules/game { points_per_fetch }
import ../rules/hole { depth }
import ../rules/ranks
import ../rules/scoring { points_for, smallest_set }
import ../rules/week_end

// This shows until the first raid.
pub view Primer(is_fetch: Bool) {
  <div class="primer">
    <p>
      <b>"Stack three or more of a kind"</b>
      " in a hole, and keep them until the week ends."
    </p>
    <p>
      <b>"Bury in the shade, and pretend in the light."</b>
      " He can't tell the difference."
    </p>
    if is_fetch {
      <p>
        <b>"Hold a tagged card at its day's nightfall"</b>
        " to fetch it, for {points_per_fetch} points."
      </p>
    }
  </div>
}

pub view Help(on.close) {
  <dialog.Dialog class="help" aria-label="The rules" on.close={on.close()}>
    <h2 tabindex="-1" autofocus>"How to play"</h2>
    <p>
      <b>"Gather sets."</b>
      " Three or more of a kind, lying together in a hole, score when the week ends. There are"
      " seven socks, seven bones and seven balls. One of each is golden, and doubles its set."
    </p>
    <ul class="prices">
      for size in smallest_set..=depth { <li>"{size} cards " <b>"{points_for(size)}"</b></li> }
    </ul>
    <p>
      <b>"By day"</b>
      " you get three finds and four digs. Your mouth holds two cards, and picks up the next"
      " find as soon as there's room. A dig buries a card, digs up a hole's top card, or just"
      " pretends. Finds that you haven't picked up by nightfall are tidied away."
    </p>
    <p>
      <b>"He's watching."</b>
      " He sees digs on the lit lawn, and takes each one for a burial. The four eyes under a"
      " hole show when he'll see it today."
    </p>
    <p>
      <b>"At midnight"</b>
      " you can move two top cards unseen, if your mouth has room."
    </p>
    <p>
      <b>"Then he raids"</b>
      " the hole that he thinks is fullest, or in a tie, the one that he noticed last. With no"
      " hunch at all, he tries the one that he has ignored for longest, even if he never saw it dug."
      " He takes the top two cards, and remembers how many he left. Better bury them again!"
    </p>
    <FetchRules/>
    <details><summary>"Keys"</summary><shortcuts.Sheet commands={keys.commands}/></details>
    <footer><button class="primary" on.click={on.close()}>"Let's dig"</button></footer>
  </dialog.Dialog>
}

view FetchRules() {
  ranks = ranks.Rank.all.map(rank => "{rank.fetch_least}").join(", ")

  <p>
    <b>"Play fetch"</b>
    " is a switch in New week, or fetch=1 in a yard's link. Your person then wants four cards back."
    " The first find of Monday, Tuesday, Wednesday and Thursday each wears a tag, which names a"
    " different day, at least two days later. A tagged card is otherwise ordinary: it joins sets,"
    " and can be golden, stolen or tidied away. Tags tell him nothing."
  </p>
  <p>
    <b>"To fetch a card,"</b>
    " have that very card in your mouth just after the fourth dig of its day. That earns"
    " {points_per_fetch} points at once, which last even if it's stolen later, and you keep the card."
    " Otherwise it's missed, which costs nothing. Another card of its kind won't do, and nor will"
    " another day or a midnight move. Undoing that dig takes back the fetch or the miss."
  </p>
  <p>
    <b>"Get it,"</b>
    " in the list of tagged cards, digs that card up by day, whichever tool is chosen, and lifts it"
    " at midnight. It has to be on top of its hole, and your mouth needs room. The key F presses the"
    " button of the card that's due today."
  </p>
  <p>
    <b>"Choose your fetches."</b>
    " A card can cost more in sets than it earns, and one fetched on Sunday is in no set. A list"
    " shows where each tagged card is, the prompt reminds you of today's while you can still reach"
    " it, and the diary records how it went. The week's end gives sets and fetches apart. A fetch"
    " week has its own best scores, and its ranks start at {ranks} points."
  </p>
}
