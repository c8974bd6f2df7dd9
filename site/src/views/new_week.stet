// The ways to begin another week.
import widgets/dialog
import widgets/toasts
import ../best_scores
import ../links
import ../rules/game { points_per_fetch }
import ../rules/neighbor { Neighbor }
import ../saves
import ../session
import ../words
import ./sketch { Portrait }

pub view NewWeek(on.close) {
  var is_fetch = saves.current.is_fetch

  fn begin(neighbor: Neighbor) {
    if session.begin(saves.fresh(neighbor, is_fetch: @is_fetch)) { on.close() }
  }

  // The warning is at the top, and another tab can give you a week to lose while you're down at the
  // dogs.
  task scroll_to_top {
    restart on saves.current

    Window.scroll("week-chooser", 0, 0)
  }

  <dialog.Dialog id="week-chooser" class="week-chooser" aria-label="New week" on.close={on.close()}>
    // A dialog opens scrolled to its focus, so that starts at the top. Enter there is a Cancel.
    <h2 tabindex="-1" autofocus on.keydown.enter.prevent={on.close()}>"Who lives next door?"</h2>
    if saves.current.is_under_way() or saves.is_week_set_aside {
      <p class="danger">"This ends the week that you're playing."</p>
    }
    <div class="kind">
      <label>
        <input
          type="checkbox"
          role="switch"
          aria-describedby="fetch-hint"
          checked={edit @is_fetch}
        />
        "Play fetch"
      </label>
      <small id="fetch-hint" class="muted">
        "Your person wants four tagged cards back, for {points_per_fetch} points each."
      </small>
    </div>
    <div class="dogs">
      for neighbor in Neighbor.all {
        <button class="rival" aria-label={neighbor.label} on.click={begin(neighbor)}>
          <Portrait neighbor={neighbor}/>
          <span>
            <strong>{neighbor.label}</strong>
            if best_scores.against(neighbor, @is_fetch) is some(best) {
              <span class="badge">"Your best: {best}"</span>
            }
            <small>{words.habit(neighbor)}</small>
          </span>
        </button>
      }
    </div>
    <footer><button on.click={on.close()}>"Cancel"</button></footer>
  </dialog.Dialog>
}

pub view LinkWarning() {
  if saves.is_week_set_aside {
    <div class="alert warning link-warning" role="alert">
      <p>"Your first dig here ends the week that you were playing."</p>
      <button on.click={saves.leave_link()}>"Go back to it"</button>
    </div>
  }
}

// These are offered at the week's end.
pub view Encores(on.new_week) {
  <div class="row">
    <button class="primary" on.click={on.new_week()}>"Play again"</button>
    <button on.click={_ = session.begin(saves.current.restarted())}>"Retry this yard"</button>
    <button on.click={await copy_link()}>"Share it"</button>
  </div>
}

fn copy_link() {
  link = links.write(saves.current)
  if await Clipboard.write(link) {
    toasts.show("Link copied. A friend will get the same yard and the same finds.", kind: :success)
  } else {
    toasts.show("Send a friend this link: {link}", duration: 0s)
  }
}
