// The playthrough that's open, which is kept in the browser.
import storage
import ./links
import ./rules/game { Move }
import ./rules/neighbor { Neighbor }
import ./rules/playthrough { Playthrough }

live stored = storage.slot(
  "week",
  Playthrough { seed: 0, neighbor: :biscuit },
  on.outside_change: follow_save(),
)

pub var current = opening()

// A link's yard is open in place of a week that's under way, so the next save would end that week.
pub live is_week_set_aside =
  @stored.found is some(saved) and saved != @current and saved.is_under_way()

// A link's yard comes first, then the saved week, and then a new one.
fn opening() -> Playthrough {
  linked = links.read_address() else return @stored.found else fresh(:biscuit)
  if @stored.found is some(saved) and saved.restarted() == linked { saved } else { linked }
}

fn follow_save() {
  if @stored.found is some(saved) { @current = saved }
}

// A tab that was frozen may have missed another's moves, and saving over those could erase them.
// So call this before any save. It returns true if the game had moved on.
pub fn catch_up() -> Bool {
  known = copy @current
  @stored.read_again()
  @current != known
}

pub fn fresh(neighbor: Neighbor, is_fetch: Bool = false) -> Playthrough {
  Playthrough { seed: Random.below(1_000_000), neighbor, is_fetch }
}

pub fn open(playthrough: Playthrough) {
  @current = playthrough
  save()
}

pub fn add(move: Move) {
  @current.moves.push(move)
  save()
}

pub fn undo() {
  @current.undo()
  save()
}

pub fn leave_link() {
  follow_save()
  links.clear_address()
}

fn save() {
  @stored.set(@current)
  links.clear_address()
}
