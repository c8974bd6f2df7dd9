// The motion that's on the screen. A move takes effect at once, and this only catches up with it.
import ./picture/frame { Frame, at_rest }
import ./picture/layout { Layout }
import ./picture/motion { Motion }
import ./rules/game { Game }
import ./rules/yard { Spot }

// `game` and `lifted` are as they were before the move.
pub data Cue { motion: Motion, game: Game, lifted: Spot? }

pub var cue: Cue? = none
var progress = 0.0

pub fn prefers_stillness() -> Bool { Window.matches_media("(prefers-reduced-motion: reduce)") }

pub action start(cue: Cue) {
  restart if running

  @cue = cue
  @progress = 0.0
  if not prefers_stillness() {
    began = await Window.next_frame()
    while @progress < 1.0 {
      now = await Window.next_frame()
      @progress = (now - began) / 1000.0 / cue.motion.seconds
    }
  }

  @cue = none
}

pub fn current_frame(layout: Layout, game: Game, lifted: Spot?) -> Frame {
  to = at_rest(layout, game, lifted)
  before = @cue else return to
  before.motion.frame(layout, game, at_rest(layout, before.game, before.lifted), to, @progress)
}

pub fn cancel() {
  start.stop()
  @cue = none
}
