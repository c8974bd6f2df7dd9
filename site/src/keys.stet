// The whole game can be played from the keyboard.
import widgets/shortcuts { Command, Listener }
import ./rules/game { Dig }
import ./rules/yard { Spot }
import ./session

pub type Shortcut = pick(Spot) | choose(Dig) | get_due_card | carry_on | undo

pub const commands: List<Command<Shortcut>> = [
  Command { id: :pick(:poppy), label: "Poppy", keys: "1" },
  Command { id: :pick(:daisy), label: "Daisy", keys: "2" },
  Command { id: :pick(:clover), label: "Clover", keys: "3" },
  Command { id: :pick(:tulip), label: "Tulip", keys: "4" },
  Command { id: :pick(:iris), label: "Iris", keys: "5" },
  Command { id: :choose(:bury(0)), label: "Left card", keys: "q" },
  Command { id: :choose(:bury(1)), label: "Right card", keys: "w" },
  Command { id: :choose(:pretend), label: "Pretend", keys: "p" },
  Command { id: :choose(:unearth), label: "Dig up", keys: "d" },
  Command { id: :get_due_card, label: "Get the card that's due today", keys: "f" },
  Command { id: :carry_on, label: "Sleep, or wake up", keys: "s" },
  Command { id: :undo, label: "Undo", keys: "u" },
]

var listener = Listener()

pub fn press(event: KeyEvent) {
  shortcut = @listener.press(event, commands) else return

  // A key that's held down would spend the whole day.
  if event.repeat { return }
  match shortcut {
    :pick(spot) => session.pick_hole(spot)
    :choose(dig) => session.choose(dig)
    :get_due_card => get_due_card()
    :carry_on => carry_on()
    :undo => session.undo()
  }
}

fn get_due_card() {
  if session.game.week.wanted_on(session.game.day) is some(card) { session.get(card) }
}

fn carry_on() {
  if session.is_raid_playing { return }
  session.play(if session.game.phase == :raided { :wake } else { :sleep })
}
