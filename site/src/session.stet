// The game that's being played.
import router
import ./rules/game { Game }
import ./rules/week { deal }

pub var game = Game(deal(router.query("yard")?.to_int() else 1), :biscuit)
