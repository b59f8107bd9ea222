// The game that's being played, and all that the player can do to it.
import ./rules/game { Game }
import ./rules/levels { levels }

pub var level = levels[0]
pub var game = Game(levels[0].beach)
