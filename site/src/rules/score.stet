// A win hatches one, two or three chicks.
import ./game { Game }

pub type Chicks = Int where 0 <= it <= 3

pub data Feats { is_won: Bool, is_flawless: Bool, is_within_par: Bool }

pub fn feats(game: Game, par: Int, was_helped: Bool) -> Feats {
  is_won = game.outcome == :won
  is_flawless = is_won and game.stumbles() == 0
  Feats {
    is_won,
    is_flawless,
    is_within_par: is_flawless and game.turns.size <= par and not was_helped,
  }
}

pub fn Feats.chicks(self) -> Chicks {
  [@is_won, @is_flawless, @is_within_par].count(is_done => is_done)
}

// A stumble is a penalty, so a win with one hatches one chick, however few words it took.
pub proof fn chicks_are_earned(game: Game, par: Int, was_helped: Bool) {
  spec earned = feats(game, par, was_helped)
  spec is_won = game.outcome == :won
  spec is_clean = every turn in game.turns { turn.verdict == :listed }
  spec is_quick = game.turns.size <= par and not was_helped
  claim (earned.chicks() == 0) == (not is_won)
  claim (earned.chicks() == 1) == (is_won and not is_clean)
  claim (earned.chicks() == 2) == (is_won and is_clean and not is_quick)
  claim (earned.chicks() == 3) == (is_won and is_clean and is_quick)

  // The ending ticks off each of these by name.
  claim earned.is_won == is_won
  claim earned.is_flawless == (is_won and is_clean)
  claim earned.is_within_par == (is_won and is_clean and is_quick)
}
