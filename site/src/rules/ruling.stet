// Decides whether a design is playable. This is the only way from a design to a level, whether it
// comes from the maker, a link or the browser's storage.
import ./beach { Beach }
import ./design { Design, tidying_twice_is_tidying_once }
import ./flaws { Flaw, longest_name }
import ./game { Game }
import ./level { Level }
import ./solver
import ./sketch { Sketch }

// A par, with the beach that it was worked out for. That can take a second, so it's a step of its
// own, which a page can leave to a worker.
pub type Survey { beach: Beach, par: Int? }
  claim match @par {
    some(par) => solver.is_par(Game(@beach), par)
    none => solver.wins_take_more_than(Game(@beach), 6)
  }

  // Any two surveys of a beach agree.
  claim @par == solver.solve(Game(@beach))?.size

pub fn Survey.new(beach: Beach) -> Survey { Survey { beach, par: solver.solve(Game(beach))?.size } }

pub type Ruling = playable(Level) | flawed(Flaw) | needs_survey(Beach)

// The surveys may be of any beaches, and only one of this very beach counts.
pub fn judge(design: Design, surveys: [Survey]) -> Ruling {
  spec tidy = design.tidied()
  spec is_well_formed = flaws.keeps_the_rules(tidy.sketch) and 1 <= tidy.name.char_count() <= 24
  claim if result is :playable(level) {
    is_well_formed and level.is_made and level.par <= 6 and Design.of(level) == tidy
  }

  // Nothing that's playable is refused.
  claim if is_well_formed and result is :flawed(_) {
    solver.wins_take_more_than(Game(tidy.sketch.beach()), 6)
  }

  claim if result is :needs_survey(beach) {
    Sketch.of(beach) == tidy.sketch and (every survey in surveys { survey.beach != beach })
  }

  Design { name, sketch } = design.tidied()
  if flaws.in_sketch(sketch) is some(flaw) { return :flawed(flaw) }
  if not (1 <= name.char_count() <= longest_name) { return :flawed(:name_length) }

  beach = sketch.beach()
  survey = surveys.first_where(it => it.beach == beach) else return :needs_survey(beach)
  par = survey.par else return :flawed(:no_win)
  :playable(Level.made(name, par, beach))
}

// The design's level, if it's playable. This makes the survey on the spot.
pub fn level_for(design: Design) -> Level? {
  :needs_survey(beach) = judge(design, []) else return none
  :playable(level) = judge(design, [Survey(beach)]) else return none
  level
}

// A trial plays the level that the maker has judged. Save stores that level's design, which is
// judged again before it's played, perhaps on another visit and with other surveys.
pub proof fn a_beach_is_saved_as_it_was_tried(design: Design, surveys: [Survey], later: [Survey]) {
  claim if judge(design, surveys) is :playable(tried) {
    match judge(Design.of(tried), later) {
      :playable(saved) => saved == tried
      :needs_survey(beach) => beach == tried.beach
      :flawed(_) => false
    }
  }

  tidying_twice_is_tidying_once(design)
}
