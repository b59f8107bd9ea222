// Decides whether a design is playable. This is the only way from a design to a level, whether it
// comes from the maker, a link or the browser's storage.
import ./beach { Beach }
import ./design { Design }
import ./flaws { Flaw, longest_name }
import ./game { Game }
import ./levels { Level }
import ./solver

const tip = "This beach was made by hand. Keep fooling him until a word leaves him in the dunes."

// A par, with the beach that it was worked out for. That can take a second, so it's a step of its
// own, which a page can leave to a worker.
pub type Survey { beach: Beach, par: Int? }

pub fn Survey.new(beach: Beach) -> Survey { Survey { beach, par: solver.solve(Game(beach))?.size } }

pub type Ruling = playable(Level) | flawed(Flaw) | needs_survey(Beach)

// The surveys may be of any beaches, and only one of this very beach counts.
pub fn judge(design: Design, surveys: [Survey]) -> Ruling {
  Design { name, sketch } = design.tidied()
  if flaws.in_sketch(sketch) is some(flaw) { return :flawed(flaw) }
  if not (1 <= name.char_count() <= longest_name) { return :flawed(:name_length) }

  beach = sketch.beach()
  survey = surveys.first_where(it => it.beach == beach) else return :needs_survey(beach)
  par = survey.par else return :flawed(:no_win)
  :playable(Level { name, tip, par, beach, is_made: true })
}

// The design's level, if it's playable. This makes the survey on the spot.
pub fn level_for(design: Design) -> Level? {
  :needs_survey(beach) = judge(design, []) else return none
  :playable(level) = judge(design, [Survey(beach)]) else return none
  level
}
