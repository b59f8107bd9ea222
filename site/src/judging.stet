// Judges designs without holding up the page.
import worker
import ./rules/design { Design }
import ./rules/ruling { Survey, judge }

// Each beach is surveyed once in a visit.
var surveys: List<Survey> = []

pub helper judging(design: Design) {
  pub live ruling = judge(design, @surveys)

  task survey {
    restart on @ruling

    :needs_survey(beach) = copy @ruling else return

    // With no network, a worker's script may not load.
    found = await worker.run(() => Survey(beach)) else Survey(beach)
    @surveys.push(found)
  }
}
