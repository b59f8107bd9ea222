// The beaches that the player has made or been sent, which are kept in the browser.
import storage
import ./rules/design { Design }
import ./rules/level { Level }
import ./rules/shelf { Shelf }

live saved = storage.slot("beaches", Shelf {}, shows_notice: false)
pub live designs = @saved.value.designs

// A beach that the browser wouldn't save, until the player has been told and offered its link.
pub var unsaved: Level? = none

pub fn dismiss_unsaved() { @unsaved = none }

// These two return false if the browser won't save.
pub fn save(level: Level) -> Bool {
  design = Design.of(level)
  @saved.change(it => it.save(design))
  if @saved.has_failed { @unsaved = level }
  not @saved.has_failed
}

pub fn remove(take design: Design) -> Bool {
  @saved.change(it => it.remove(design.sketch))
  not @saved.has_failed
}
