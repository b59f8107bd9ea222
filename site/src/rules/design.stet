// All that a player chooses about a beach, and so all that's saved or sent. It has no par, since a
// par that came from outside couldn't be trusted.
import unicode
import ./levels { Level }
import ./sketch { Sketch }

pub data Design { name: Text, sketch: Sketch }

pub fn Design.of(level: Level) -> Design {
  Design { name: level.name, sketch: Sketch.of(level.beach) }
}

pub fn Design.tidied(self) -> Design {
  Design { name: unicode.trim(@name), sketch: @sketch.in_order() }
}
