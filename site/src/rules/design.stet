// All that a player chooses about a beach, and so all that's saved or sent. It has no par, since a
// par that came from outside couldn't be trusted.
import codec
import json { Json }
import unicode
import ./level { Level }
import ./sketch { Sketch }

pub const code_prefix = "beach-"

pub data Design { name: Text, sketch: Sketch }
Design is Json { is_saved = true }

pub fn Design.of(level: Level) -> Design {
  Design { name: level.name, sketch: Sketch.of(level.beach) }
}

pub fn Design.tidied(self) -> Design {
  Design { name: unicode.trim(@name), sketch: @sketch.in_order() }
}

// What follows the # in a link. It has only letters, digits, - and _, which survive being pasted.
pub fn Design.to_code(self) -> Text { code_prefix + codec.base64_url(json.encode(self)) }

pub fn Design.from_code(code: Str) -> Design? {
  bytes = try codec.from_base64(try code.strip_prefix(code_prefix))
  json.try_decode<Design>(try bytes.utf8())
}

pub proof fn a_code_holds_the_whole_design(design: Design) {
  claim Design.from_code(design.to_code()) == design
}

// A link is copied from a tidy design, so the tidying as it's opened changes nothing.
pub proof fn tidying_twice_is_tidying_once(design: Design) {
  claim design.tidied().tidied() == design.tidied()

  sketch.the_order_of_adding_makes_no_difference(design.sketch.in_order(), design.sketch)
}
