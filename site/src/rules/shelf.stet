// My beaches: the designs that the player has saved, oldest first.
import json { Json }
import ./design { Design }
import ./sketch { Sketch }

pub data Shelf { designs: List<Design> = [] }
Shelf is Json

// A beach that's already there keeps its place, and takes the new name.
pub fn Shelf.save(edit self, design: Design) {
  claim @designs.has(design)
  claim @entries_for(design.sketch) == max(1, (old self).entries_for(design.sketch))
  claim every other in old @designs { other.sketch == design.sketch or @designs.has(other) }

  match @designs.find_where(other => other.sketch == design.sketch) {
    some(place) => @designs[place] = design
    none => @designs.push(design)
  }
}

pub fn Shelf.remove(edit self, sketch: Sketch) {
  claim @entries_for(sketch) == 0
  claim every other in old @designs { other.sketch == sketch or @designs.has(other) }

  @designs.retain(other => other.sketch != sketch)
}

spec fn Shelf.entries_for(self, sketch: Sketch) -> Int {
  @designs.count(design => design.sketch == sketch)
}
