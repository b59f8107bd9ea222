// My beaches: the designs that the player has saved, oldest first.
import json { Json }
import ./design { Design }
import ./sketch { Sketch }

pub data Shelf { designs: List<Design> = [] }
Shelf is Json

// A beach that's already there keeps its place, and takes the new name.
pub fn Shelf.save(edit self, design: Design) {
  match @designs.find_where(other => other.sketch == design.sketch) {
    some(place) => @designs[place] = design
    none => @designs.push(design)
  }
}

pub fn Shelf.remove(edit self, sketch: Sketch) { @designs.retain(other => other.sketch != sketch) }
