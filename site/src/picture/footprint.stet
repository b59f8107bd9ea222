// How much of the maker's picture each piece takes up, which is the size of its handle.
import ../rules/beach { Stone }
import ../rules/grid { Cell }
import ../rules/pieces { Piece }
import ./layout { Point, center_of }
import ./stones

// A stone's handle fits letters of this size, which is between a phone's and a desk's.
const handle_text_size = 25.0

pub data Footprint { center: Point, width: F64, height: F64 }

// A dune's pin is above its center and a stone hangs below its cell, so they can share one.
pub fn footprint_of(piece: Piece, place: Cell) -> Footprint {
  center = center_of(place)
  match piece {
    :nest => Footprint { center, width: 84.0, height: 56.0 }
    :fox => Footprint { center: center.moved(0.0, -26.0), width: 96.0, height: 76.0 }
    :dune(_) => Footprint { center: center.moved(0.0, -30.0), width: 40.0, height: 40.0 }
    :stone(word) => {
      stone = Stone { word, cell: place }
      Footprint {
        center: stones.face_of(stone, handle_text_size).moved(0.0, -6.0),
        width: 2.0 * stones.half_width(stone, handle_text_size),
        height: 62.0,
      }
    }
  }
}
