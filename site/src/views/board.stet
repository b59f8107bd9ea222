// The maker's beach, on which a piece is dragged, or chosen and then given its place.
import ../picture/layout { Point, center_of, nearest_cell }
import ../rules/pieces { Piece, pieces_of, place_of }
import ../rules/sketch { Sketch }
import ./handle { Handle }
import ./still_picture { StillPicture }

// What a pointer that's down has hold of. A piece keeps its offset from the pointer, so that it
// doesn't jump as it's picked up.
type Hold = sand | piece(offset: Point)
data Grip { pointer: Int, hold: Hold }

pub view Board(edit sketch: Sketch, edit chosen: Piece?) {
  var grip: Grip? = none

  // A browser gives a button any touch that lands near it. One that's just beside the chosen piece
  // is meant for the sand.
  var is_beside_chosen = false

  fn press_piece(piece: Piece, event: PointerEvent) {
    is_inside = 0.0 <= event.x <= event.width and 0.0 <= event.y <= event.height
    @is_beside_chosen = @chosen == piece and not is_inside
    @chosen = piece
  }

  fn press(event: PointerEvent) {
    if event.button != 0 { return }
    piece = @chosen else return
    point = point_of(event)
    offset = center_of(place_of(@sketch, piece)).moved(-point.x, -point.y)
    is_on_sand = event.target_is_self or @is_beside_chosen
    @grip = Grip { pointer: event.id, hold: if is_on_sand { :sand } else { :piece(offset) } }
  }

  fn drag(event: PointerEvent) {
    if @grip is some(grip) and grip.pointer == event.id and grip.hold is :piece(offset) {
      move_chosen(point_of(event).moved(offset.x, offset.y))
    }
  }

  fn release(event: PointerEvent) {
    if @grip == Grip { pointer: event.id, hold: :sand } { move_chosen(point_of(event)) }
    @grip = none
  }

  fn move_chosen(to: Point) {
    if @chosen is some(piece) { pieces.move(edit @sketch, piece, nearest_cell(to)) }
  }

  // A click on the sand leaves the focus on the piece that it moves.
  <div
    class="stage board"
    data-double-tap="board"
    role="group"
    tabindex="-1"
    aria-label="The beach"
    on.mousedown={if event.target_is_self { event.prevent_default() }}
    on.pointerdown={press(event)}
    on.pointermove={drag(event)}
    on.pointerup={release(event)}
    on.pointercancel={@grip = none}
  >
    <StillPicture sketch={@sketch} chosen={@chosen}/>
    for piece in pieces_of(@sketch) key piece.title() {
      // Stet has an element hold the pointer from the moment of a press only if it has an
      // on.pointermove too. The empty one is there for that, and the moves bubble up to `drag`.
      <Handle
        piece={piece}
        place={place_of(@sketch, piece)}
        sketch={edit @sketch}
        chosen={edit @chosen}
        on.pointerdown={press_piece(piece, event)}
        on.pointermove={}
      />
    }
  </div>
}

fn point_of(event: PointerEvent) -> Point {
  scale = layout.width / event.width
  Point { x: event.x * scale, y: event.y * scale }
}
