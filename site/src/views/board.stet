// The maker's picture, with a button over each piece by which to move it.
import ../picture/layout { Point, center_of, nearest_cell }
import ../picture/stones
import ../rules/beach { Stone }
import ../rules/grid { Cell }
import ../rules/pieces { Direction, Piece, pieces_of, place_of }
import ../rules/sketch { Sketch }
import ./still_picture { StillPicture }

// A stone's button fits letters of this size, which is between a phone's and a desk's.
const handle_text_size = 25.0

// What a pointer that's down has hold of. A piece keeps its offset from the pointer, so that it
// doesn't jump as it's picked up.
type Hold = sand | piece(offset: Point)
data Grip { pointer: Int, hold: Hold }

pub view Board(edit sketch: Sketch, edit chosen: Piece?) {
  var grip: Grip? = none

  // A browser gives a button any touch that lands near it. One that's just beside the chosen piece
  // is meant for the sand.
  var is_beside_chosen = false

  fn press_piece(piece: Piece, event: PointerEvent) {
    is_inside = 0.0 <= event.x <= event.width and 0.0 <= event.y <= event.height
    @is_beside_chosen = @chosen == piece and not is_inside
    @chosen = piece
  }

  fn press(event: PointerEvent) {
    if event.button != 0 { return }
    piece = @chosen else return
    point = point_of(event)
    offset = center_of(place_of(@sketch, piece)).moved(-point.x, -point.y)
    is_on_sand = event.target_is_self or @is_beside_chosen
    @grip = Grip { pointer: event.id, hold: if is_on_sand { :sand } else { :piece(offset) } }
  }

  fn drag(event: PointerEvent) {
    if @grip is some(grip) and grip.pointer == event.id and grip.hold is :piece(offset) {
      move_chosen(point_of(event).moved(offset.x, offset.y))
    }
  }

  fn release(event: PointerEvent) {
    if @grip == Grip { pointer: event.id, hold: :sand } { move_chosen(point_of(event)) }
    @grip = none
  }

  fn move_chosen(to: Point) {
    if @chosen is some(piece) { pieces.move(edit @sketch, piece, nearest_cell(to)) }
  }

  fn press_key(piece: Piece, event: KeyEvent) {
    if event.ctrl or event.meta or event.alt { return }
    @chosen = piece
    match (event.key[..], piece) {
      ("Delete" | "Backspace", :stone(_) | :dune(_)) if not event.repeat => {
        pieces.remove(edit @sketch, piece)
        @chosen = none
      }
      ("+" | "=", :dune(i)) => pieces.resize_dune(edit @sketch, i, 1)
      ("-", :dune(i)) => pieces.resize_dune(edit @sketch, i, -1)
      else => pieces.nudge(edit @sketch, piece, direction_of(event.key) else return)
    }

    event.prevent_default()
  }

  // A click on the sand leaves the focus on the piece that it moves.
  <div
    class="stage board"
    role="group"
    tabindex="-1"
    aria-label="The beach"
    on.mousedown={if event.target_is_self { event.prevent_default() }}
    on.pointerdown={press(event)}
    on.pointermove={drag(event)}
    on.pointerup={release(event)}
    on.pointercancel={@grip = none}
  >
    <StillPicture sketch={@sketch} chosen={@chosen}/>
    for piece in pieces_of(@sketch) key piece.title() {
      <Handle
        piece={piece}
        place={place_of(@sketch, piece)}
        id={if @chosen == piece { "chosen" }}
        aria-pressed={@chosen == piece}
        on.pointerdown={press_piece(piece, event)}
        on.pointermove={}
        on.focus={@chosen = piece}
        on.keydown={press_key(piece, event)}
      />
    }
  </div>
}

view Handle(piece: Piece, place: Cell, ...button) {
  Footprint { center, width, height } = footprint_of(piece, place)

  <button
    class="plain handle"
    class.pin={piece is :dune(_)}
    class.figure={piece is :fox | :nest}
    aria-label={piece.title()}
    aria-description="Row {place.row + 1}, cell {place.column / 2 + 1}"
    style.left="{100.0 * center.x / layout.width}%"
    style.top="{100.0 * center.y / layout.height}%"
    style.width="{100.0 * width / layout.width}%"
    style.height="{100.0 * height / layout.height}%"
    ...
  >
    if piece is :dune(i) { "{i + 1}" }
  </button>
}

data Footprint { center: Point, width: F64, height: F64 }

// A dune's pin is above its center and a stone hangs below its cell, so they can share one.
fn footprint_of(piece: Piece, place: Cell) -> Footprint {
  center = center_of(place)
  match piece {
    :nest => Footprint { center, width: 84.0, height: 56.0 }
    :fox => Footprint { center: center.moved(0.0, -26.0), width: 96.0, height: 76.0 }
    :dune(_) => Footprint { center: center.moved(0.0, -30.0), width: 40.0, height: 40.0 }
    :stone(word) => {
      stone = Stone { word, cell: place }
      Footprint {
        center: stones.face_of(stone, handle_text_size).moved(0.0, -6.0),
        width: 2.0 * stones.half_width(stone, handle_text_size),
        height: 62.0,
      }
    }
  }
}

fn point_of(event: PointerEvent) -> Point {
  scale = layout.width / event.width
  Point { x: event.x * scale, y: event.y * scale }
}

fn direction_of(key: Str) -> Direction? {
  Direction.from_name((try key.strip_prefix("Arrow")).lower_ascii())
}
