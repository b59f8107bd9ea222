// The button that lies over a piece in the maker's picture, and what the keys do to that piece.
import ../picture/footprint { Footprint, footprint_of }
import ../picture/layout
import ../rules/grid { Cell }
import ../rules/pieces { Direction, Piece }
import ../rules/sketch { Sketch }

pub view Handle(piece: Piece, place: Cell, edit sketch: Sketch, edit chosen: Piece?, ...button) {
  fn press_key(event: KeyEvent) {
    if event.ctrl or event.meta or event.alt { return }
    @chosen = piece
    match (event.key[..], piece) {
      ("Delete" | "Backspace", :stone(_) | :dune(_)) if not event.repeat => {
        pieces.remove(edit @sketch, piece)
        @chosen = none
      }
      ("+" | "=", :dune(i)) => pieces.resize_dune(edit @sketch, i, 1)
      ("-", :dune(i)) => pieces.resize_dune(edit @sketch, i, -1)
      else => pieces.nudge(edit @sketch, piece, direction_of(event.key) else return)
    }

    event.prevent_default()
  }

  Footprint { center, width, height } = footprint_of(piece, place)

  <button
    class="plain handle"
    class.pin={piece is :dune(_)}
    class.figure={piece is :fox | :nest}
    id={if @chosen == piece { "chosen" }}
    aria-pressed={@chosen == piece}
    aria-label={piece.title()}
    aria-description="Row {place.row + 1}, cell {place.column / 2 + 1}"
    style.left="{100.0 * center.x / layout.width}%"
    style.top="{100.0 * center.y / layout.height}%"
    style.width="{100.0 * width / layout.width}%"
    style.height="{100.0 * height / layout.height}%"
    on.focus={@chosen = piece}
    on.keydown={press_key(event)}
    ...
  >
    if piece is :dune(i) { "{i + 1}" }
  </button>
}

fn direction_of(key: Str) -> Direction? {
  Direction.from_name((try key.strip_prefix("Arrow")).lower_ascii())
}
