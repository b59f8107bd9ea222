// The maker's controls for the chosen piece, and for picking stones and words.
import icons { Icon }
import widgets/combobox { Option }
import ../rules/flaws { longest_reach, most_dunes, most_stones, most_words }
import ../rules/pieces { Direction, Piece }
import ../rules/sketch { Sketch }
import ../rules/vocabulary

pub view PieceTools(edit sketch: Sketch, edit chosen: Piece?) {
  <section class="piece">
    if @chosen is some(piece) {
      <div>
        <strong>{piece.title()}</strong>
        if piece is :stone(_) | :dune(_) {
          <button
            class="ghost small"
            on.click={
              pieces.remove(edit @sketch, piece)
              @chosen = none
            }
          >
            <Icon name={icons.trash}/>
            "Remove"
          </button>
        }
      </div>
      <div>
        for direction in Direction.all {
          <button
            class="icon"
            aria-label="Move {direction.name}"
            on.click={pieces.nudge(edit @sketch, piece, direction)}
          >
            <Arrow direction={direction}/>
          </button>
        }
        if piece is :dune(i) {
          <Reach
            steps={@sketch.dunes[i].radius}
            on.resize={pieces.resize_dune(edit @sketch, i, value)}
          />
        }
      </div>
    } else {
      <p>
        "Drag the fox, the nest, a stone or a dune's number, or choose one and then its place. "
        <span class="for-keys">
          "Tab chooses too, arrows move, + and − resize, and Delete removes."
        </span>
      </p>
    }
  </section>
}

view Arrow(direction: Direction) {
  match direction {
    :left => <Icon name={icons.arrow_left}/>
    :up => <Icon name={icons.arrow_up}/>
    :down => <Icon name={icons.arrow_down}/>
    :right => <Icon name={icons.arrow_right}/>
  }
}

view Reach(steps: Int, on.resize: Int) {
  <span class="reach">
    <button class="icon" aria-label="Smaller" disabled={steps <= 1} on.click={on.resize(-1)}>
      <Icon name={icons.minus}/>
    </button>
    <output>{steps.with_noun("step", "steps")}</output>
    <button
      class="icon"
      aria-label="Larger"
      disabled={steps >= longest_reach}
      on.click={on.resize(1)}
    >
      <Icon name={icons.plus}/>
    </button>
  </span>
}

pub view Supplies(edit sketch: Sketch, edit chosen: Piece?) {
  live stones = @sketch.stones.map(stone => stone.word)

  // A new piece takes the focus, so that the arrows can put it in its place.
  fn pick_up(piece: Piece) {
    @chosen = piece
    Window.focus("chosen")
  }

  <button
    disabled={@sketch.dunes.size >= most_dunes}
    on.click={pick_up(pieces.add_dune(edit @sketch))}
  >
    <Icon name={icons.plus}/>
    "Add a dune"
  </button>
  <Picker
    noun="stone"
    stock={vocabulary.stones}
    picked={@stones}
    most={most_stones}
    on.add={pick_up(pieces.add_stone(edit @sketch, value))}
    on.remove={
      pieces.remove(edit @sketch, :stone(value))
      @chosen = none
    }
  />
  <Picker
    noun="word"
    stock={vocabulary.words}
    picked={@sketch.words}
    most={most_words}
    on.add={@sketch.words.push(value)}
    on.remove={@sketch.words.retain(word => word != value)}
  />
}

view Picker(noun: Str, stock: [Text], picked: [Text], most: Int, on.add: Text, on.remove: Text) {
  var first_letters = ""

  fn change(options: [Option]) {
    words = options.map(option => option.value)
    for word in picked.filter(word => not words.has(word)) { on.remove(word) }
    for word in words.filter(word => not picked.has(word)) { on.add(word) }
  }

  <section class="picker" data-double-tap="picker">
    <h2>"{picked.size} of {most} {noun}s"</h2>
    <combobox.MultiSelect
      aria-label="Add a {noun}"
      placeholder="Add a {noun}…"
      chosen={as_options(picked)}
      options={as_options(stock.filter(word => word.starts_with(@first_letters)))}
      on.search={@first_letters = value.trim().upper_ascii()}
      on.change={change(value)}
    />
  </section>
}

fn as_options(words: [Text]) -> List<Option> {
  words.map(word => Option { value: word, label: word })
}
