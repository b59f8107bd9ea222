// The keys for a touch screen. A phone's own keyboard would cover the beach, and offer to correct
// letters that can't be taken back.
import ../rules/game { Letter }
import ../session

pub view Keyboard() {
  <div class="keyboard" role="group" aria-label="Keyboard" class.idle={session.is_ending_shown}>
    <div><Keys letters="QWERTYUIOP"/></div>
    <div><Keys letters="ASDFGHJKL"/></div>
    <div>
      <Keys letters="ZXCVBNM"/>
      <button
        class="plain enter"
        class.ready={session.game.verdict() == :listed}
        on.click={session.finish_word()}
      >
        "Enter"
      </button>
    </div>
  </div>
}

view Keys(letters: Str) {
  game = session.game

  for byte in letters.bytes {
    letter = Letter.of(byte) else panic("the keys are capitals")
    continues_a_word = game.beach.words.any(word => word.starts_with("{game.typed}{Char(byte)}"))
    <button class="plain" class.useful={continues_a_word} on.click={session.type_letter(letter)}>
      "{Char(byte)}"
    </button>
  }
}
