// What a link opens: its beach's name and par, or a notice that it can't be played.
import widgets/dialog
import widgets/toasts
import ../judging { judging }
import ../link
import ../rules/design { Design }
import ../rules/level { Level }
import ../session

pub view Offer(code: Str, on.play) {
  match Design.from_code(code) {
    some(design) => <OfferedBeach design={design} on.play={on.play()}/>
    none => <Refusal reason="That link can't be read. Some of it may have been cut off."/>
  }
}

view OfferedBeach(design: Design, on.play) {
  live judged = judging(design)

  if @judged.ruling is :flawed(flaw) {
    <Refusal reason="That link's beach can't be played. {flaw.message()}"/>
    return
  }

  <dialog.AlertDialog class="beach-dialog" aria-label="A beach for you" on.close={link.dismiss()}>
    <p>"You've been sent a beach."</p>
    if @judged.ruling is :playable(level) {
      <h2>{level.name}</h2>
      <p>"Par {level.par}"</p>
      <Play level={level} on.play={on.play()}/>
    } else {
      <p>"Working out par…"</p>
    }
    <button on.click={link.dismiss()}>"Not now"</button>
  </dialog.AlertDialog>
}

view Play(level: Level, on.play) {
  <button
    class="primary"
    aria-description="{level.name}, par {level.par}"
    autofocus
    on.click={
      session.play_sent_beach(level)
      on.play()
      link.dismiss()
    }
  >
    "Play"
  </button>
}

view Refusal(reason: Str) {
  task refuse {
    toasts.show(reason, kind: :error, duration: 15s)
    link.dismiss()
  }
}
