// The dialog in which to choose a beach.
import icons { Icon }
import time
import widgets/dialog
import widgets/toasts
import ../judging { judging }
import ../my_beaches
import ../results
import ../rules/design { Design }
import ../rules/level { Level }
import ../rules/levels { levels }
import ../rules/tides
import ../session
import ./copy_link { CopyLink }

fn today() -> time.Date { time.date(Clock.now() + 1m * Window.utc_offset_minutes()) }

pub view Beaches(on.close, on.make) {
  var tide = tides.level_for(today())

  <dialog.Dialog class="beaches" aria-label="Beaches" on.close={on.close()}>
    <header>
      <h2>"Beaches"</h2>
      <p class="total">"{results.progress.total()} of {3 * levels.size} chicks hatched"</p>
      <button class="ghost icon" aria-label="Close" on.click={on.close()}>
        <Icon name={icons.x}/>
      </button>
    </header>
    <div class="tide">
      <Choice level={@tide} title="Today's tide: a new beach every day" on.choose={on.close()}/>
    </div>
    <ol>
      for i, level in levels key i {
        <li><Choice level={level} title="{i + 1}. {level.name}" on.choose={on.close()}/></li>
      }
    </ol>
    <section class="mine" tabindex="-1">
      <header>
        <h3>"My beaches"</h3>
        <button on.click={on.make()}><Icon name={icons.shovel}/>"Make a beach"</button>
      </header>
      if my_beaches.designs.is_empty() {
        <p>"Beaches that you make, or that friends send you, are kept here."</p>
      }
      <ul>
        for i, design in my_beaches.designs key i {
          <MadeBeach design={design} on.choose={on.close()}/>
        }
      </ul>
    </section>
  </dialog.Dialog>
}

view MadeBeach(design: Design, on.choose) {
  live judged = judging(design)

  <li>
    match @judged.ruling {
      :playable(level) => <Choice level={level} title={level.name} on.choose={on.choose()}/>
      :flawed(flaw) => <NoChoice title={design.name} reason={flaw.message()}/>
      :needs_survey(_) => <NoChoice title={design.name} reason="Working out par…"/>
    }
    <div class="tools">
      if @judged.ruling is :playable(level) { <CopyLink level={level} class="ghost small"/> }
      <button
        class="ghost small"
        aria-label="Remove {design.name}"
        on.click={ask_to_remove(design)}
      >
        <Icon name={icons.trash}/>
        "Remove"
      </button>
    </div>
  </li>
}

action ask_to_remove(design: Design) {
  skip if running

  is_sure = await dialog.confirm(
    "Remove {design.name}?",
    detail: "Your best result on it is kept, and so is any game that you're playing.",
    accept: "Remove",
    is_destructive: true,
  )
  if is_sure and not my_beaches.remove(design) {
    toasts.show("This browser wouldn't save that, so the beach will be back.", kind: :error)
  }
}

view NoChoice(title: Str, reason: Str) {
  <div class="choice"><strong>{title}</strong><small>{reason}</small></div>
}

view Choice(level: Level, title: Str, on.choose) {
  chicks = results.progress.chicks(level.key())
  is_current = level.key() == session.level.key()

  <button
    class="plain choice"
    aria-label="Play {level.name}"
    aria-description={chicks.with_noun("chick", "chicks")}
    aria-current={if is_current { "true" } else { "false" }}
    on.click={
      session.choose(level)
      on.choose()
    }
  >
    <strong>{title}</strong>
    <small>"Par {level.par}"</small>
    <span class="brood">
      for egg in 0..3 {
        <span class.hatched={egg < chicks}>
          <Icon name={if egg < chicks { icons.bird } else { icons.egg }}/>
        </span>
      }
    </span>
  </button>
}
