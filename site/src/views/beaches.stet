// The dialog in which to choose a beach.
import icons { Icon }
import time
import widgets/dialog
import ../results
import ../rules/levels { Level, levels }
import ../rules/tides
import ../session

fn today() -> time.Date { time.date(Clock.now() + 1m * Window.utc_offset_minutes()) }

pub view Beaches(on.close) {
  var tide = tides.level_for(today())

  <dialog.Dialog class="beaches" aria-label="Beaches" on.close={on.close()}>
    <header>
      <h2>"Beaches"</h2>
      <p class="total">"{results.progress.total()} of {3 * levels.size} chicks hatched"</p>
      <button class="ghost icon" aria-label="Close" on.click={on.close()}>
        <Icon name={icons.x}/>
      </button>
    </header>
    <div class="tide">
      <Choice level={@tide} title="Today's tide: a new beach every day" on.choose={on.close()}/>
    </div>
    <ol>
      for i, level in levels key i {
        <li><Choice level={level} title="{i + 1}. {level.name}" on.choose={on.close()}/></li>
      }
    </ol>
  </dialog.Dialog>
}

view Choice(level: Level, title: Str, on.choose) {
  chicks = results.progress.chicks(level.key())
  is_current = level.key() == session.level.key()

  <button
    class="plain choice"
    aria-label="Play {level.name}"
    aria-description={chicks.with_noun("chick", "chicks")}
    aria-current={if is_current { "true" } else { "false" }}
    on.click={
      session.choose(level)
      on.choose()
    }
  >
    <strong>{title}</strong>
    <small>"Par {level.par}"</small>
    <span class="brood">
      for egg in 0..3 {
        <span class.hatched={egg < chicks}>
          <Icon name={if egg < chicks { icons.bird } else { icons.egg }}/>
        </span>
      }
    </span>
  </button>
}
