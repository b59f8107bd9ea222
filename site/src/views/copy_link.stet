// The ways to get a made beach's link.
import icons { Icon }
import widgets/dialog
import widgets/toasts
import ../link
import ../rules/level { Level }

pub view CopyLink(level: Level, shows_link: Bool = false, ...button) {
  var was_refused = false

  action copy_link() {
    skip if running

    @was_refused = not await Clipboard.write(link.to(level))
    if @was_refused {
      toasts.show("This browser wouldn't copy it. You can copy it by hand.", kind: :error)
    } else {
      toasts.show("Copied.", kind: :success)
    }
  }

  <button aria-label="Copy link to {level.name}" on.click={copy_link()} ...>
    <Icon name={icons.link}/>
    "Copy link"
  </button>
  if shows_link or @was_refused {
    <LinkField level={level} key={level.name + level.key()}/>
  }
}

view LinkField(level: Level) {
  var address = link.to(level)

  // The game's screen keeps a click from moving the focus, and this field needs it.
  <input
    readonly
    aria-label="Link to {level.name}"
    value={@address}
    on.mousedown={event.stop_propagation()}
  />
}

pub view NotSaved(level: Level, on.close) {
  <dialog.AlertDialog class="beach-dialog" aria-label="Not saved" on.close={on.close()}>
    <h2>"Not saved"</h2>
    <p>
      "This browser wouldn't save {level.name}, so it's only here until you leave the page. "
      "Keep its link, which holds the whole beach."
    </p>
    <CopyLink level={level} shows_link={true} class="primary"/>
    <button on.click={on.close()}>"Close"</button>
  </dialog.AlertDialog>
}
