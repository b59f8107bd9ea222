// The screen on which a player makes a beach, from a copy of another.
import icons { Icon }
import ../judging { judging }
import ../rules/draft { Draft }
import ../rules/level { Level }
import ../rules/ruling { Ruling }
import ../session
import ./board { Board }
import ./copy_link { CopyLink }
import ./maker_tools { PieceTools, Supplies }
import ./trial { TryIt }

pub view Maker(opening: Draft) {
  var draft = opening
  live judged = judging(@draft.design)

  // double_tap.stet guards all of this but its fields and the parts that are marked harmless.
  <main class="maker light" data-double-tap="maker">
    <header data-double-tap="harmless">
      <h1 tabindex="-1" autofocus>"Make a beach"</h1>
      <button on.click={session.close_maker()}>
        <Icon name={icons.arrow_left}/>
        "Back to the game"
      </button>
    </header>
    <Board sketch={edit @draft.design.sketch} chosen={edit @draft.chosen}/>
    <div class="side">
      <RulingLine ruling={@judged.ruling}/>
      <PieceTools sketch={edit @draft.design.sketch} chosen={edit @draft.chosen}/>
      <Supplies sketch={edit @draft.design.sketch} chosen={edit @draft.chosen}/>
      <label>"Name" <input autocomplete="off" value={edit @draft.design.name}/></label>
      <div class="saving" data-double-tap="harmless">
        <Saving ruling={@judged.ruling} saved={edit @draft.saved}/>
        <TryIt ruling={@judged.ruling} draft={@draft}/>
        if @judged.ruling is :playable(level) and @draft.saved == level {
          <CopyLink level={level}/>
          <p role="alert">"Saved in My beaches."</p>
        }
      </div>
    </div>
  </main>
}

view RulingLine(ruling: Ruling) {
  <p class="ruling" role="status" class.flawed={ruling is :flawed(_)}>
    match ruling {
      :playable(level) => <strong>"Par {level.par}"</strong>
      :flawed(flaw) => "{flaw.message()}"
      :needs_survey(_) => "Working out par…"
    }
  </p>
}

view Saving(ruling: Ruling, edit saved: Level?) {
  fn save() {
    :playable(level) = ruling else return
    @saved = if session.save_beach(level) { level } else { none }
  }

  <button class="primary" disabled={ruling is not :playable(_)} on.click={save()}>"Save"</button>
}
