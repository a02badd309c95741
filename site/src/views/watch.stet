// The panel during the night.
import icons { Icon }
import widgets/dialog
import ../game
import ../night
import ../stay
import ../wording
import ./figures { Score }
import ./thumbnails { Thumbnail }

pub view WatchPanel() {
  live second: night.Time = game.time - game.time % 1000

  <div class="stack choice">
    <div class="headline vigil">
      <h2 class="readout" role="timer">{night.clock_text(@second)}</h2>
      <Score/>
      <button autofocus on.click={game.pause()}><Icon name={icons.pause}/>"Pause"</button>
    </div>
    <progress aria-label="The night so far" max={night.length} value={@second}></progress>
  </div>
  <p class="news" role="status">
    if game.last_guess is some(guess) {
      {wording.verdict_on(guess.furnishing, guess.verdict)}
    } else {
      "Click anything that seems different from when the night began."
    }
  </p>
  <Catches/>
  <Patience/>
  if game.phase == :paused { <Pause/> }
}

view Catches() {
  live changes = game.round.plan.changes.size
  live caught = game.round.catches.keys()

  <div class="stack choice">
    <h3 class="tally">"{@caught.size} of {@changes} caught"</h3>
    if stay.week is some(week) and not stay.is_behind and @caught.size >= week.day().goal {
      <p class="reached" role="status">"That's the goal. Play on, or pause and skip to dawn."</p>
    }
    <div class="trophies">
      for item in @caught {
        change = game.round.plan.change_of(item) else continue
        <Thumbnail
          shapes={change.before.shapes}
          bounds={change.before.bounds()}
          wall={change.wall}
        />
      }
      for _ in @caught.size..@changes { <span aria-hidden="true">"?"</span> }
    </div>
  </div>
}

view Patience() {
  live used = game.round.false_alarms.size

  <div class="row patience">
    <h3>"{@used} of {game.round.patience} false alarms"</h3>
    <span class="end">
      for bell in 0..game.round.patience {
        <span class.rung={bell < @used}><Icon name={icons.bell}/></span>
      }
    </span>
  </div>
}

view Pause() {
  <dialog.Dialog aria-label="Paused" on.close={game.end_pause()}>
    <h2>"He's holding his breath"</h2>
    <p>"Nothing changes until you're back, and there's no peeking at the furniture."</p>
    <div class="row">
      <button class="primary" autofocus on.click={game.end_pause()}>"Keep watching"</button>
      <button on.click={game.wake_up()}>"Skip to dawn"</button>
    </div>
  </dialog.Dialog>
}
