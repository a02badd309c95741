// The panel before the night begins.
import icons { Icon }
import ../game
import ../pointer
import ../snore { Snorer }

pub view DuskPanel() {
  var is_touched = pointer.has_touch_screen()

  <p class="lead">"While he snores, the furniture gets up to things. Very, very slowly."</p>
  <ol class="steps">
    <li>
      <strong>"Take a good look now."</strong>" It's the last time the house will hold still."
    </li>
    <li>
      <strong>"Click whatever seems different."</strong>
      " Before dawn, {game.round.plan.changes.size} things will change their color, shape, size or place."
    </li>
    <li><strong>"Don't guess wildly."</strong>" After {game.round.patience} false alarms, he wakes up."</li>
  </ol>
  <div class="stack choice">
    <span id="snorer" class="muted">"Tonight he's a…"</span>
    <div class="segmented" role="group" aria-labelledby="snorer">
      for snorer in Snorer.all {
        <button aria-pressed={game.snorer == snorer} on.click={game.choose_snorer(snorer)}>
          {snorer.label}
        </button>
      }
    </div>
  </div>
  <div class="stack choice floating">
    if @is_touched {
      <p class="touch-hint">
        "A double tap on a furnishing is a guess. To zoom, pinch or use the buttons."
      </p>
    }
    <button class="primary grand" autofocus on.click={game.fall_asleep()}>
      <Icon name={icons.moon_star}/>"Lights out"
    </button>
  </div>
}
