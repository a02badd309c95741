import icons { Icon }
import widgets/toasts
import ./game
import ./sound
import ./views/ledger { Ledger }
import ./views/stage { Stage }
import ./views/dawn { DawnPanel }
import ./views/dusk { DuskPanel }
import ./views/watch { WatchPanel }

view Page() {
  <main class="dark">
    <Stage/>
    <aside class="panel">
      <Masthead/>
      match game.phase {
        :dusk => <DuskPanel/>
        :night | :paused => <WatchPanel/>
        :dawn => <DawnPanel/>
      }
    </aside>
    if game.phase == :dawn { <Ledger/> }
    <toasts.ToastList/>
  </main>
}

view Masthead() {
  <header>
    <div class="row">
      <p class="eyebrow">"Night no. {game.number}"</p>
      <button
        class="ghost icon end"
        aria-label={if sound.is_on { "Mute" } else { "Unmute" }}
        on.click={sound.toggle()}
      >
        <Icon name={if sound.is_on { icons.volume_2 } else { icons.volume_x }}/>
      </button>
    </div>
    <h1>"The House That Snores"</h1>
  </header>
}
