import icons { Icon }
import ./game
import ./replay
import ./sound
import ./views/ledger { Ledger }
import ./views/slider { Slider }
import ./views/dawn { DawnPanel }
import ./views/dusk { DuskPanel }
import ./views/house { House }
import ./views/watch { WatchPanel }

view Page() {
  <main class="dark">
    <Stage/>
    <aside class="panel">
      <Masthead/>
      match game.phase {
        :dusk => <DuskPanel/>
        :night | :paused => <WatchPanel/>
        :dawn => <DawnPanel/>
      }
    </aside>
    if game.phase == :dawn { <Ledger/> }
  </main>
}

view Masthead() {
  <header>
    <div class="row">
      <p class="eyebrow">"Night no. {game.number}"</p>
      <button
        class="ghost icon end"
        aria-label={if sound.is_on { "Mute" } else { "Unmute" }}
        on.click={sound.toggle()}
      >
        <Icon name={if sound.is_on { icons.volume_2 } else { icons.volume_x }}/>
      </button>
    </div>
    <h1>"The House That Snores"</h1>
  </header>
}

view Stage() {
  var shows_marks = true
  live is_dawn = game.phase == :dawn

  <div class="stage">
    <House
      time={if @is_dawn { replay.time } else { game.time }}
      shows_marks={@is_dawn and @shows_marks}
    />
    if @is_dawn { <Slider shows_marks={edit @shows_marks}/> }
  </div>
}
