import ./game
import ./views/dusk { DuskPanel }
import ./views/house { House }
import ./views/watch { WatchPanel }

view Page() {
  <main class="dark">
    <div class="stage"><House time={game.time}/></div>
    <aside class="panel">
      <header>
        <p class="eyebrow">"Night no. {game.number}"</p>
        <h1>"The House That Snores"</h1>
      </header>
      match game.phase {
        :dusk => <DuskPanel/>
        :night | :paused => <WatchPanel/>
        :dawn => <button on.click={game.next_night()}>"Another night"</button>
      }
    </aside>
  </main>
}
