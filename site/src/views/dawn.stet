// The panel in the morning.
import browser
import icons { Icon }
import widgets/tabs
import widgets/toasts
import ../change { Change }
import ../diary
import ../game
import ../report
import ../wording
import ./comparison { Comparison }
import ./paper { Thumbnail }

type Span = tonight | lately

pub view DawnPanel() {
  <div class="verdict" role="status">
    <h2 class="figure">"{game.round.catches.size} of {game.round.plan.changes.size} caught"</h2>
    <p class="muted">{wording.ending(game.round, game.time)}</p>
  </div>
  if report.biggest_miss(game.round) is some(miss) {
    <div class="biggest-miss">
      <BeforeAndAfter change={miss}/>
      <p><small>"Your biggest miss"</small>{wording.story_of(miss)}</p>
    </div>
  }
  <Comparisons/>
  <WhatNext/>
}

view WhatNext() {
  <div class="stack choice">
    <button class="primary" on.click={game.next_night()}>
      <Icon name={icons.moon_star}/>"Another night"
    </button>
    <div class="row extras">
      <button class="ghost small" on.click={Window.scroll_to("ledger")}>
        <Icon name={icons.arrow_down}/>"Every change"
      </button>
      <button class="ghost small" on.click={copy_link()}>
        <Icon name={icons.link}/>"Dare a friend"
      </button>
    </div>
  </div>
}

action copy_link() {
  skip if running

  link = "{window.location.origin}{window.location.pathname}?night={game.number}"
  if await Clipboard.write(link) {
    toasts.show("Copied a link to this very night.", kind: :success)
  } else {
    toasts.show("Send them this link: {link}", duration: 0s)
  }
}

view Comparisons() {
  var span = Span.tonight
  live sightings = if @span == :lately { diary.sightings } else { report.sightings(game.round) }

  if diary.night_count < 2 {
    <Charts sightings={@sightings}/>
  } else {
    <div>
      <tabs.Tabs
        id="span"
        aria-label="Nights to compare"
        items={Span.all}
        selected={@span}
        on.select={@span = value}
      >
        view label(choice) {
          if choice == :tonight { "Tonight" } else { "Last {diary.night_count} nights" }
        }
      </tabs.Tabs>
      <tabs.Panel id="span"><Charts sightings={@sightings}/></tabs.Panel>
    </div>
  }
}

view Charts(sightings: [report.Sighting]) {
  <div class="stack">
    <Comparison title="Time to notice, by size" groups={report.by_size(sightings)}/>
    <Comparison title="Time to notice, by floor" groups={report.by_floor(sightings)}/>
  </div>
}

pub view BeforeAndAfter(change: Change) {
  <div class="before-and-after">
    <Thumbnail shapes={change.before.shapes} bounds={change.reach} wall={change.wall}/>
    <Icon name={icons.arrow_right}/>
    <Thumbnail shapes={change.after.shapes} bounds={change.reach} wall={change.wall}/>
  </div>
}
