// The panel in the morning.
import icons { Icon }
import widgets/tabs
import ../booking
import ../diary
import ../game
import ../guestbook
import ../report
import ../stay
import ../week { Night, Week }
import ../wording
import ./comparison { Comparison }
import ./daring { DareToNight, UncopiedLink }
import ./figures { Score }
import ./notices { BackToTheWeek }
import ./summary { AnotherNight, Summary }
import ./thumbnails { BeforeAndAfter }

type Span = tonight | lately

pub view DawnPanel() {
  <div class="headline" role="status">
    <div class="verdict">
      <h2 class="readout">"{game.round.catches.size} of {game.round.plan.changes.size} caught"</h2>
      <p class="muted">{wording.ending(game.round, game.time)}</p>
    </div>
    <Score/>
  </div>
  if stay.week is some(week) and stay.last_night is some(night) {
    <Result week={week} night={night}/>
  }
  if report.biggest_miss(game.round, game.time) is some(miss) {
    <div class="biggest-miss">
      <BeforeAndAfter change={miss}/>
      <p><small>"Your biggest miss"</small>{wording.story_of(miss)}</p>
    </div>
  }
  <Comparisons/>
  <WhatNext/>
}

view Result(week: Week, night: Night) {
  <div class="stack choice">
    <p class="result" class.failed={night.outcome != :passed} role="status">
      <strong>{wording.result_of(night)}</strong>
      if not stay.is_behind { " {wording.prospect(week, night)}" }
    </p>
    if week.is_over() {
      <Summary week={week}/>
    } else if not stay.is_behind {
      <button class="primary" on.click={booking.next_night()}>
        <Icon name={icons.moon_star}/>"Next night"
      </button>
    }
  </div>
}

view WhatNext() {
  <div class="stack choice">
    if stay.week is none {
      <AnotherNight/>
      if guestbook.has_week_under_way { <BackToTheWeek/> }
    }
    <UncopiedLink subject={:night}/>
    <div class="row extras">
      <button class="ghost small" on.click={Window.scroll_to("ledger")}>
        <Icon name={icons.arrow_down}/>"Every change"
      </button>
      <DareToNight/>
    </div>
  </div>
}

view Comparisons() {
  var span = Span.tonight
  live tonight = report.sightings(game.round, game.time)
  live sightings = if @span == :lately { diary.sightings } else { @tonight }

  if diary.night_count < 2 {
    <Charts sightings={@sightings}/>
  } else {
    <div>
      <tabs.Tabs
        id="span"
        aria-label="Nights to compare"
        items={Span.all}
        selected={@span}
        on.select={@span = value}
      >
        view label(choice) {
          if choice == :tonight { "Tonight" } else { "Last {diary.night_count} nights" }
        }
      </tabs.Tabs>
      <tabs.Panel id="span"><Charts sightings={@sightings}/></tabs.Panel>
    </div>
  }
}

view Charts(sightings: [report.Sighting]) {
  <div class="stack">
    <Comparison title="Time to notice, by size" groups={report.by_size(sightings)}/>
    <Comparison title="Time to notice, by floor" groups={report.by_floor(sightings)}/>
  </div>
}
