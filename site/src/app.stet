import icons { Icon }
import widgets/dialog
import widgets/toasts
import ./best
import ./booking
import ./challenge
import ./deal { deal }
import ./diary
import ./following  // Nothing calls it, but its tasks start with the page.
import ./game
import ./guestbook
import ./report
import ./session { Session }
import ./sound { Oscillators, Speaker }
import ./stay
import ./tonight
import ./week { Week }
import ./views/ledger { Ledger }
import ./views/stage { Stage }
import ./views/dawn { DawnPanel }
import ./views/dusk { DuskPanel }
import ./views/figures { Standing }
import ./views/notices { Notices }
import ./views/watch { WatchPanel }

with Speaker = Oscillators {}

// No handler or task can swap the session for a new one, and so get round its claims.
claim never uses Session.new except [tonight.held]

// Whether it's reached by a link or by "Another night", a night is the one that its number deals.
claim before Session.new(number, plan) { identical(plan, deal(number)) }
claim before Session.begin_again(_, number, plan, _) { identical(plan, deal(number)) }

// Every later dusk comes by the one way that counts it, which is what brings the house into view.
claim never uses Session.begin_again except [game.begin_dusk]
claim never uses game.begin_dusk except [booking.next_night]

// The diary gets a night only as it ends, and what it gets is that night's figures.
claim before diary.record(sightings) {
  Session.wake_up returned true and any tonight.advance(ended) returned _ {
    ended.phase == :dawn and sightings == report.sightings(ended.round, ended.time)
  }
}

// Nothing else writes to the browser's storage, apart from the sound's switch and the week's one
// way in.
claim never uses diary.record except [game.wake_up]
claim never uses Storage.set except [diary.record, sound.toggle, guestbook.amend]

// A week's night begins only once that's in the guestbook, and it counts with the play that ended
// it. One that turns out to have been left stays out of the diary.
claim before Session.fall_asleep(session) {
  session.phase != :dusk or stay.put_lights_out returned true
}

claim before stay.finish(number, round) {
  Session.wake_up returned true and any tonight.advance(ended) returned _ {
    ended.phase == :dawn and number == ended.number and identical(round, ended.round)
  }
}

claim before diary.record(_) { stay.finish returned true }
claim never uses Week.finish except [stay.finish]

// From a single night, only "Stay a week", a dare and taking the week up again can change it.
claim never uses guestbook.amend except [stay.begin, stay.take_up, stay.make_way, stay.move_on]
claim never uses stay.begin except [booking.stay_a_week, challenge.begin_or_wait]
claim never uses stay.take_up except [booking.back_to_the_week]
claim never uses stay.make_way except [challenge.take_the_dare]

// Only a week that's saved as finished can set a best.
claim never uses best.record except [guestbook.amend]

// A week is given up only when the player has said yes.
claim before guestbook.amend(_, next) { next is not none or dialog.confirm returned true }
claim before stay.make_way(_) { dialog.confirm returned true }

// Nothing can take back a plain toast, so one could stay over the house when the night begins.
claim never uses toasts.show

view Page() {
  <main class="dark">
    <Stage/>
    <aside class="panel">
      <Masthead/>
      if stay.week is some(week) {
        <Standing/>
        <Notices week={week}/>
      }
      match game.phase {
        :dusk => <DuskPanel/>
        :night | :paused => <WatchPanel/>
        :dawn => <DawnPanel/>
      }
    </aside>
    if game.phase == :dawn { <Ledger/> }
    <dialog.ConfirmDialog/>
    <toasts.ToastList/>
  </main>
}

view Masthead() {
  <header>
    <div class="row">
      <p class="eyebrow">"Night no. {game.number}"</p>
      <button
        class="ghost icon end"
        aria-label={if sound.is_on { "Mute" } else { "Unmute" }}
        on.click={sound.toggle()}
      >
        <Icon name={if sound.is_on { icons.volume_2 } else { icons.volume_x }}/>
      </button>
    </div>
    <h1>"The House That Snores"</h1>
  </header>
}
