// The panel before the night begins.
import icons { Icon }
import ../booking
import ../challenge
import ../game
import ../guestbook
import ../pointer
import ../snore { Snorer }
import ../snoring
import ../stay
import ../week { Week }
import ../wording
import ./figures { Best }
import ./notices { BackToTheWeek }
import ./offer { Offer }
import ./summary { Summary }

pub view DuskPanel() {
  match stay.week {
    none => if challenge.waiting is some(dare) { <Offer dare={dare}/> } else { <SingleNight/> }
    some(week) if week.is_over() => <Summary week={week}/>
    some(week) => if not stay.is_behind { <WeekNight week={week}/> }
  }
}

view SingleNight() {
  <p class="lead">"While he snores, the furniture gets up to things. Very, very slowly."</p>
  <Steps/>
  <SnorerChoice/>
  <LightsOut/>
  <div class="row invitation">
    if guestbook.has_week_under_way {
      <BackToTheWeek/>
    } else {
      <button on.click={booking.stay_a_week()}>
        <Icon name={icons.calendar_days}/>"Stay a week"
      </button>
      <Best/>
    }
  </div>
}

view WeekNight(week: Week) {
  <p class="lead">{wording.briefing(week.day(), snoring.snorer)}</p>
  <Steps/>
  <LightsOut/>
  <button class="ghost small" on.click={booking.give_up_the_week()}>"Give up the week"</button>
}

view Steps() {
  <ol class="steps">
    <li>
      <strong>"Take a good look now."</strong>" It's the last time the house will hold still."
    </li>
    <li>
      <strong>"Click whatever seems different."</strong>
      " Before dawn, {game.round.plan.changes.size} things will change their color, shape, size or place."
    </li>
    <li>
      <strong>"Don't guess wildly."</strong>
      " After {game.round.patience} false alarms, he wakes up."
    </li>
  </ol>
}

view SnorerChoice() {
  <div class="stack choice">
    <span id="snorer" class="muted">"Tonight he's a…"</span>
    <div class="segmented" role="group" aria-labelledby="snorer">
      for snorer in Snorer.all {
        <button aria-pressed={snoring.snorer == snorer} on.click={snoring.choose(snorer)}>
          {snorer.label}
        </button>
      }
    </div>
  </div>
}

view LightsOut() {
  var is_touched = pointer.has_touch_screen()

  <div class="stack choice floating">
    if @is_touched {
      <p class="touch-hint">
        "A double tap on a furnishing is a guess. To zoom, pinch or use the buttons."
      </p>
    }
    <button class="primary grand" autofocus on.click={game.put_lights_out()}>
      <Icon name={icons.moon_star}/>"Lights out"
    </button>
  </div>
}
