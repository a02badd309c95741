// The figures that a player keeps an eye on.
import ../best
import ../days { Day }
import ../game
import ../guestbook
import ../score { score_of }
import ../stay
import ../week { Week, all_candles }

pub view Score() {
  live points = score_of(game.round)

  <dl class="figures score">
    <div><dt>"Score"</dt><dd id="score">"{@points}"</dd></div>
  </dl>
}

pub view Standing() {
  if stay.is_behind {
    if guestbook.week is some(latest) { <Figures week={latest} day={latest.day()}/> }
  } else if stay.week is some(week) {
    // Dawn belongs to the day that has just been played.
    played = if game.phase == :dawn { stay.last_night?.day } else { none }
    <Figures week={week} day={played else week.day()}/>
  }
}

view Figures(week: Week, day: Day) {
  <dl class="figures standing" aria-label="Your week">
    <div><dt>"Day"</dt><dd id="day">{day.label}</dd></div>
    <div><dt>"Goal"</dt><dd id="goal">"{day.goal} catches"</dd></div>
    <div>
      <dt>"Candles"</dt>
      <dd id="candles">
        <span class="sr-only">"{week.candles()}"</span><Candles alight={week.candles()}/>
      </dd>
    </div>
    <div><dt>"Total"</dt><dd id="total">"{week.total()}"</dd></div>
    if week.target is some(target) { <div><dt>"To beat"</dt><dd id="target">"{target}"</dd></div> }
  </dl>
}

view Candles(alight: Int) {
  <svg class="candles" viewBox="0 0 54 26" aria-hidden="true">
    for candle in 0..all_candles {
      <g class.snuffed={candle >= alight} transform="translate({9 + 18 * candle} 0)">
        <rect class="wax" x="-4" y="13" width="8" height="13" rx="1.5"/>
        if candle < alight {
          <path class="flame" d="M 0 0 Q 8 11 0 12 Q -8 11 0 0 Z"/>
        } else {
          <path class="smoke" d="M 0 13 V 10 q -3 -3 0 -5 t 0 -4"/>
        }
      </g>
    }
  </svg>
}

pub view Best() {
  if best.total is some(total) { <p class="best muted">"Your best: {total}"</p> }
}
