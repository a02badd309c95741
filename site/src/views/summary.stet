// How a week went, once it's won or lost.
import fields
import icons { Icon }
import extra/data_table { column }
import ../booking
import ../week { Night, Week }
import ../wording
import ./daring { DareToWeek }
import ./figures { Best }

pub data Line { day: Text, number: Text, catches: Int, score: Int, result: Text }

pub Line is fields.Fields

fn line_for(night: Night) -> Line {
  Line {
    day: night.day.label,
    number: "{night.number}",
    catches: night.catches,
    score: night.score,
    result: wording.outcome_text(night.outcome),
  }
}

pub view Summary(week: Week) {
  live columns = [
    column("day", "Day", sortable: false),
    column("number", "Night", sortable: false, numeric: true),
    column("catches", "Caught", sortable: false, numeric: true),
    column("score", "Score", sortable: false, numeric: true),
    column("result", "Result", sortable: false),
  ]
  live lines = week.nights.map(night => line_for(night))
  live table = data_table.table(@lines, line => line.number, @columns)

  <section class="summary stack choice" aria-label="The week's summary">
    <div class="outcome" class.won={week.is_won()} role="status">
      if week.is_won() { <span class="cup"><Icon name={icons.trophy}/></span> }
      <h2>
        if week.is_won() { "You won the week!" } else { "The week is lost" }
      </h2>
      <div class="reckoning">
        <p class="final-total"><span class="sr-only">"Total: "</span>"{week.total()}"</p>
        if week.margin() is some(margin) { <p class="margin">{wording.margin_text(margin)}</p> }
      </div>
      if week.is_won() {
        <p>
          "That includes {week.bonus()} for {week.candles().with_noun("candle", "candles")} left."
        </p>
      }
      if week.is_new_best() { <p><strong>"A new best!"</strong></p> }
      <Best/>
    </div>
    <data_table.Table table={@table} label="The week's nights" cards={false}/>
    <AnotherNight/>
    <DareToWeek week={week}/>
  </section>
}

pub view AnotherNight() {
  <button class="primary" on.click={booking.another_night()}>
    <Icon name={icons.moon_star}/>"Another night"
  </button>
}
