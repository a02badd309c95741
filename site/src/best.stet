// The best total of any finished week. It's kept apart from the week, and outlasts a damaged one.
import json { Json }
import storage
import ./week { Week }

data Best { total: Size? = none }
Best is Json

live saved = storage.slot("best", Best {})

pub live total = @saved.value.total

pub fn record(week: Week) {
  proved require week.is_over()

  reached = week.total()
  @saved.change(it => it.total = max(it.total else reached, reached))
}
