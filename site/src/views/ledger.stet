// A table of everything that changed in the night.
import fields
import extra/data_table { column }
import ../bulk { Bulk, bulk_of }
import ../change { Change }
import ../furnishings { Furnishing }
import ../game
import ../night
import ../round { Fate }
import ../score
import ../wording
import ./thumbnails { BeforeAndAfter }

// `delay` is what the column of times sorts by, and `fate` is what it shows.
pub data Entry {
  item: Size,
  story: Text,
  bulk: Bulk,
  room: Text,
  start: night.Time,
  delay: Int?,
  fate: Fate,
  points: Int,
}

pub Entry is fields.Fields

fn entry_for(change: Change) -> Entry {
  furnishing = Furnishing.all[change.item]
  Entry {
    item: change.item,
    story: wording.story_of(change),
    bulk: bulk_of(furnishing),
    room: furnishing.room.label,
    start: change.start,
    delay: game.round.delay_for(change),
    fate: game.round.fate_of(change, game.time),
    points: score.points_for(game.round, change),
  }
}

pub view Ledger() {
  live columns = [
    column("story", "What happened", cell_class: "wrap"),
    column("pictures", "Dusk and dawn", has_data: false),
    column("bulk", "Size"),
    column("room", "Room"),
    column("start", "Began at"),
    column("delay", "Time to notice"),
    column("points", "Points", numeric: true),
  ]
  live entries = game.round.plan.changes.map(change => entry_for(change))
  live table = data_table.table(@entries, entry => "{entry.item}", @columns, default_sort: "delay")

  <section class="ledger" id="ledger">
    <h2>"Everything that changed"</h2>
    <p class="muted">
      "Each change took {night.change_length / 1000} seconds. Your time runs from when it began, and the averages leave out the misses."
      " A catch earns {score.full_points}, less one for each whole second, and a false alarm costs {score.false_alarm_cost}."
    </p>
    <data_table.Table table={@table} label="Changes">
      view cell(entry, field) { <Cell entry={entry} field={field}/> }
    </data_table.Table>
  </section>
}

view Cell(entry: Entry, field: Str) {
  match field {
    "pictures" => if game.round.plan.change_of(entry.item) is some(change) {
      <BeforeAndAfter change={change}/>
    }
    "bulk" => "{entry.bulk.label}"
    "room" => "{entry.room}"
    "start" => "{night.clock_text(entry.start)}"
    "delay" => <strong
      class.missed={entry.fate == :missed}
      class.not-begun={entry.fate == :not_begun}
    >
      {wording.fate_text(entry.fate)}
    </strong>
    "points" => "{entry.points}"
    else => "{entry.story}"
  }
}
