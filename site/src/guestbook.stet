// The latest week, which the browser keeps for all of its tabs. Every change has to come through
// `amend`. It isn't in a storage.slot, which would leave an outdated copy behind if a save failed.
import json
import storage
import ./best
import ./diary
import ./week { Week, is_under_way, may_follow }

const key = "week"

// What the browser had when this tab last looked.
var seen: Text? = Storage.get(:local, key)

pub var week: Week? = read_week(@seen)
pub var is_unsaved = false

pub live has_week_under_way = is_under_way(@week)
pub live week_under_way = if @has_week_under_way { @week } else { none }
pub live is_mid_night = @week is some(week) and week.is_mid_night()

live other_tabs = storage.watch(key, on.outside_change: look_again())

// A damaged week is dropped.
fn read_week(text: Text?) -> Week? { json.try_decode<Week>(try text) }

pub fn look_again() {
  text = Storage.get(:local, key)
  if text != @seen { (@week, @seen, @is_unsaved) = (read_week(text), text, false) }
}

// Changes nothing, and returns false, unless the week is still as it `was`.
pub fn amend(was: Week?, next: Week?) -> Bool {
  proved require may_follow(was, next)

  // app.stet lets this write to storage, but not for the diary's sake.
  claim never uses diary.saved

  look_again()
  if @week != was { return false }
  save(next)
  if next is some(week) and week.is_over() { best.record(week) }
  true
}

fn save(next: Week?) {
  proved require may_follow(@week, next)
  claim before Storage.set(_, written, _) { written == "week" }

  @week = next
  @is_unsaved = not Storage.set(:local, key, next.map(week => json.encode(week)))

  // A reload would bring back the older copy, and with it a night that's been played.
  if @is_unsaved { _ = Storage.set(:local, key, none) }
  @seen = Storage.get(:local, key)
}
