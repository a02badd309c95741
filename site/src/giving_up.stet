// The question that's asked before a week is given up, whether for a dare or not.
import widgets/dialog
import ./week { Week }
import ./wording

pub fn confirm(week: Week) -> Bool {
  await dialog.confirm(
    "Give up the week?",
    detail: wording.cost_of_giving_up(week),
    accept: "Give up",
    decline: "Keep going",
    is_destructive: true,
  )
}
