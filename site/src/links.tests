// People send each other links, so a night's number has to keep its house and its list for good.
import codec
import sha256 { Sha256 }
import test_tabs { css }
import ./bulk { bulk_of }
import ./deal { deal }
import ./drawing { Drawing }
import ./furnishings { Furnishing }
import ./helpers/playing { skip_to_dawn, start_night }
import ./plan { Plan }
import ./wording { story_of }

// A line for each of nights 1 to 200. If one stops matching, mend the code and not this file.
const fingerprints: [u8] = embed "fingerprints.txt"

// The night's number, a hash of its house at dusk, and a hash of its list.
fn fingerprint(number: Int) -> Text {
  plan = deal(number)
  "{number} {house_hash(plan)} {list_hash(plan)}"
}

fn house_hash(plan: Plan) -> Text {
  var hash = Sha256()
  for item, furnishing in Furnishing.all {
    hash.add("{furnishing.label}, {furnishing.room.label}, {bulk_of(furnishing).label}\n")
    add_drawing(edit hash, plan.dusk[item])
  }

  codec.hex(hash.digest()[..6])
}

fn list_hash(plan: Plan) -> Text {
  var hash = Sha256()
  for change in plan.changes {
    hash.add("{story_of(change)} {change.start}\n")
    add_drawing(edit hash, change.after)
  }

  codec.hex(hash.digest()[..6])
}

fn add_drawing(edit hash: Sha256, drawing: Drawing) {
  for shape in drawing.shapes {
    hash.add("{shape.color.red} {shape.color.green} {shape.color.blue}:")
    for corner in shape.corners { hash.add(" {corner.x},{corner.y}") }
    hash.add("\n")
  }
}

test "nights 1 to 200 have the houses and the lists that they had when links were sent" {
  set_time_limit(120s)
  number = each(1..=200)
  expect fingerprint(number) == fingerprints.utf8_lossy().lines()[number - 1]
}

// The stories of the changes on a night that's opened from its link.
fn table_of(number: Int) -> List<Text> {
  tab = start_night(number)
  skip_to_dawn(tab)
  tab.texts(css(".ledger tbody tr > :first-child"))
}

test "a link opens the night that has its number" with test_tabs {
  set_time_limit(120s)
  number = each(1, 2, 100, 200, 9999)
  expect table_of(number) == deal(number).changes.map(story_of)
}

test "night 114's lamp grows a shade" with test_tabs {
  expect table_of(114).has("The lamp grew a shade.")
}
