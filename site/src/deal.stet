// Makes up a night from its number. This only proposes changes, and the rules decide on them.
import random { Rng }
import ./bulk { Bulk, bulk_of }
import ./change { Change, Proposal }
import ./furnishings { Furnishing }
import ./look { Look, Paint, draw }
import ./night { Start }
import ./plan { Plan }
import ./rooms { Floor }
import ./twists { Twist, twists_of }

// There's one change of each size on each floor, so that at dawn, a comparison of the floors isn't
// skewed by the sizes, nor the other way round.
pub fn deal(number: Int) -> Plan {
  var rng = random.new(number)
  looks = Furnishing.all.map(furnishing => dusk_look(furnishing, edit rng))
  var plan = Plan(Furnishing.all.map(furnishing => draw(furnishing, looks[Int(furnishing)])))

  var slots = Floor.all.flat_map(floor => Bulk.all.map(bulk => (floor, bulk)))
  rng.shuffle(edit slots)
  for turn, (floor, bulk) in slots {
    start = turn * night.latest_start / (slots.size - 1)
    admit_one(edit plan, candidates(floor, bulk, looks, edit rng), start)
  }

  plan
}

// The house is different every evening, so a player can't learn it by heart.
fn dusk_look(furnishing: Furnishing, edit rng: Rng) -> Look {
  Look {
    paint: any_paint(edit rng),
    has_detail: rng.chance(0.65),
    uses_leeway: rng.chance(if furnishing.leeway == :shrinks { 0.2 } else { 0.5 }),
  }
}

fn any_paint(edit rng: Rng) -> Paint { Paint.all[rng.below(Paint.all.size)] }

fn candidates(floor: Floor, bulk: Bulk, looks: [Look], edit rng: Rng) -> List<(Furnishing, Twist)> {
  var found = List<(Furnishing, Twist)>()
  for item, furnishing in Furnishing.all {
    if furnishing.room.floor != floor or bulk_of(furnishing) != bulk { continue }
    for twist in twists_of(furnishing, looks[item], any_paint(edit rng)) {
      found.push((furnishing, twist))
    }
  }

  rng.shuffle(edit found)
  found
}

fn admit_one(edit plan: Plan, choices: [(Furnishing, Twist)], start: Start) {
  for (furnishing, twist) in choices {
    item = Int(furnishing)
    proposal = Proposal {
      item,
      before: plan.dusk[item],
      after: draw(furnishing, twist.look),
      wall: furnishing.room.wall,
      start,
      story: twist.story,
    }

    if Change.accept(proposal) is some(change) and plan.admit(change) { return }
  }
}
