// The figures for the morning: how quickly changes were caught, by size and by floor.
import json { Json }
import ./bulk { Bulk, bulk_of }
import ./change { Change }
import ./furnishings { Furnishing }
import ./night { Time }
import ./rooms { Floor }
import ./round { Round }

// What became of a change that had begun. It has no `delay` if it was missed.
pub data Sighting { bulk: Bulk, floor: Floor, delay: Time? }
pub Sighting is Json

// One row of a comparison.
pub data Group { label: Text, delays: List<Int>, missed: Int }

// A change that hadn't begun when the night ended is left out.
pub fn sightings(round: Round, ended_at: Time) -> List<Sighting> {
  spec counted = round.plan.changes.filter(change => round.fate_of(change, ended_at) != :not_begun)
  claim result.size == counted.size
  claim every i, change in counted {
    furnishing = Furnishing.all[change.item]
    result[i].delay == round.delay_for(change)
      and result[i].bulk == bulk_of(furnishing)
      and result[i].floor == furnishing.room.floor
  }

  begun = round.plan.changes.filter(change => round.fate_of(change, ended_at) != :not_begun)
  begun.map(change => {
    furnishing = Furnishing.all[change.item]
    Sighting {
      bulk: bulk_of(furnishing),
      floor: furnishing.room.floor,
      delay: round.delay_for(change),
    }
  })
}

pub fn by_size(all: [Sighting]) -> List<Group> {
  claim result.size == Bulk.all.size
  claim every i, bulk in Bulk.all {
    sums_up(result[i], bulk.label, all.filter(sighting => sighting.bulk == bulk))
  }

  Bulk.all.map(bulk => group(bulk.label, all.filter(sighting => sighting.bulk == bulk)))
}

pub fn by_floor(all: [Sighting]) -> List<Group> {
  claim result.size == Floor.all.size
  claim every i, floor in Floor.all {
    sums_up(result[i], floor.label, all.filter(sighting => sighting.floor == floor))
  }

  Floor.all.map(floor => group(floor.label, all.filter(sighting => sighting.floor == floor)))
}

// Each sighting counts once, as a time or as a miss, and a miss adds nothing to the times.
spec fn sums_up(row: Group, label: Str, members: [Sighting]) -> Bool {
  row.label == label
    and row.missed == members.count(sighting => sighting.delay is none)
    and row.delays.size + row.missed == members.size
    and row.delays.sum() == members.sum(sighting => Int(sighting.delay else 0))
}

fn group(label: Str, members: [Sighting]) -> Group {
  claim sums_up(result, label, members)

  delays = members.filter_map(sighting => sighting.delay.map(delay => Int(delay)))
  Group { label, delays, missed: members.size - delays.size }
}

// A miss has no time, so it's counted beside the average and not in it.
pub fn Group.average(self) -> Int? {
  claim (result is none) == @delays.is_empty()
  claim if result is some(average) {
    (average * @delays.size - @delays.sum()).abs() < @delays.size
  }

  if @delays.is_empty() { none } else { @delays.sum() / @delays.size }
}

// The missed change that altered most of the picture.
pub fn biggest_miss(round: Round, ended_at: Time) -> Change? {
  claim (result is none)
    == round.plan.changes.all(change => round.fate_of(change, ended_at) != :missed)
  claim if result is some(miss) {
    round.plan.changes.has(miss)
      and round.fate_of(miss, ended_at) == :missed
      and every change in round.plan.changes {
        round.fate_of(change, ended_at) != :missed or change.area <= miss.area
      }
  }

  round.plan.changes
    .filter(change => round.fate_of(change, ended_at) == :missed)
    .max_by(change => change.area)
}

// The player is blamed for just those changes that were there to be caught as the night ended.
pub proof fn blames_fairly(round: Round, ended_at: Time) {
  claim if sightings(round, ended_at) returns charted {
    charted.count(sighting => sighting.delay is none) == round.plan.changes.count(
      change => change.start < ended_at and not round.catches.has(change.item)
    )
  }

  claim if biggest_miss(round, ended_at) is some(miss) { miss.start < ended_at }
}
