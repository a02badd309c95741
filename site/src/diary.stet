// The player's recent nights, which the browser keeps. One night has only three changes of each
// kind, so it takes a few to show where someone's blind spots are.
import json { Json }
import storage
import ./report { Sighting }

const nights_kept = 10

data RecordedNight { sightings: List<Sighting> }
RecordedNight is Json

data Diary { nights: List<RecordedNight> = [] }
Diary is Json

live saved = storage.slot("diary", Diary {})

pub live night_count = @saved.value.nights.size
pub live sightings = @saved.value.nights.flat_map(night => night.sightings)

pub fn record(tonight: [Sighting]) {
  @saved.change(it => {
    it.nights.insert(0, RecordedNight { sightings: tonight })
    it.nights.truncate(nights_kept)
  })
}
