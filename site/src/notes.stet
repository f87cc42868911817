// What guides wrote, picked by the water that they wrote it on.
import ./levels { Range }
import ./logbook { Outcome, Passage, Rapid, Stretch, Trip }

// A few words about one rapid on one trip.
pub data Remark { rapid: Rapid, outcome: Outcome, text: Text }

// These say again what counts as writing, without the helpers that the code relies on.
pub spec fn is_remarked(trip: Trip, rapid: Rapid) -> Bool {
  trip.passages.get(rapid.id) is some(passage) and not passage.note.is_blank()
}

spec fn is_written_on(trip: Trip, stretch: Stretch) -> Bool {
  not trip.note.is_blank() or stretch.rapids.any(rapid => is_remarked(trip, rapid))
}

pub spec fn is_newest_first(trips: [Trip]) -> Bool {
  every i in 1..trips.size { trips[i - 1].date.day_number() >= trips[i].date.day_number() }
}

// The trip's remarks, in the order that the boat met the rapids.
pub fn remarks(trip: Trip, stretch: Stretch) -> List<Remark> {
  claim result.map(remark => remark.rapid) == stretch.rapids.filter(it => is_remarked(trip, it))
  claim every remark in result {
    trip.passages.get(remark.rapid.id) == Passage { outcome: remark.outcome, note: remark.text }
  }

  stretch.rapids.filter_map(rapid => remark_on(trip, rapid))
}

pub fn remark_on(trip: Trip, rapid: Rapid) -> Remark? {
  claim (result is not none) == is_remarked(trip, rapid)
  claim if result is some(remark) {
    remark.rapid == rapid
      and trip.passages.get(rapid.id) == Passage { outcome: remark.outcome, note: remark.text }
  }

  passage = try trip.passages.get(rapid.id)
  if passage.note.is_blank() { return none }
  Remark { rapid, outcome: passage.outcome, text: passage.note }
}

fn has_writing(trip: Trip, stretch: Stretch) -> Bool {
  claim result == is_written_on(trip, stretch)

  not trip.note.is_blank() or not remarks(trip, stretch).is_empty()
}

// The trips in a range of levels on which something was written, with the newest first. A note
// doesn't go stale as experience does, so there's no limit on its age.
pub fn written_in(trips: [Trip], stretch: Stretch, range: Range) -> List<Trip> {
  claim every trip in result {
    trip.stretch_id == stretch.id and range.low <= trip.level <= range.high
  }

  claim is_permutation(
    result,
    trips.filter(it => it.is_on(stretch, range) and is_written_on(it, stretch)),
  )
  claim is_newest_first(result)

  trips
    .filter(trip => trip.is_on(stretch, range) and has_writing(trip, stretch))
    .sorted_by(trip => -trip.date.day_number())
}
