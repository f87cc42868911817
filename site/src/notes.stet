// What guides wrote, picked by the water that they wrote it on.
import ./levels { Range }
import ./logbook { Outcome, Rapid, Stretch, Trip }

// A few words about one rapid on one trip.
pub data Remark { rapid: Rapid, outcome: Outcome, text: Text }

// The trip's remarks, in the order that the boat met the rapids.
pub fn remarks(trip: Trip, stretch: Stretch) -> List<Remark> {
  stretch.rapids.filter_map(rapid => remark_on(trip, rapid))
}

pub fn remark_on(trip: Trip, rapid: Rapid) -> Remark? {
  passage = try trip.passages.get(rapid.id)
  if passage.note.is_blank() { return none }
  Remark { rapid, outcome: passage.outcome, text: passage.note }
}

fn has_writing(trip: Trip, stretch: Stretch) -> Bool {
  not trip.note.is_blank() or not remarks(trip, stretch).is_empty()
}

// The trips in a range of levels on which something was written, with the newest first. A note
// doesn't go stale as experience does, so there's no limit on its age.
pub fn written_in(trips: [Trip], stretch: Stretch, range: Range) -> List<Trip> {
  claim every trip in result {
    trip.stretch_id == stretch.id and range.low <= trip.level <= range.high
  }

  claim every trip in trips {
    if trip.is_on(stretch, range) and has_writing(trip, stretch) { result.has(trip) }
  }

  trips
    .filter(trip => trip.is_on(stretch, range) and has_writing(trip, stretch))
    .sorted_by(trip => -trip.date.day_number())
}
