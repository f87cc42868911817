// How a logbook is saved. Each stretch, guide and trip is a record of its own, so that two tabs can
// each log a trip without one overwriting the other's.
import json { Json }
import ./logbook { Guide, Logbook, Stretch, Trip }

pub type Entry =
  | stretch(Stretch)
  | guide(Guide)
  | trip(Trip)
  | unwanted(Text)  // The id of a trip that was deleted, or was called the same run as another.
  | example         // This means nothing, but older logs that began as the example have it.

pub Entry is Json

pub fn Entry.key(self) -> Text {
  match self {
    :stretch(stretch) => "stretch-{stretch.id}"
    :guide(guide) => "guide-{guide.id}"
    :trip(trip) => "trip-{trip.id}"
    :unwanted(id) => "unwanted-{id}"
    :example => "example"
  }
}

// Saving one record can't overwrite another, and a corrected one takes the place of the old one.
pub proof fn keys_go_by_kind_and_id(first: Entry, second: Entry) {
  claim (first.key() == second.key()) == match (first, second) {
    (:stretch(a), :stretch(b)) => a.id == b.id
    (:guide(a), :guide(b)) => a.id == b.id
    (:trip(a), :trip(b)) => a.id == b.id
    (:unwanted(a), :unwanted(b)) => a == b
    (:example, :example) => true
    else => false
  }
}

spec fn trips_in(entries: [Entry]) -> [Trip] {
  entries.flat_map(entry => if entry is :trip(trip) { [trip] } else { [] })
}

pub fn from_logbook(book: Logbook) -> List<Entry> {
  claim trips_in(result) == book.trips

  book.stretches.map(it => Entry.stretch(it))
    + book.guides.map(it => Entry.guide(it))
    + book.trips.map(it => Entry.trip(it))
    + book.unwanted.map(it => Entry.unwanted(it))
}

// Storage has no order of its own, so everything is put in one that's the same after a reload.
pub fn to_logbook(saved: Map<Text, Entry>) -> Logbook {
  // Every saved trip is counted, and none is counted twice.
  claim is_permutation(result.trips, trips_in(saved.values()))

  var book = Logbook { stretches: [], guides: [], trips: [] }
  for _, entry in saved {
    match entry {
      :stretch(stretch) => book.stretches.push(stretch)
      :guide(guide) => book.guides.push(guide)
      :trip(trip) => book.trips.push(trip)
      :unwanted(id) => book.unwanted.push(id)
      :example => {}
    }
  }

  book.stretches.sort_by(it => (it.name.lower_ascii(), it.id[..]))
  book.guides.sort_by(it => (it.name.lower_ascii(), it.id[..]))
  book.trips.sort_by(it => (-it.date.day_number(), it.id[..]))
  book.unwanted.sort()
  book
}
