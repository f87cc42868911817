// A whole logbook as a file. A file may have been edited by hand, so it's checked as it's read.
import json
import ./entries
import ./logbook { Logbook, Trip }

pub data Refused { reason: Text }

pub fn write(book: Logbook) -> Text { json.encode(book) }

pub fn parse(text: Str) -> Logbook fails Refused {
  claim if succeeds { json.try_decode<Logbook>(text) == result }
  claim if succeeds {
    every later in 0..result.trips.size {
      every earlier in 0..later { result.trips[earlier].id != result.trips[later].id }
    }
  }

  book = json.try_decode<Logbook>(text)
    else fail Refused { reason: "That isn't a Water Log backup." }
  if book.stretches.is_empty() or book.stretches.any(stretch => stretch.rapids.is_empty()) {
    fail Refused { reason: "That backup has no stretch, or a stretch with no rapids." }
  }

  // Records that share an id would overwrite each other as they were saved.
  if has_repeats(entries.from_logbook(book).map(entry => entry.key()))
      or book.stretches.any(stretch => has_repeats(stretch.rapids.map(rapid => rapid.id))) {
    fail Refused { reason: "That backup has two records with the same id." }
  }

  book
}

// Whether a trip names a guide, a stretch or a rapid that isn't there. A log in use can come to
// have such trips, so they're pointed out, and don't cost the whole backup.
pub fn has_loose_end(trip: Trip, book: Logbook) -> Bool {
  stretch = book.stretches.first_where(it => it.id == trip.stretch_id) else return true
  recorded = trip.passages.keys().filter(id => trip.has_record_at(id))
  not book.has_place_for(trip) or not recorded.all(id => stretch.rapids.any(it => it.id == id))
}

fn has_repeats(ids: [Text]) -> Bool { Set.of(ids).size < ids.size }
