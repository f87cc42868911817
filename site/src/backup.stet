// A whole logbook as a file. A file may have been edited by hand, so it's checked as it's read.
import json
import time { Date }
import ./entries
import ./logbook { Logbook, Trip }

pub data Refused { reason: Text }

pub fn write(book: Logbook) -> Text { json.encode(book) }

pub fn parse(text: Str) -> Logbook fails Refused {
  claim if succeeds { json.try_decode<Logbook>(text) == result }
  claim if succeeds {
    every later in 0..result.trips.size {
      every earlier in 0..later { result.trips[earlier].id != result.trips[later].id }
    }
  }

  book = json.try_decode<Logbook>(text)
    else fail Refused { reason: "That isn't a Water Log backup." }
  if book.stretches.is_empty() or book.stretches.any(stretch => stretch.rapids.is_empty()) {
    fail Refused { reason: "That backup has no stretch, or a stretch with no rapids." }
  }

  // Records that share an id would overwrite each other as they were saved.
  if has_repeats(entries.from_logbook(book).map(entry => entry.key()))
      or book.stretches.any(stretch => has_repeats(stretch.rapids.map(rapid => rapid.id))) {
    fail Refused { reason: "That backup has two records with the same id." }
  }

  book
}

// This says again what's missing, without the helpers that the code relies on.
spec fn lacks_something(trip: Trip, book: Logbook) -> Bool {
  stretch = book.stretches.first_where(it => it.id == trip.stretch_id) else return true
  if trip.trainee_id is some(aboard) and not book.guides.any(it => it.id == aboard) { return true }
  not book.guides.any(it => it.id == trip.guide_id) or any id, passage in trip.passages {
    (passage.outcome != :skipped or not passage.note.is_blank())
      and not stretch.rapids.any(it => it.id == id)
  }
}

// Whether a trip names a guide, a stretch or a rapid that isn't there. A log in use can come to
// have such trips, so they're pointed out, and don't cost the whole backup.
fn has_loose_end(trip: Trip, book: Logbook) -> Bool {
  claim result == lacks_something(trip, book)

  stretch = book.stretches.first_where(it => it.id == trip.stretch_id) else return true
  recorded = trip.passages.keys().filter(id => trip.has_record_at(id))
  book.missing_for(trip) is not none
    or not recorded.all(id => stretch.rapids.any(it => it.id == id))
}

// What the question before a restore says of the backup. app.stet claims that it's asked.
pub fn describe(book: Logbook, today: Date) -> Text {
  spec lacking = book.trips.count(trip => lacks_something(trip, book))
  spec opening = "The backup has {book.trips.size.with_noun("trip", "trips")}."
  claim lacking == 0
    or result.starts_with(
      "{opening} A guide, a stretch or a rapid is missing for {lacking} of them."
    )

  var words = "The backup has {book.trips.size.with_noun("trip", "trips")}."
  loose = book.trips.count(trip => has_loose_end(trip, book))
  if loose > 0 {
    words += " A guide, a stretch or a rapid is missing for {loose} of them."
  }

  misdated = book.trips.count(trip => trip.is_dated_after(today))
  if misdated > 0 {
    words += " {misdated.with_noun("trip is", "trips are")} dated after today."
  }

  words
}

fn has_repeats(ids: [Text]) -> Bool { Set.of(ids).size < ids.size }
