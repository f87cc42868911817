// What the log says about one rapid over a range of levels. The page has no other way to count
// trouble, and this one always gives the runs that it's out of.
import time { Date }
import ./levels { Range }
import ./logbook { Stretch, Trip }

// There's always a run behind a tally, so "0 of 0" can't be mistaken for a clean record.
pub data Tally { trouble: Int, runs: Int } where 0 <= trouble <= runs and runs >= 1

pub type Evidence =
  | unknown  // No trip is on record at these levels.
  | not_run  // There were trips, but each one portaged or skipped this rapid.
  | counted(Tally)

// These say again what counts, without the tables and helpers that the code relies on.
spec fn is_within(trip: Trip, stretch: Stretch, range: Range) -> Bool {
  trip.stretch_id == stretch.id and range.low <= trip.level <= range.high
}

spec fn went_through(trip: Trip, rapid_id: Str) -> Bool {
  trip.passages.get(rapid_id)?.outcome is some(:clean | :scrappy | :swim | :pin | :flip)
}

spec fn had_trouble(trip: Trip, rapid_id: Str) -> Bool {
  trip.passages.get(rapid_id)?.outcome is some(:swim | :pin | :flip)
}

pub fn at_rapid(trips: [Trip], stretch: Stretch, rapid_id: Str, range: Range) -> Evidence {
  spec made = trips.count(trip => is_within(trip, stretch, range) and went_through(trip, rapid_id))
  spec bad = trips.count(trip => is_within(trip, stretch, range) and had_trouble(trip, rapid_id))
  claim (result is :unknown) == not trips.any(trip => is_within(trip, stretch, range))
  claim if result is :counted(tally) {
    tally.runs == made and tally.trouble == bad
  } else {
    made == 0
  }

  var is_known = false, runs = 0, trouble = 0
  for trip in trips {
    if not trip.is_on(stretch, range) { continue }
    outcome = trip.outcome_at(rapid_id)
    is_known = true
    if outcome.is_run { runs += 1 }
    if outcome.is_trouble { trouble += 1 }
  }

  if not is_known { return :unknown }
  if runs == 0 { return :not_run }
  :counted(Tally { trouble, runs })
}

pub fn count_trips(trips: [Trip], stretch: Stretch, range: Range) -> Int {
  claim result == trips.count(trip => is_within(trip, stretch, range))

  trips.count(trip => trip.is_on(stretch, range))
}

// How many of a stretch's trips are dated after today. They're counted like any other, since one
// may be a real flip with the wrong date.
pub fn count_misdated(trips: [Trip], stretch: Stretch, today: Date) -> Int {
  spec ahead = trips.filter(trip => trip.date.day_number() > today.day_number())
  claim result == ahead.count(trip => trip.stretch_id == stretch.id)

  // If there's nothing to warn of, no square rests on a trip that hasn't been made.
  claim every range: Range {
    result > 0 or not ahead.any(trip => is_within(trip, stretch, range))
  }

  trips.count(trip => trip.stretch_id == stretch.id and trip.is_dated_after(today))
}

// One trip's trouble, out of the rapids that it ran. It's none if the boat ran none of them.
pub fn on_trip(trip: Trip, stretch: Stretch) -> Tally? {
  spec made = stretch.rapids.count(rapid => went_through(trip, rapid.id))
  spec bad = stretch.rapids.count(rapid => had_trouble(trip, rapid.id))
  claim if result is some(tally) { tally.runs == made and tally.trouble == bad } else { made == 0 }

  var runs = 0, trouble = 0
  for rapid in stretch.rapids {
    outcome = trip.outcome_at(rapid.id)
    if outcome.is_run { runs += 1 }
    if outcome.is_trouble { trouble += 1 }
  }

  if runs == 0 { none } else { Tally { trouble, runs } }
}

pub fn Tally.text(self) -> Text { "{@trouble} of {@runs.with_noun("run", "runs")}" }

pub fn Evidence.text(self) -> Text {
  match self {
    :unknown => "unknown"
    :not_run => "not run"
    :counted(tally) => "trouble on {tally.text()}"
  }
}
