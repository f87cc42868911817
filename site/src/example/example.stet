// Makes up a year's log for an outfitter who doesn't exist, so that a first visit has something to
// explore. It's the same log on any day, with its dates moved up to end just before that day.
import random { Rng }
import time { Date }
import ../levels { Level }
import ../logbook { Logbook, Outcome, Passage, Trip }
import ./river { Hazard, Reach, Spell }
import ./sayings { Saying }

pub fn log(today: Date) -> Logbook {
  var rng = random.new(11)
  var trips = List<Trip>()
  for reach in river.reaches {
    for spell in reach.spells { trips.append(trips_in(spell, reach, today, edit rng)) }
  }

  for saying in sayings.all { write_down(saying, edit trips, edit rng) }

  Logbook { stretches: river.reaches.map(reach => reach.stretch()), guides: river.guides, trips }
}

// The trips' ids are the same on any day, and those that a person logs are random.
const trip_ids = Set.of(log(Date { year: 2027, month: 1, day: 1 }).trips.map(trip => trip.id))

pub fn is_made_up(trip: Trip) -> Bool { trip_ids.has(trip.id) }

// What the example's gauge reads, until someone enters a reading.
pub fn reading(stretch_id: Str) -> Level? {
  river.reaches.first_where(reach => reach.id == stretch_id)?.reading
}

const days_between_trips = 3

fn trips_in(spell: Spell, reach: Reach, today: Date, edit rng: Rng) -> List<Trip> {
  var trips = List<Trip>()
  for days_ago in spell.ended..=spell.began by days_between_trips {
    date = today.plus_days(-days_ago) else continue
    level = spell.level_on(days_ago)
    for (guide_id, role) in spell.crew {
      var passages = Map<Text, Passage>()
      for hazard in reach.hazards {
        passages[hazard.rapid.id] = Passage { outcome: run(hazard, level, guide_id, edit rng) }
      }

      id = "{reach.id}-{days_ago}-{guide_id}"
      trips.push(Trip { id, stretch_id: reach.id, guide_id, date, level, role, passages })
    }
  }

  trips
}

fn run(hazard: Hazard, level: Level, guide_id: Str, edit rng: Rng) -> Outcome {
  if river.walks_round(hazard.rapid.id, level, guide_id) { return :portaged }
  risk = if hazard.worst.has(level) { hazard.risk } else { 0.02 }
  if rng.chance(risk) {
    return if rng.chance(0.6) { hazard.mishap } else { :swim }
  }

  if rng.chance(risk + 0.08) { :scrappy } else { :clean }
}

// Gives the saying to one of the trips that it could be true of, so that nothing is said twice.
fn write_down(saying: Saying, edit trips: List<Trip>, edit rng: Rng) {
  var places = List<Int>()
  for at, trip in trips {
    if saying.suits(trip) { places.push(at) }
  }

  at = rng.choice(places) else return
  if saying.rapid_id.is_empty() {
    trips[at].note = saying.text
  } else {
    trips[at].passages[saying.rapid_id] = Passage { outcome: saying.outcome, note: saying.text }
  }
}
