// Whether the log knows a level, or it's unknown water.
import ./bands
import ./evidence
import ./levels { Level, Range }
import ./logbook { Stretch, Trip }

pub type Familiarity =
  | known(similar_trips: Int)
  | no_similar_trips
  | empty_band(Range)  // Similar water reaches trips in another band, but this one has none.

// These say again what counts, without the bands and helpers that the code relies on.
spec fn is_similar(trip: Trip, stretch: Stretch, level: Level) -> Bool {
  rise = trip.level.units - level.units
  trip.stretch_id == stretch.id
    and -stretch.policy.below.units <= rise <= stretch.policy.above.units
}

spec fn shares_band(trip: Trip, stretch: Stretch, level: Level) -> Bool {
  height = stretch.band_height.units
  trip.stretch_id == stretch.id
    and trip.level.units.floor_div(height) == level.units.floor_div(height)
}

pub fn of_level(level: Level, trips: [Trip], stretch: Stretch) -> Familiarity {
  spec similar = trips.count(trip => is_similar(trip, stretch, level))
  spec has_band_trips = trips.any(trip => shares_band(trip, stretch, level))
  claim match result {
    :known(count) => count == similar and similar > 0 and has_band_trips
    :no_similar_trips => similar == 0
    :empty_band(band) => similar > 0
      and not has_band_trips
      and band.low <= level <= band.high
      and not trips.any(trip => trip.is_on(stretch, band))
  }

  // However wide the outfitter's range is, a flood is never called known on the strength of trips
  // that were a band's height or more away from it.
  claim if result is :known(_) {
    any trip in trips {
      trip.stretch_id == stretch.id
        and (trip.level.units - level.units).abs() < stretch.band_height.units
    }
  }

  count = evidence.count_trips(trips, stretch, stretch.similar_to(level))
  if count == 0 { return :no_similar_trips }
  band = bands.around(level, trips, stretch)
  if evidence.count_trips(trips, stretch, band) == 0 { :empty_band(band) } else { :known(count) }
}
