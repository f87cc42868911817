// One rapid's record, band by band.
import ./bands
import ./evidence { Evidence }
import ./levels { Range }
import ./logbook { Outcome, Rapid, Stretch, Trip }
import ./notes

pub data Share { key outcome: Outcome, count: Int }

// `remarked` has the trips on which something was written about this rapid, with the newest first.
pub data Layer { band: Range, found: Evidence, shares: List<Share>, remarked: List<Trip> }

// How many boats reached the rapid, whether they ran it or carried round.
pub fn Layer.boats(self) -> Int { @shares.sum(share => share.count) }

// The outcomes of a boat that reached the rapid. Trouble is first, so that its bars line up.
pub const outcomes: List<Outcome> = [:flip, :pin, :swim, :scrappy, :clean, :portaged]

// How many boats on this stretch and in this band had one outcome at the rapid.
spec fn boats_with(
  outcome: Outcome,
  trips: [Trip],
  stretch: Stretch,
  rapid: Rapid,
  band: Range,
) -> Int {
  trips.count(trip => trip.is_on(stretch, band) and trip.passages.get(rapid.id)?.outcome == outcome)
}

// Whether all that a layer says is what the trips in its band show.
spec fn is_true_layer(layer: Layer, trips: [Trip], stretch: Stretch, rapid: Rapid) -> Bool {
  remarked =
    trips.filter(trip => trip.is_on(stretch, layer.band) and notes.is_remarked(trip, rapid))
  layer.found == evidence.at_rapid(trips, stretch, rapid.id, layer.band)
    and layer.shares.all(
      share => share.outcome != :skipped
        and 0 < share.count
        and share.count == boats_with(share.outcome, trips, stretch, rapid, layer.band)
    )
    and (every outcome: Outcome {
      if outcome != :skipped and boats_with(outcome, trips, stretch, rapid, layer.band) > 0 {
        layer.shares.count(share => share.outcome == outcome) == 1
      }
    })
    and is_permutation(layer.remarked, remarked)
    and notes.is_newest_first(layer.remarked)
}

// The highest water is first.
pub fn layers(trips: [Trip], stretch: Stretch, rapid: Rapid) -> List<Layer> {
  claim result.map(it => it.band) == bands.cut(trips, stretch).reversed()
  claim every it in result { is_true_layer(it, trips, stretch, rapid) }

  // Advice from another stretch, or from other water, is never shown beside a band.
  claim every it in result {
    every trip in it.remarked {
      trip.stretch_id == stretch.id and it.band.low <= trip.level <= it.band.high
    }
  }

  bands.cut(trips, stretch).reversed().map(band => layer(trips, stretch, rapid, band))
}

fn layer(trips: [Trip], stretch: Stretch, rapid: Rapid, band: Range) -> Layer {
  claim result.band == band and is_true_layer(result, trips, stretch, rapid)

  within = trips.filter(trip => trip.is_on(stretch, band))
  shares = outcomes.map(outcome => {
    Share { outcome, count: within.count(trip => trip.outcome_at(rapid.id) == outcome) }
  })

  prove every outcome in outcomes {
    within.count(trip => trip.outcome_at(rapid.id) == outcome)
      == boats_with(outcome, trips, stretch, rapid, band)
  } by {
    prove within.count(trip => trip.outcome_at(rapid.id) == outcome) == within.count(
      trip => trip.is_on(stretch, band) and trip.passages.get(rapid.id)?.outcome == outcome
    )
  }

  prove every share in shares {
    share.outcome != :skipped
      and share.count == boats_with(share.outcome, trips, stretch, rapid, band)
  }

  prove every outcome: Outcome {
    outcome == :skipped or shares.any(share => share.outcome == outcome)
  }

  prove every outcome: Outcome { shares.count(share => share.outcome == outcome) <= 1 }

  Layer {
    band,
    found: evidence.at_rapid(trips, stretch, rapid.id, band),
    shares: shares.filter(share => share.count > 0),
    remarked: within
      .filter(trip => notes.remark_on(trip, rapid) is not none)
      .sorted_by(trip => -trip.date.day_number()),
  }
}
