// One rapid's record, band by band.
import ./bands
import ./evidence { Evidence }
import ./levels { Range }
import ./logbook { Outcome, Rapid, Stretch, Trip }
import ./notes

pub data Share { key outcome: Outcome, count: Int }

// `remarked` has the trips on which something was written about this rapid, with the newest first.
pub data Layer { band: Range, found: Evidence, shares: List<Share>, remarked: List<Trip> }

// How many boats reached the rapid, whether they ran it or carried round.
pub fn Layer.boats(self) -> Int { @shares.sum(share => share.count) }

// The outcomes of a boat that reached the rapid. Trouble is first, so that its bars line up.
pub const outcomes: List<Outcome> = [:flip, :pin, :swim, :scrappy, :clean, :portaged]

// The highest water is first.
pub fn layers(trips: [Trip], stretch: Stretch, rapid: Rapid) -> List<Layer> {
  bands.cut(trips, stretch).reversed().map(band => layer(trips, stretch, rapid, band))
}

fn layer(trips: [Trip], stretch: Stretch, rapid: Rapid, band: Range) -> Layer {
  within = trips.filter(trip => trip.is_on(stretch, band))
  shares = outcomes.map(outcome => {
    Share { outcome, count: within.count(trip => trip.outcome_at(rapid.id) == outcome) }
  })

  Layer {
    band,
    found: evidence.at_rapid(trips, stretch, rapid.id, band),
    shares: shares.filter(share => share.count > 0),
    remarked: within
      .filter(trip => notes.remark_on(trip, rapid) is not none)
      .sorted_by(trip => -trip.date.day_number()),
  }
}
