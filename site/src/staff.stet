// Places levels on the staff gauge that stands beside the map. Every band gets the same length of
// staff, however many levels it spans, so that the staff lines up with the map's rows.
import ./bands
import ./levels { Amount, Level, Range }

const ticks_per_band = 10

// The bands go from the lowest up.
pub data Staff { bands: List<Range>, band_height: Amount }

// A stretch of the staff, in hundredths. It runs from `low` to just short of `low + length`.
data Span { low: Int, length: Int }

// The two bands that have no end are drawn as if they were of the usual height.
fn Staff.span(self, band: Range) -> Span {
  usual = @band_height.units
  if bands.is_lowest(band) {
    return Span { low: bands.top(band).units - usual, length: usual }
  }

  if bands.is_highest(band) { return Span { low: band.low.units, length: usual } }
  Span { low: band.low.units, length: bands.top(band).units - band.low.units }
}

pub fn Staff.ticks(self) -> Int { @bands.size * ticks_per_band }

// How far up the staff a level is, from 0 to 1. A level that's off either end stays at that end.
pub fn Staff.height_of(self, level: Amount) -> F64 {
  at = @bands.find_where(band => band.has(level)) else return 0.0
  span = @span(@bands[at])
  within = F64(level.units - span.low) / F64(span.length)
  (F64(at) + within.clamp(0.0, 1.0)) / F64(@bands.size)
}

// This rounds up where `level_at` rounds down, so that a tick's level comes back to that tick.
pub fn Staff.tick_of(self, level: Level) -> Int {
  at = @bands.find_where(band => band.has(level)) else return 0
  span = @span(@bands[at])
  within = ((level.units - span.low) * ticks_per_band).ceil_div(span.length)
  at * ticks_per_band + within.clamp(0, ticks_per_band)
}

pub fn Staff.level_at(self, tick: Int) -> Level? {
  at = min(tick / ticks_per_band, @bands.size - 1)
  span = @span(try @bands.get(at))
  Level.of(Amount.units(span.low + span.length * (tick - at * ticks_per_band) / ticks_per_band))
}
