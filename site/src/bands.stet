// Cuts a stretch's gauge into the bands that its history is arranged by.
import ./levels { Amount, Level, Range, number_text }
import ./logbook { Stretch, Trip }

// The first and last bands reach past any level that can be entered.
const floor: Amount = -10_000_000
const ceiling: Amount = 10_000_000

// Whether a band is of the outfitter's height, and starts at a whole multiple of it.
spec fn is_regular(band: Range, stretch: Stretch) -> Bool {
  height = stretch.band_height.units
  band.low.units.floor_mod(height) == 0 and band.high.units == band.low.units + height - 1
}

// Returns bands from the lowest to the highest, which cover every level once. Each band that has
// trips is of the outfitter's height. Whatever lies between two of those is one empty band, so a
// mistyped level adds two bands and not thousands.
pub fn cut(trips: [Trip], stretch: Stretch) -> List<Range> {
  claim result.size >= 1 and result[0].low == floor and result[result.size - 1].high == ceiling
  claim every band in result { band.low <= band.high }
  claim every i in 1..result.size { result[i].low.units == result[i - 1].high.units + 1 }
  claim every level: Level { result.any(band => band.low <= level <= band.high) }
  claim every later in 0..result.size {
    every earlier in 0..later { result[earlier].high < result[later].low }
  }

  claim every band in result {
    is_regular(band, stretch) or not trips.any(trip => trip.is_on(stretch, band))
  }

  // A trip never makes the water look known further away than one band's height.
  claim every band in result {
    band.high.units - band.low.units < stretch.band_height.units
      or not trips.any(trip => trip.is_on(stretch, band))
  }

  height = stretch.band_height.units
  var bands = List<Range>(), next = floor.units
  logged = logged_levels(trips, stretch)
  for at, level in logged {
    invariant every done in logged[..at] { done < next }
    invariant if bands.is_empty() { next == floor.units } else { next.floor_mod(height) == 0 }
    invariant every band in bands {
      is_regular(band, stretch)
        or logged.all(other => other < band.low.units or other > band.high.units)
    }

    if level < next { continue }
    low = max(next, level - level.floor_mod(height))
    if low > next { bands.push(between(next, low)) }
    bands.push(between(low, low + height))
    next = low + height
  }

  bands.push(Range { low: Amount.units(next), high: ceiling })
  bands
}

// These are in hundredths, from the lowest up.
fn logged_levels(trips: [Trip], stretch: Stretch) -> List<Int> {
  claim every trip in trips {
    if trip.stretch_id == stretch.id { result.has(trip.level.units) }
  }

  trips.filter(trip => trip.stretch_id == stretch.id).map(trip => trip.level.units).sorted()
}

fn between(low: Int, next: Int) -> Range {
  Range { low: Amount.units(low), high: Amount.units(next - 1) }
}

// The level at which the band above this one begins.
pub fn top(band: Range) -> Amount { band.high + 0.01 }

pub fn is_lowest(band: Range) -> Bool { band.low == floor }

pub fn is_highest(band: Range) -> Bool { band.high == ceiling }

pub fn label(band: Range, stretch: Stretch) -> Text {
  match (is_lowest(band), is_highest(band)) {
    (true, true) => "Any level"
    (true, false) => "Under {stretch.unit.show(top(band))}"
    (false, true) => "{stretch.unit.show(band.low)} and up"
    (false, false) => "{number_text(band.low)}–{stretch.unit.show(top(band))}"
  }
}

// The band that a level falls in.
pub fn around(level: Level, trips: [Trip], stretch: Stretch) -> Range {
  claim result.low <= level <= result.high and cut(trips, stretch).has(result)
  claim every trip in trips {
    if trip.stretch_id == stretch.id {
      trip.is_on(stretch, result) == (place(trip.level, stretch) == place(level, stretch))
    }
  }

  all = cut(trips, stretch)
  prove every band in all {
    if is_regular(band, stretch) {
      every other: Level {
        band.has(other) == (place(other, stretch) == place(band.low, stretch))
      }
    }
  } by {
    has_one_place(band, stretch)
  }

  found = all.first_where(band => band.has(level)) else panic("the bands cover every level")

  // A trip at the same place has a regular band, which holds this level too, and so is this one.
  prove every trip in trips { all.any(band => band.has(trip.level)) }
  found
}

// How many whole bands up the gauge a level is.
spec fn place(level: Amount, stretch: Stretch) -> Int {
  level.units.floor_div(stretch.band_height.units)
}

proof fn has_one_place(band: Range, stretch: Stretch) {
  require is_regular(band, stretch)
  claim every level: Level {
    band.has(level) == (place(level, stretch) == place(band.low, stretch))
  }
}
