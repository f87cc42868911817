// The top of the first screen, where today's reading is entered and summed up.
import locale
import ../bands
import ../day
import ../evidence
import ../gauge
import ../levels { Level, Unit }
import ../logbook { Stretch }
import ../staff { Staff }
import ../store
import ./canyon { Canyon }

pub view Banner(stretch: Stretch, level: Level?) {
  live warning = level.map(it => unknown_words(stretch, it)) else ""
  live staff = Staff {
    bands: bands.cut(store.book.trips, stretch),
    band_height: stretch.band_height,
  }

  <div class="banner dark">
    <Canyon
      height={level.map(it => @staff.height_of(it)) else 0.4}
      is_unknown={not @warning.is_empty()}
    />
    <hgroup>
      <p>{locale.date(day.today, :full)}</p>
      <h1>{stretch.name}</h1>
    </hgroup>
    <div class="readout">
      <ReadingField unit={stretch.unit}/>
      <p class="summary" role="status">
        if level is some(shown) {
          <Summary stretch={stretch} level={shown} warning={@warning}/>
        } else {
          <b>"What does the gauge read?"</b>" "
          <LastReading stretch={stretch}/>
        }
      </p>
    </div>
  </div>
}

// Each key is recorded at once. Waiting until the field is left would move the page under the very
// click that leaves it.
view ReadingField(unit: Unit) {
  var typed = gauge.today

  task follow_reading {
    restart on gauge.today

    @typed = gauge.today
  }

  <label class="reading">
    "Today's reading"
    <span>
      <input
        aria-label="Today's reading"
        inputmode="decimal"
        autocomplete="off"
        placeholder="?"
        value={edit @typed}
        on.input={gauge.record(@typed)}
      />
      {unit.symbol}
    </span>
  </label>
}

// These are empty if the level is known. Similar water may reach into the next band, but trips
// there don't make this one known.
fn unknown_words(stretch: Stretch, level: Level) -> Text {
  similar = stretch.similar_to(level)
  if evidence.count_trips(store.book.trips, stretch, similar) == 0 {
    return "No trip is on record from {stretch.unit.show_range(similar)}."
  }

  band = bands.around(level, store.book.trips, stretch)
  if evidence.count_trips(store.book.trips, stretch, band) > 0 { return "" }
  "{bands.label(band, stretch)} has no trips on record. What's below is from nearby levels."
}

view Summary(stretch: Stretch, level: Level, warning: Str) {
  similar = stretch.similar_to(level)

  if warning.is_empty() {
    trips = evidence.count_trips(store.book.trips, stretch, similar)
    <b>"{trips.with_noun("trip", "trips")} on water like {stretch.unit.show(level)}."</b>
    " Similar water is {stretch.unit.show_range(similar)}."
  } else {
    <b>"{stretch.unit.show(level)} is unknown water."</b>" {warning}"
  }
}

view LastReading(stretch: Stretch) {
  if gauge.latest is some(reading) and reading.level is some(level) {
    "It read {stretch.unit.show(level)} on {locale.date(reading.date)}."
  } else {
    "Enter it to see who knows this water."
  }
}
