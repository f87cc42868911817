// The top of the first screen, where today's reading is entered and summed up.
import locale
import ../bands
import ../day
import ../familiarity { Familiarity }
import ../gauge
import ../levels { Level, Unit, level_help }
import ../logbook { Stretch }
import ../staff { Staff }
import ../store
import ./canyon { Canyon }

pub view Banner(stretch: Stretch, level: Level?) {
  var is_mistyped = false
  live found = level.map(it => familiarity.of_level(it, store.book.trips, stretch))
  live staff = Staff {
    bands: bands.cut(store.book.trips, stretch),
    band_height: stretch.band_height,
  }

  // The help outlasts the text, which is emptied as its field is left, but gives way to a new
  // level.
  task follow_level {
    restart on level

    if level is not none { @is_mistyped = false }
  }

  <div class="banner dark">
    <Canyon
      height={level.map(it => @staff.height_of(it)) else 0.4}
      is_unknown={@found is some(:no_similar_trips | :empty_band(_))}
    />
    <hgroup>
      <p>{locale.date(day.today, :full)}</p>
      <h1>{stretch.name}</h1>
    </hgroup>
    <div class="readout">
      <ReadingField unit={stretch.unit} is_mistyped={edit @is_mistyped}/>
      <p class="summary" role="status">
        if @is_mistyped {
          <b>"What does the gauge read?"</b>" "<span>{level_help}</span>
        } else if level is some(shown) and @found is some(found) {
          <Summary stretch={stretch} level={shown} found={found}/>
        } else {
          <b>"What does the gauge read?"</b>" "
          <LastReading stretch={stretch}/>
        }
      </p>
    </div>
  </div>
}

// Each key is recorded at once. Waiting until the field is left would move the page under the very
// click that leaves it.
view ReadingField(unit: Unit, edit is_mistyped: Bool) {
  var typed = gauge.today

  task follow_reading {
    restart on gauge.today

    @typed = gauge.today
    if @typed is not none { @is_mistyped = false }
  }

  <label class="reading">
    "Today's reading"
    <span>
      <input
        aria-label="Today's reading"
        inputmode="decimal"
        autocomplete="off"
        placeholder="?"
        value={edit @typed}
        on.input={
          gauge.record(@typed)
          @is_mistyped = @typed is none and not value.is_blank()
        }
      />
      {unit.symbol}
    </span>
  </label>
}

view Summary(stretch: Stretch, level: Level, found: Familiarity) {
  reading = stretch.unit.show(level)
  similar = stretch.unit.show_range(stretch.similar_to(level))

  match found {
    :known(trips) => {
      <b>"{trips.with_noun("trip", "trips")} on water like {reading}."</b>
      " Similar water is {similar}."
    }
    :no_similar_trips => {
      <b>"{reading} is unknown water."</b>" No trip is on record from {similar}."
    }
    :empty_band(band) => {
      <b>"{reading} is unknown water."</b>
      " {bands.label(band, stretch)} has no trips on record. What's below is from nearby levels."
    }
  }
}

view LastReading(stretch: Stretch) {
  if gauge.latest is some(reading) and reading.level is some(level) {
    "It read {stretch.unit.show(level)} on {locale.date(reading.date)}."
  } else {
    "Enter it to see who knows this water."
  }
}
