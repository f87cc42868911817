// Every trip on the chosen stretch, to look through and to correct.
import fields
import icons { Icon }
import locale
import time { Date }
import extra/data_table { DataTable }
import widgets/toasts
import ../day
import ../evidence
import ../levels { Amount }
import ../logbook { Outcome, Stretch, Trip }
import ../notes
import ../store
import ./figures { OutcomeKey }
import ./layout { Layout }
import ./trip_form

data Row {
  id: Text,
  date: Date,
  level: Amount,
  guide: Text,
  trainee: Text,
  role: Text,
  written: Text,
}

Row is fields.Fields

fn row_for(trip: Trip, stretch: Stretch) -> Row {
  remarks = notes.remarks(trip, stretch).map(it => "{it.rapid.name}: {it.text}")
  Row {
    id: trip.id,
    date: trip.date,
    level: trip.level,
    guide: store.book.guide_name(trip.guide_id),
    trainee: trip.trainee_id.map(id => store.book.guide_name(id)) else "",
    role: trip.role.label,
    written: (trip.note + " " + remarks.join(" ")).trim(),
  }
}

view TripsScreen() at "/trips" in Layout {
  <title>"Trips · Water Log"</title>

  stretch = store.stretch else return

  <header>
    <hgroup><h1>"Trips"</h1><p>"One line for each guide's boat on {stretch.name}."</p></hgroup>
    <OutcomeKey outcomes={Outcome.all}/>
  </header>
  <TripTable key={stretch.id} stretch={stretch}/>
}

view TripTable(stretch: Stretch) {
  live trips = store.book.trips.filter(trip => trip.stretch_id == stretch.id)
  live rows = @trips.map(trip => row_for(trip, stretch))
  live columns = [
    data_table.column("date", "Date"),
    data_table.column("level", "Level"),
    data_table.column("guide", "Guide", filter: true, also_shows: ["trainee"]),
    data_table.column("role", "Role", filter: true),
    data_table.column("rapids", "Trouble", has_data: false),
    data_table.column("written", "Notes", sortable: false, cell_class: "wrap"),
    data_table.actions_column("Change", width: 88),
  ]
  live table = data_table.table(@rows, row => row.id, @columns, default_sort: "-date")

  <DataTable table={@table} label="Trips" empty="No trips have been logged here yet.">
    view cell(row, field) {
      trip = @trips.first_where(it => it.id == row.id) else return
      match field {
        "date" => {
          "{locale.date(row.date)}"
          if trip.is_dated_after(day.today) { " "<span class="badge warning">"After today"</span> }
        }
        "level" => "{stretch.unit.show(row.level)}"
        "guide" => {
          "{row.guide}"
          if not row.trainee.is_empty() {
            " "<small class="aboard muted">"with {row.trainee} aboard"</small>
          }
        }
        "rapids" => <Passages trip={trip} stretch={stretch}/>
        "actions" => <TripButtons
          trip={trip}
          stretch={stretch}
          name="{row.guide}'s trip on {locale.date(row.date)}"
        />
        else => "{@table.cell_text(row, field)}"
      }
    }
  </DataTable>
}

view Passages(trip: Trip, stretch: Stretch) {
  <span class="passages">
    for rapid in stretch.rapids {
      outcome = trip.outcome_at(rapid.id)
      words = "{rapid.name}: {outcome.label}"
      <span
        class="swatch outcome-{outcome.name}"
        role="img"
        aria-label={words}
        data-tip={words}
      ></span>
    }

    <span class="count">{evidence.on_trip(trip, stretch)?.text() else "No runs"}</span>
  </span>
}

view TripButtons(trip: Trip, stretch: Stretch, name: Str) {
  <span class="buttons">
    <button
      class="ghost icon small"
      aria-label="Edit {name}"
      data-tip="Edit"
      on.click={trip_form.correct(trip, stretch)}
    >
      <Icon name={icons.pencil}/>
    </button>
    <button
      class="ghost icon small"
      aria-label="Delete {name}"
      data-tip="Delete"
      on.click={delete(trip, stretch, name)}
    >
      <Icon name={icons.trash_2}/>
    </button>
  </span>
}

action delete(trip: Trip, stretch: Stretch, name: Text) {
  overlap if running

  store.remove(:trip(trip))
  if not await toasts.show_with_button("Deleted {name}.", "Undo") { return }
  if refusal_to_undo(trip, stretch) is some(reason) {
    toasts.show(reason, kind: :error)
  } else {
    _ = store.save(:trip(trip), none)
  }
}

// `stretch` is the trip's, as it was when the trip was deleted.
fn refusal_to_undo(trip: Trip, stretch: Stretch) -> Text? {
  match store.book.missing_for(trip) {
    some(:stretch | :guide) => "That trip's guide or stretch is no longer in the log."
    some(:trainee) => "That trip's trainee is no longer in the log."
    none if store.book.still_fits(trip, stretch) => none
    none => "That trip no longer fits its stretch, whose unit or rapids have changed."
  }
}
