// The outfitter's guides, and the levels that each has run on the chosen stretch.
import avatar { Avatar }
import fields
import icons { Icon }
import locale
import time { Date }
import extra/data_table { DataTable }
import ../bands
import ../crew { Conditions }
import ../day
import ../gauge
import ../levels { Range }
import ../logbook { Guide, Stretch, Trip }
import ../store
import ./guide_form { GuideForm }
import ./layout { Layout }

data Row { id: Text, name: Text, standing: Text, last_run: Date? }

Row is fields.Fields

view GuidesScreen() at "/guides" in Layout {
  var is_adding = false
  var editing: Guide? = none

  <title>"Guides · Water Log"</title>

  stretch = store.stretch else return

  <header>
    <hgroup>
      <h1>"Guides"</h1>
      <p>
        "Each guide's trips on {stretch.name}, by level and in any role."
        <span class="narrow-only">" Slide the table for higher water."</span>
      </p>
    </hgroup>
    <button on.click={@is_adding = true}><Icon name={icons.user_plus}/>"Add a guide"</button>
  </header>
  <GuideTable key={stretch.id} stretch={stretch} on.pick={@editing = value}/>
  <p class="row muted">
    <span class="trips lately" aria-hidden="true">"#"</span>
    "At least one in the last {stretch.policy.recent_days.with_noun("day", "days")}"
    <span class="trips" aria-hidden="true">"#"</span>"All longer ago"
  </p>
  if @is_adding {
    <GuideForm key="new" first={none} on.save={@is_adding = false} on.close={@is_adding = false}/>
  }
  if @editing is some(guide) {
    <GuideForm key={guide.id} first={guide} on.save={@editing = none} on.close={@editing = none}/>
  }
}

fn row_for(guide: Guide, conditions: Conditions) -> Row {
  runs = store.book.trips.filter(trip => conditions.was_run_by(guide, trip))
  last_run = runs.map(trip => trip.date).max()
  Row {
    id: guide.id,
    name: guide.name,
    standing: standing_words(guide, runs, conditions),
    last_run,
  }
}

fn standing_words(guide: Guide, runs: [Trip], conditions: Conditions) -> Text {
  if not guide.is_active { return "Has left" }
  if gauge.today is none { return "No reading" }
  match crew.experience(runs, guide, conditions).standing {
    :current => "Current"
    :learning => "Not current"
    :newcomer => "New here"
  }
}

view GuideTable(stretch: Stretch, on.pick: Guide) {
  // Only the standing depends on the level, and that isn't shown without a reading.
  live conditions = Conditions { stretch, level: gauge.today else 0, today: day.today }
  live rows = store.book.guides.map(guide => row_for(guide, @conditions))
  live spans = bands.cut(store.book.trips, stretch)
    .filter(it => not bands.is_lowest(it) and not bands.is_highest(it))
  live columns = columns_for(@spans, stretch)
  live table = data_table.table(@rows, row => row.id, @columns, default_sort: "name")

  <DataTable table={@table} label="Guides" empty="Add your first guide." cards={false}>
    view cell(row, field) {
      guide = store.book.guides.first_where(it => it.id == row.id) else return
      match field {
        "name" => <span class="name"><Avatar name={row.name} aria-hidden="true"/>{row.name}</span>
        "standing" => {
          is_current = row.standing == "Current"
          <span class="badge" class.success={is_current}>{row.standing}</span>
          if is_current { <MissedRapids guide={guide} conditions={@conditions}/> }
        }
        "last_run" => "{row.last_run.map(date => locale.date(date)) else "Never"}"
        "actions" => <button
          class="ghost icon small"
          aria-label="Edit {row.name}"
          on.click={on.pick(guide)}
        >
          <Icon name={icons.pencil}/>
        </button>
        else => if @spans.first_where(band => field == field_for(band)) is some(band) {
          <TripCount guide={guide} band={band} conditions={@conditions}/>
        }
      }
    }
  </DataTable>
}

fn field_for(band: Range) -> Text { "from_{band.low.units}" }

fn columns_for(spans: [Range], stretch: Stretch) -> List<data_table.Column> {
  var columns = [
    data_table.column("name", "Guide"),
    data_table.column("standing", "Today", filter: true),
  ].list()
  for band in spans {
    columns.push(data_table.column(field_for(band), bands.label(band, stretch), has_data: false))
  }

  columns + [data_table.column("last_run", "Last run"), data_table.actions_column("Change")]
}

view MissedRapids(guide: Guide, conditions: Conditions) {
  live missed = crew.rapids_missed(store.book.trips, guide, conditions)

  if not @missed.is_empty() {
    " "<small class="caution">"Didn't run {locale.list(@missed, :disjunction)}"</small>
  }
}

view TripCount(guide: Guide, band: Range, conditions: Conditions) {
  trips =
    store.book.trips.filter(trip => band.has(trip.level) and conditions.was_run_by(guide, trip))
  recent = trips.count(trip => conditions.is_recent(trip))

  if trips.is_empty() {
    <span class="trips never">"–"</span>
  } else {
    words = "{trips.size.with_noun("trip", "trips")}, {recent} recent"

    // Where none is recent the color says so, and the tip needn't cost a press of Tab.
    <span
      class="trips"
      class.lately={recent > 0}
      tabindex={if recent > 0 { 0 }}
      role="img"
      aria-label={words}
      data-tip={words}
    >
      "{trips.size}"
    </span>
  }
}
