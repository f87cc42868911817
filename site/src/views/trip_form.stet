// The form that a guide fills in after a trip.
import icons { Icon }
import page
import ../day
import ../entries { Entry }
import ../gauge
import ../levels { level_help }
import ../logbook { Outcome, Role, Stretch, Trip }
import ../store
import ../trip_draft { Draft, Line }
import ./figures { GradeMark }
import ./form_dialog { FormDialog }
import ./guide_form { GuideForm }

var opened: Draft? = none

// The id is chosen now, so that saving twice can't log two trips.
pub fn log_new(stretch: Stretch) {
  today = day.catch_up()
  @opened = trip_draft.blank(page.uuid(), stretch, today, gauge.today)
}

pub fn correct(trip: Trip, stretch: Stretch) { @opened = trip_draft.from_trip(trip, stretch) }

pub view TripDialog() {
  if @opened is some(first) {
    <TripForm key={first.id} first={first}/>
  }
}

view TripForm(first: Draft) {
  var draft = first
  var is_adding_guide = false

  fn save() {
    trip = @draft.finish(store.book, day.today) catch _ { return }
    if not store.save(:trip(trip), @draft.original.map(it => Entry.trip(it))) { return }
    store.announce("Saved {store.book.guide_name(trip.guide_id)}'s trip.")
    @opened = none
  }

  <FormDialog
    title="Trip on {first.stretch.name}"
    accept="Save trip"
    check={() => { _ = @draft.finish(store.book, day.today) }}
    is_changed={@draft != first}
    is_wide={true}
    on.submit={save()}
    on.close={@opened = none}
  >
    <Particulars draft={edit @draft} on.add_guide={@is_adding_guide = true}/>
    <div class="row">
      <h3>"How did each rapid go?"</h3>
      <button
        type="button"
        class="small end"
        disabled={@draft.lines.all(line => line.outcome is not none)}
        on.click={@draft.mark_rest_clean()}
      >
        "Mark the rest clean"
      </button>
    </div>
    <div class="lines">
      for i, line in @draft.lines key line.rapid.id {
        // allow(old-index): the lines are fixed when the form opens.
        <RapidLine line={edit @draft.lines[i]}/>
      }
    </div>
    <label>
      "Notes on the day"
      <textarea
        placeholder="What would you tell the next guide at this level?"
        value={edit @draft.note}
      ></textarea>
    </label>
  </FormDialog>
  if @is_adding_guide {
    <GuideForm
      key="new"
      first={none}
      on.save={
        @draft.guide_id = value.id
        @is_adding_guide = false
      }
      on.close={@is_adding_guide = false}
    />
  }
}

view Particulars(edit draft: Draft, on.add_guide) {
  var is_mistyped = false

  <div class="particulars">
    <div class="guide">
      <label>
        "Guide's name"
        <select value={edit @draft.guide_id}>
          <option value="">"Choose…"</option>
          for guide in store.book.guides if guide.is_active or guide.id == @draft.guide_id {
            <option value={guide.id}>{guide.name}</option>
          }
        </select>
      </label>
      <button
        type="button"
        class="icon"
        aria-label="New guide"
        data-tip="New guide"
        on.click={on.add_guide()}
      >
        <Icon name={icons.user_plus}/>
      </button>
    </div>
    <label>
      "Role"
      <select value={edit @draft.role}>
        <option value="">"Choose…"</option>
        for role in Role.all {
          <option value={role.name}>{role.label}</option>
        }
      </select>
    </label>
    <label>
      "Date" <input type="date" value={edit @draft.date} on.input={@draft.follow_date()}/>
    </label>
    <label>
      "Gauge level ({@draft.stretch.unit.symbol})"
      <input
        inputmode="decimal"
        autocomplete="off"
        aria-describedby={if @is_mistyped { "level-help" }}
        value={edit @draft.level}
        on.input={
          @draft.reading_date = none
          @is_mistyped = @draft.level is none and not value.is_blank()
        }
      />
    </label>
    if @is_mistyped {
      <small id="level-help" class="help danger" role="status">{level_help}</small>
    }
    <label class="trainee">
      "Trainee aboard"
      <select value={edit @draft.trainee_id}>
        <option value="">"Nobody"</option>
        for id in trainees_offered(@draft) {
          <option value={id}>{store.book.guide_name(id)}</option>
        }
      </select>
    </label>
  </div>
  for words in Set.of(@draft.repeats(store.book.trips).map(it => warning_of(it, @draft))) {
    <p class="alert warning">{words}</p>
  }
}

// Why the draft may be the same boat as a trip that's in the log.
fn warning_of(logged: Trip, draft: Draft) -> Text {
  (guide, other) = (store.book.guide_name(draft.guide_id), store.book.guide_name(logged.guide_id))
  advice = "Save this one only if it was another run."
  if logged.guide_id == draft.guide_id {
    "{guide} already has a trip here on that day. {advice}"
  } else if logged.trainee_id == draft.guide_id {
    "{guide} was aboard {other}'s boat here on that day. {advice}"
  } else {
    boat = if draft.guide_id.is_empty() { "this boat" } else { "{guide}'s boat" }
    "{other} already has a trip here on that day. If she was aboard {boat} then, "
      + "save this one and delete {other}'s entry."
  }
}

// The guides who haven't left, and then whoever is or was aboard, whatever has become of her.
fn trainees_offered(draft: Draft) -> Set<Text> {
  aboard = [draft.original?.trainee_id, draft.trainee_id]
  active = store.book.guides.filter(guide => guide.is_active).map(guide => guide.id)
  Set.of(active + aboard.filter_map(id => id))
}

view RapidLine(edit line: Line) {
  var wants_note = not @line.note.is_empty()
  live name = @line.rapid.name

  <div class="line" role="radiogroup" aria-label={@name}>
    <span class="rapid">{@name}" "<GradeMark grade={@line.rapid.grade}/></span>
    <div class="choices">
      for outcome in Outcome.all {
        <label class="choice outcome-{outcome.name}">
          <input
            type="radio"
            name="outcome-{@line.rapid.id}"
            aria-label="{@name}: {outcome.label}"
            data-tip={outcome.meaning}
            checked={@line.outcome == outcome}
            on.change={
              @line.outcome = outcome
              @wants_note = @wants_note or outcome.is_trouble
            }
          />
          {outcome.label}
        </label>
      }
    </div>
    <button
      type="button"
      class="ghost icon small"
      aria-label="Write about {@name}"
      data-tip="Add a note"
      disabled={@wants_note}
      on.click={@wants_note = true}
    >
      <Icon name={icons.message_square_plus}/>
    </button>
    if @wants_note {
      <input
        class="remark"
        aria-label="Note on {@name}"
        placeholder="What happened at {@name}?"
        value={edit @line.note}
      />
    }
  </div>
}
