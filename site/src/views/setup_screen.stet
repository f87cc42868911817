// The outfitter's stretches, each with its own rule for experience.
import icons { Icon }
import ../entries { Entry }
import ../gauge
import ../logbook { Stretch }
import ../store
import ../stretch_draft { Draft }
import ./backup_card { BackupCard }
import ./erasing
import ./layout { Layout }
import ./stretch_form { StretchForm, new_draft }

// `seen` is the stretch that's being changed.
data Opened { first: Draft, seen: Stretch? = none }

view SetupScreen() at "/setup" in Layout {
  var opened: Opened? = none

  fn open(stretch: Stretch) {
    @opened = Opened { first: stretch_draft.from_stretch(stretch), seen: stretch }
  }

  fn save(draft: Draft, seen: Stretch?) {
    stretch = draft.finish(store.book) catch _ { return }
    if not store.save(:stretch(stretch), seen.map(it => Entry.stretch(it))) { return }

    // A reading in feet means nothing once the gauge is in meters.
    if seen is some(before) and before.unit != stretch.unit { gauge.forget(stretch.id) }
    store.choose_stretch(stretch.id)
    @opened = none
  }

  <title>"Setup · Water Log"</title>
  <header>
    <hgroup><h1>"Setup"</h1><p>"Experience on one stretch never counts on another."</p></hgroup>
    <button on.click={@opened = Opened { first: new_draft() }}>
      <Icon name={icons.plus}/>"Add a stretch"
    </button>
  </header>
  <div class="columns">
    for stretch in store.book.stretches {
      <StretchCard stretch={stretch} on.pick={open(stretch)}/>
    }
  </div>
  <BackupCard/>
  if @opened is some(Opened { first, seen }) {
    <StretchForm
      key={first.id}
      title={if seen is none { "New stretch" } else { "Edit stretch" }}
      first={first}
      book={store.book}
      on.save={save(value, seen)}
      on.close={@opened = none}
    />
  }
}

view StretchCard(stretch: Stretch, on.pick) {
  policy = stretch.policy

  <section class="card stack stretch">
    <hgroup>
      <h2>{stretch.name}</h2>
      <p>{stretch.rapids.map(rapid => rapid.name).join(" → ")}</p>
    </hgroup>
    <p class="rule">
      "A guide is current with {policy.trips_needed.with_noun("trip", "trips")} in the last "
      "{policy.recent_days.with_noun("day", "days")}, on water from {stretch.unit.show(policy.below)} "
      "below the reading to {stretch.unit.show(policy.above)} above it."
    </p>
    <div class="row">
      <button aria-label="Edit {stretch.name}" on.click={on.pick()}>
        <Icon name={icons.pencil}/>"Edit"
      </button>
      if store.book.stretches.size > 1 {
        <button class="ghost" aria-label="Delete {stretch.name}" on.click={delete(stretch)}>
          "Delete"
        </button>
      }
    </div>
  </section>
}

action delete(stretch: Stretch) {
  skip if running

  trips = store.book.trips.count(trip => trip.stretch_id == stretch.id)
  detail = "Its {trips.with_noun("trip", "trips")} will go too, and this can't be undone."
  if await erasing.confirm("Delete {stretch.name}?", detail, "Delete stretch") {
    store.remove_stretch(stretch)
  }
}
