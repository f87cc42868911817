// What has to be known about the log as a whole, whichever screen is showing.
import router
import ../day
import ../evidence
import ../example/example
import ../logbook { Logbook, Stretch }
import ../store
import ../stretch_draft { Draft }
import ./erasing
import ./stretch_form { StretchForm, new_draft }

const empty_log = Logbook { stretches: [], guides: [], trips: [] }

pub view Notices() {
  if store.is_example { <ExampleNotice/> }
  if store.stretch is some(stretch) { <MisdatedNotice stretch={stretch}/> }
  if store.unreadable > 0 {
    <p class="alert warning">
      "{store.unreadable.with_noun("saved record", "saved records")} couldn't be read, "
      "so the counts here, and any backup, may be short."
    </p>
  }

  if store.is_unavailable {
    <p class="alert warning">"The browser wouldn't open the saved log. Try reloading the page."</p>
  } else if store.stretch is none {
    <p class="alert">
      <span>"This log has no stretch of river. " <a href="/setup">"Add one in Setup."</a></span>
    </p>
  }
}

view MisdatedNotice(stretch: Stretch) {
  live count = evidence.count_misdated(store.book.trips, stretch, day.today)

  if @count == 0 { return }

  (are, they_count, them) = if @count == 1 {
    ("is", "It counts", "it")
  } else {
    ("are", "They count", "them")
  }

  <p class="alert warning misdated">
    <span>
      "{@count.with_noun("trip", "trips")} on {stretch.name} {are} dated after today. "
      "{they_count} on the map, but not as experience. "
      <a href="/trips">"Check {them} in Trips."</a>
    </span>
  </p>
}

// The form is inside the notice, so it closes if another tab starts a real log meanwhile.
view ExampleNotice() {
  var opened: Draft? = none

  action begin_with(draft: Draft) {
    skip if running

    stretch = draft.finish(empty_log) catch _ { return }
    if not store.is_untouched {
      logged = store.book.trips.count(trip => not example.is_made_up(trip))
      if not await erasing.confirm(
        "Erase your changes to the example?",
        "You've logged {logged.with_noun("trip", "trips")} in it. This can't be undone.",
        "Erase",
        decline: "Keep them",
      ) {
        return
      }
    }

    store.leave_example(stretch)
    router.push("/")
    store.announce("Your log is ready for its first trip.")
  }

  <div class="example">
    <span><b>"This is an example."</b>" Its river and its guides are made up."</span>
    <button class="small" on.click={@opened = new_draft()}>"Start your own log"</button>
  </div>
  if @opened is some(first) {
    <StretchForm
      key={first.id}
      title="Your first stretch"
      first={first}
      book={empty_log}
      on.save={begin_with(value)}
      on.close={@opened = none}
    >
      <p class="alert">"Saving this clears the example, and anything that you've added to it."</p>
    </StretchForm>
  }
}
