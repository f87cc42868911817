// What guides wrote on days like this one.
import locale
import ../levels { Level }
import ../logbook { Stretch, Trip }
import ../notes
import ../store
import ./figures { OutcomeTag }

const first_shown = 6

pub view DayNotes(stretch: Stretch, level: Level) {
  var is_expanded = false
  live range = stretch.similar_to(level)
  live written = notes.written_in(store.book.trips, stretch, @range)
  live shown = if @is_expanded { @written.size } else { min(@written.size, first_shown) }

  <section class="stack" aria-labelledby="notes-title">
    <hgroup>
      <h2 id="notes-title">"Written on comparable days"</h2>
      <p>"From trips at {stretch.unit.show_range(@range)}, with the newest first."</p>
    </hgroup>
    if @written.is_empty() {
      <p class="empty">"Nobody has written about this water yet."</p>
    }
    <div class="notes">
      for trip in @written[..@shown] {
        <NoteCard trip={trip} stretch={stretch}/>
      }
    </div>
    if @written.size > first_shown {
      <button class="more" aria-expanded={@is_expanded} on.click={@is_expanded = not @is_expanded}>
        if @is_expanded { "Show fewer" } else { "Show all {@written.size}" }
      </button>
    }
  </section>
}

view NoteCard(trip: Trip, stretch: Stretch) {
  <article class="card note">
    if not trip.note.is_blank() { <blockquote>{trip.note}</blockquote> }
    for remark in notes.remarks(trip, stretch) key remark.rapid.id {
      <div>
        <h3>{remark.rapid.name}" "<OutcomeTag outcome={remark.outcome}/></h3>
        <blockquote>{remark.text}</blockquote>
      </div>
    }

    <Byline trip={trip} stretch={stretch}/>
  </article>
}

pub view Byline(trip: Trip, stretch: Stretch) {
  <p class="byline">
    <b>{stretch.unit.show(trip.level)}</b>
    " · {store.book.guide_name(trip.guide_id)}, {trip.role.label.lower_ascii()}"
    " · {locale.date(trip.date)}"
  </p>
}
