// Who can be sent out on a level, and who could learn from them.
import avatar { Avatar }
import locale
import ../crew { Conditions, Experience, Pairing }
import ../logbook { Guide }
import ../store

pub view CrewBoard(conditions: Conditions) {
  live found = crew.for_conditions(store.book.trips, store.book.guides, conditions)

  <section class="card stack current" aria-labelledby="current-title">
    <hgroup>
      <h2 id="current-title">"Current at {conditions.stretch.unit.show(conditions.level)}"</h2>
      <p>{rule_words(conditions)}</p>
    </hgroup>
    if @found.current.is_empty() {
      <p class="alert warning">"Nobody is current on this water."</p>
    } else if @found.mentors.is_empty() {
      <p class="alert warning">
        "Nobody can mentor, because each of these guides missed a rapid that another ran."
      </p>
    }

    <ul class="people">
      for record in @found.current key record.guide.id {
        <CurrentGuide record={record} conditions={conditions}/>
      }
    </ul>
  </section>
  if not @found.learners.is_empty() or not @found.newcomers.is_empty() {
    <section class="card stack learners" aria-labelledby="learners-title">
      <h2 id="learners-title">
        if @found.mentors.is_empty() { "Not current" } else { "Could train alongside" }
      </h2>
      <ul class="people">
        for pairing in @found.learners key pairing.learner.guide.id {
          <Learner pairing={pairing} needed={conditions.stretch.policy.trips_needed}/>
        }
      </ul>
      if not @found.newcomers.is_empty() {
        names = @found.newcomers.map(it => it.guide.name)
        <p class="newcomers">"Yet to run this stretch at any level: {locale.list(names)}."</p>
      }
    </section>
  }
}

fn rule_words(conditions: Conditions) -> Text {
  stretch = conditions.stretch
  trips = stretch.policy.trips_needed.with_noun("trip", "trips")
  range = stretch.unit.show_range(stretch.similar_to(conditions.level))
  days = stretch.policy.recent_days.with_noun("day", "days")
  "At least {trips} in charge of a boat at {range}, in the last {days}."
}

view Person(guide: Guide, children: view()) {
  <li><Avatar name={guide.name} aria-hidden="true"/>children()</li>
}

view CurrentGuide(record: Experience, conditions: Conditions) {
  live missed = crew.rapids_missed(store.book.trips, record.guide, conditions)

  <Person guide={record.guide}>
    <div class="who">
      <b>{record.guide.name}</b>
      if record.last_similar is some(date) {
        <small>"Last on this water {locale.relative_date(date, conditions.today)}"</small>
      }

      if not @missed.is_empty() {
        <small class="caution">
          "Didn't run {locale.list(@missed, :disjunction)} on those trips"
        </small>
      }
    </div>
    <span class="badge success">{record.qualifying.with_noun("trip", "trips")}</span>
  </Person>
}

view Learner(pairing: Pairing, needed: Int) {
  <Person guide={pairing.learner.guide}>
    <div class="who">
      <b>{pairing.learner.guide.name}</b>
      <small>{shortfall_words(pairing.learner, needed)}</small>
    </div>
    if pairing.mentor is some(mentor) { <span class="badge">"with {mentor.name}"</span> }
  </Person>
}

// Says why a guide who knows the stretch isn't current.
fn shortfall_words(record: Experience, needed: Int) -> Text {
  var reasons = List<Text>()
  if record.qualifying > 0 { reasons.push("{record.qualifying} of {needed} trips") }
  if record.as_trainee > 0 {
    reasons.push("{record.as_trainee.with_noun("trip", "trips")} as a trainee")
  }

  if record.too_old > 0 {
    reasons.push("{record.too_old.with_noun("trip", "trips")} too long ago")
  }

  if reasons.is_empty() { "Only at other levels" } else { reasons.join(" · ") }
}
