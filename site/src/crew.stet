// Who has recent experience of a level, and who could train alongside them.
import time { Date }
import ./levels { Level }
import ./logbook { Guide, Rapid, Stretch, Trip }

part crew_spec, crew_proofs

// The water that a crew is wanted for.
pub data Conditions { stretch: Stretch, level: Level, today: Date }

fn Conditions.age_of(self, trip: Trip) -> Int { @today.day_number() - trip.date.day_number() }

// A trip that's dated after today hasn't been made, so it isn't recent.
pub fn Conditions.is_recent(self, trip: Trip) -> Bool {
  claim result == (0 <= age(trip, self) <= @stretch.policy.recent_days)

  0 <= @age_of(trip) <= @stretch.policy.recent_days
}

// Whether a guide ran any of this stretch's rapids on this trip, at whatever level, in her own boat
// or riding along.
pub fn Conditions.was_run_by(self, guide: Guide, trip: Trip) -> Bool {
  claim result == was_on_run(trip, guide, self)

  trip.has_on_board(guide)
    and trip.stretch_id == @stretch.id
    and @age_of(trip) >= 0
    and @stretch.rapids.any(rapid => trip.outcome_at(rapid.id).is_run)
}

pub fn Conditions.is_similar(self, trip: Trip) -> Bool {
  trip.is_on(@stretch, @stretch.similar_to(@level))
}

// A trip's role is its own guide's. Whoever rode along was a trainee.
fn is_in_charge(guide: Guide, trip: Trip) -> Bool {
  trip.guide_id == guide.id and trip.role.is_in_charge
}

pub fn Conditions.qualifies(self, guide: Guide, trip: Trip) -> Bool {
  claim result == is_experience(trip, guide, self)

  @was_run_by(guide, trip) and @is_similar(trip) and @is_recent(trip) and is_in_charge(guide, trip)
}

pub type Standing =
  | current   // She has enough recent trips in charge of a boat on similar water.
  | learning  // She has run this stretch, but isn't current at this level.
  | newcomer  // She has never run this stretch.

// The three counts are of trips on similar water, and no trip is in more than one of them.
pub data Experience {
  guide: Guide,
  standing: Standing,
  qualifying: Int,
  as_trainee: Int,
  too_old: Int,
  last_similar: Date?,
}

pub fn experience(trips: [Trip], guide: Guide, conditions: Conditions) -> Experience {
  claim result.guide == guide
  claim is_true_record(result, trips, conditions)

  qualifying = trips.count(trip => conditions.qualifies(guide, trip))
  similar = trips.filter(trip => conditions.was_run_by(guide, trip) and conditions.is_similar(trip))
  as_trainee = similar.count(trip => conditions.is_recent(trip) and not is_in_charge(guide, trip))
  too_old = similar.count(trip => not conditions.is_recent(trip))
  prove identical(similar, trips.filter(trip => is_similar_run(trip, guide, conditions)))
  prove every trip in similar { is_similar_run(trip, guide, conditions) }
  prove as_trainee == similar.count(trip => is_training(trip, guide, conditions))
  prove too_old == similar.count(trip => has_lapsed(trip, guide, conditions))
  prove as_trainee == trips.count(trip => is_training(trip, guide, conditions))
  prove too_old == trips.count(trip => has_lapsed(trip, guide, conditions))
  standing: Standing = if qualifying >= conditions.stretch.policy.trips_needed {
    :current
  } else if trips.any(trip => conditions.was_run_by(guide, trip)) {
    :learning
  } else {
    :newcomer
  }

  last_similar = similar.map(trip => trip.date).max()
  Experience { guide, standing, qualifying, as_trainee, too_old, last_similar }
}

// The active guides who have one standing. Those with the most experience of this water are first.
pub fn with_standing(
  standing: Standing,
  trips: [Trip],
  guides: [Guide],
  conditions: Conditions,
) -> List<Experience> {
  claim is_roll_of(standing, result, trips, guides, conditions)

  var found = List<Experience>()
  for at, guide in guides {
    invariant identical(
      found.map(record => record.guide),
      guides[..at].filter(it => {
        it.is_active and standing_of(trips, it, conditions) == standing
      }),
    )

    record = experience(trips, guide, conditions)
    if guide.is_active and record.standing == standing { found.push(record) }
  }

  found.sort_by(record => (-record.qualifying, -record.as_trainee, -record.too_old))
  found
}

// The rapids that a guide ran on the trips that count, however the runs went.
fn rapids_run(trips: [Trip], guide: Guide, conditions: Conditions) -> List<Rapid> {
  claim result == conditions.stretch.rapids.filter(it => has_run(trips, guide, it, conditions))

  counted = trips.filter(trip => conditions.qualifies(guide, trip))
  prove every rapid in conditions.stretch.rapids {
    counted.any(trip => trip.outcome_at(rapid.id).is_run)
      == has_run(trips, guide, rapid, conditions)
  }

  conditions.stretch.rapids.filter(rapid => counted.any(trip => trip.outcome_at(rapid.id).is_run))
}

// A rapid that none of the current guides ran isn't held against any of them.
fn mentors_among(current: [Guide], trips: [Trip], conditions: Conditions) -> List<Guide> {
  claim result == current.filter(guide => {
    current.all(other => has_run_as_much(trips, guide, other, conditions))
  })

  runs = current.map(guide => rapids_run(trips, guide, conditions))
  var mentors = List<Guide>()
  for at, guide in current {
    own = runs[at]
    prove every i in 0..current.size {
      runs[i].all(rapid => own.has(rapid)) == has_run_as_much(trips, guide, current[i], conditions)
    }

    if runs.all(run => run.all(rapid => own.has(rapid))) { mentors.push(guide) }
  }

  mentors
}

// A mentor takes one learner at a time, so a learner may have none.
pub data Pairing { learner: Experience, mentor: Guide? }

pub data Crew {
  current: List<Experience>,
  mentors: List<Guide>,
  learners: List<Pairing>,
  newcomers: List<Experience>,
}

pub fn for_conditions(trips: [Trip], guides: [Guide], conditions: Conditions) -> Crew {
  claim is_roll_of(:current, result.current, trips, guides, conditions)
  claim is_roll_of(:learning, result.learners.map(it => it.learner), trips, guides, conditions)
  claim is_roll_of(:newcomer, result.newcomers, trips, guides, conditions)
  claim result.mentors
    == result.current.map(it => it.guide).filter(it => has_run_all(trips, it, guides, conditions))
  claim every place, pairing in result.learners { pairing.mentor == result.mentors.get(place) }

  // The rest follow from those five, and are kept on purpose. Each says what harm mustn't happen,
  // without `is_roll_of` or `standing_of`, so it would catch a slip in those, or in the five.

  // Nobody is shown as current who has left, who isn't in the log, or who is short of trips.
  claim every listed in result.current {
    listed.guide.is_active
      and guides.has(listed.guide)
      and is_current(trips, listed.guide, conditions)
  }

  // Nobody who is current is passed over, or is listed as a learner.
  claim every guide in guides {
    if guide.is_active and is_current(trips, guide, conditions) {
      result.current.any(listed => listed.guide == guide)
    }
  }

  claim every pairing in result.learners {
    pairing.learner.guide.is_active and not is_current(trips, pairing.learner.guide, conditions)
  }

  // Nobody is sent to learn from a guide who has left, or who doesn't know this water herself.
  claim every pairing in result.learners {
    if pairing.mentor is some(mentor) { mentor.is_active and is_current(trips, mentor, conditions) }
  }

  // Nor is anyone sent to learn from a guide who has missed a rapid that another could show her.
  claim every pairing in result.learners {
    if pairing.mentor is some(mentor) { has_run_all(trips, mentor, guides, conditions) }
  }

  current = with_standing(:current, trips, guides, conditions)
  candidates = current.map(record => record.guide)
  mentors = mentors_among(candidates, trips, conditions)
  prove every guide in guides {
    if guide.is_active and is_current(trips, guide, conditions) { candidates.has(guide) }
  }

  prove every other in candidates {
    guides.has(other) and other.is_active and is_current(trips, other, conditions)
  }

  prove every guide in candidates {
    candidates.all(other => has_run_as_much(trips, guide, other, conditions))
      == has_run_all(trips, guide, guides, conditions)
  }

  var learners = List<Pairing>()
  for place, learner in with_standing(:learning, trips, guides, conditions) {
    learners.push(Pairing { learner, mentor: mentors.get(place) })
  }

  newcomers = with_standing(:newcomer, trips, guides, conditions)
  Crew { current, mentors, learners, newcomers }
}

// A guide can be current and still have walked round one rapid each time. These are the names of
// the rapids that she didn't run on any trip that counts.
pub fn rapids_missed(trips: [Trip], guide: Guide, conditions: Conditions) -> List<Text> {
  spec missed = conditions.stretch.rapids.filter(it => not has_run(trips, guide, it, conditions))
  claim result == missed.map(rapid => rapid.name)

  run = rapids_run(trips, guide, conditions)
  conditions.stretch.rapids.filter(rapid => not run.has(rapid)).map(rapid => rapid.name)
}
