// Who has recent experience of a level, and who could train alongside them.
import time { Date }
import ./levels { Level }
import ./logbook { Guide, Rapid, Stretch, Trip }

// The water that a crew is wanted for.
pub data Conditions { stretch: Stretch, level: Level, today: Date }

fn Conditions.age_of(self, trip: Trip) -> Int { @today.day_number() - trip.date.day_number() }

// A trip that's dated after today hasn't been made, so it isn't recent.
pub fn Conditions.is_recent(self, trip: Trip) -> Bool {
  claim result == (0 <= age(trip, self) <= @stretch.policy.recent_days)

  0 <= @age_of(trip) <= @stretch.policy.recent_days
}

// Whether a guide ran any of this stretch's rapids on this trip, at whatever level, in her own boat
// or riding along.
pub fn Conditions.was_run_by(self, guide: Guide, trip: Trip) -> Bool {
  claim result == is_own_run(trip, guide, self)

  trip.has_on_board(guide)
    and trip.stretch_id == @stretch.id
    and @age_of(trip) >= 0
    and @stretch.rapids.any(rapid => trip.outcome_at(rapid.id).is_run)
}

pub fn Conditions.is_similar(self, trip: Trip) -> Bool {
  trip.is_on(@stretch, @stretch.similar_to(@level))
}

// A trip's role is its own guide's. Whoever rode along was a trainee.
fn is_in_charge(guide: Guide, trip: Trip) -> Bool {
  trip.guide_id == guide.id and trip.role.is_in_charge
}

pub fn Conditions.qualifies(self, guide: Guide, trip: Trip) -> Bool {
  claim result == is_experience(trip, guide, self)

  @was_run_by(guide, trip) and @is_similar(trip) and @is_recent(trip) and is_in_charge(guide, trip)
}

// These give the rules in full, without the helpers that the code relies on.
spec fn age(trip: Trip, conditions: Conditions) -> Int {
  conditions.today.day_number() - trip.date.day_number()
}

spec fn went_through(trip: Trip, rapid: Rapid) -> Bool {
  trip.passages.get(rapid.id)?.outcome is some(:clean | :scrappy | :swim | :pin | :flip)
}

spec fn is_own_run(trip: Trip, guide: Guide, conditions: Conditions) -> Bool {
  (trip.guide_id == guide.id or trip.trainee_id == guide.id)
    and trip.stretch_id == conditions.stretch.id
    and age(trip, conditions) >= 0
    and conditions.stretch.rapids.any(rapid => went_through(trip, rapid))
}

spec fn is_similar_run(trip: Trip, guide: Guide, conditions: Conditions) -> Bool {
  policy = conditions.stretch.policy
  rise = trip.level.units - conditions.level.units
  is_own_run(trip, guide, conditions) and -policy.below.units <= rise <= policy.above.units
}

spec fn is_experience(trip: Trip, guide: Guide, conditions: Conditions) -> Bool {
  is_similar_run(trip, guide, conditions)
    and age(trip, conditions) <= conditions.stretch.policy.recent_days
    and trip.guide_id == guide.id
    and trip.role != :trainee
}

spec fn is_training(trip: Trip, guide: Guide, conditions: Conditions) -> Bool {
  is_similar_run(trip, guide, conditions)
    and age(trip, conditions) <= conditions.stretch.policy.recent_days
    and (trip.guide_id != guide.id or trip.role == :trainee)
}

spec fn has_lapsed(trip: Trip, guide: Guide, conditions: Conditions) -> Bool {
  is_similar_run(trip, guide, conditions)
    and age(trip, conditions) > conditions.stretch.policy.recent_days
}

pub type Standing =
  | current   // She has enough recent trips in charge of a boat on similar water.
  | learning  // She has run this stretch, but isn't current at this level.
  | newcomer  // She has never run this stretch.

// The three counts are of trips on similar water, and no trip is in more than one of them.
pub data Experience {
  guide: Guide,
  standing: Standing,
  qualifying: Int,
  as_trainee: Int,
  too_old: Int,
  last_similar: Date?,
}

pub fn experience(trips: [Trip], guide: Guide, conditions: Conditions) -> Experience {
  claim result.guide == guide
  claim is_true_record(result, trips, conditions)

  qualifying = trips.count(trip => conditions.qualifies(guide, trip))
  similar = trips.filter(trip => conditions.was_run_by(guide, trip) and conditions.is_similar(trip))
  as_trainee = similar.count(trip => conditions.is_recent(trip) and not is_in_charge(guide, trip))
  too_old = similar.count(trip => not conditions.is_recent(trip))
  prove identical(similar, trips.filter(trip => is_similar_run(trip, guide, conditions)))
  prove every trip in similar { is_similar_run(trip, guide, conditions) }
  prove as_trainee == similar.count(trip => is_training(trip, guide, conditions))
  prove too_old == similar.count(trip => has_lapsed(trip, guide, conditions))
  prove as_trainee == trips.count(trip => is_training(trip, guide, conditions))
  prove too_old == trips.count(trip => has_lapsed(trip, guide, conditions))
  standing: Standing = if qualifying >= conditions.stretch.policy.trips_needed {
    :current
  } else if trips.any(trip => conditions.was_run_by(guide, trip)) {
    :learning
  } else {
    :newcomer
  }

  last_similar = similar.map(trip => trip.date).max()
  Experience { guide, standing, qualifying, as_trainee, too_old, last_similar }
}

spec fn is_current(trips: [Trip], guide: Guide, conditions: Conditions) -> Bool {
  trips.count(trip => is_experience(trip, guide, conditions))
    >= conditions.stretch.policy.trips_needed
}

spec fn has_run(trips: [Trip], guide: Guide, rapid: Rapid, conditions: Conditions) -> Bool {
  trips.any(trip => is_experience(trip, guide, conditions) and went_through(trip, rapid))
}

spec fn has_run_as_much(trips: [Trip], guide: Guide, other: Guide, conditions: Conditions) -> Bool {
  every rapid in conditions.stretch.rapids {
    if has_run(trips, other, rapid, conditions) { has_run(trips, guide, rapid, conditions) }
  }
}

// Whether a guide ran every rapid that any current guide did, on the trips that count.
spec fn has_run_all(trips: [Trip], guide: Guide, guides: [Guide], conditions: Conditions) -> Bool {
  every other in guides {
    if other.is_active and is_current(trips, other, conditions) {
      has_run_as_much(trips, guide, other, conditions)
    }
  }
}

spec fn standing_of(trips: [Trip], guide: Guide, conditions: Conditions) -> Standing {
  if is_current(trips, guide, conditions) { return :current }
  if trips.any(trip => is_own_run(trip, guide, conditions)) { :learning } else { :newcomer }
}

// Whether all that the record says of its guide is what the trips show.
spec fn is_true_record(record: Experience, trips: [Trip], conditions: Conditions) -> Bool {
  guide = record.guide
  record.standing == standing_of(trips, guide, conditions)
    and record.qualifying == trips.count(trip => is_experience(trip, guide, conditions))
    and record.as_trainee == trips.count(trip => is_training(trip, guide, conditions))
    and record.too_old == trips.count(trip => has_lapsed(trip, guide, conditions))
    and record.last_similar
      == trips.filter(trip => is_similar_run(trip, guide, conditions)).map(trip => trip.date).max()
}

spec fn rank(record: Experience) -> (Int, Int, Int) {
  (record.qualifying, record.as_trainee, record.too_old)
}

// Whether the list has a true record of each active guide of this standing, once, and no others.
// Those with the most experience of this water have to be first.
spec fn is_roll_of(
  standing: Standing,
  listed: [Experience],
  trips: [Trip],
  guides: [Guide],
  conditions: Conditions,
) -> Bool {
  due = guides.filter(
    guide => guide.is_active and standing_of(trips, guide, conditions) == standing
  )
  is_permutation(listed.map(record => record.guide), due)
    and listed.all(record => is_true_record(record, trips, conditions))
    and every i in 1..listed.size { rank(listed[i - 1]) >= rank(listed[i]) }
}

// The active guides who have one standing. Those with the most experience of this water are first.
pub fn with_standing(
  standing: Standing,
  trips: [Trip],
  guides: [Guide],
  conditions: Conditions,
) -> List<Experience> {
  claim is_roll_of(standing, result, trips, guides, conditions)

  var found = List<Experience>()
  for at, guide in guides {
    invariant identical(
      found.map(record => record.guide),
      guides[..at].filter(it => {
        it.is_active and standing_of(trips, it, conditions) == standing
      }),
    )

    record = experience(trips, guide, conditions)
    if guide.is_active and record.standing == standing { found.push(record) }
  }

  found.sort_by(record => (-record.qualifying, -record.as_trainee, -record.too_old))
  found
}

// The rapids that a guide ran on the trips that count, however the runs went.
fn rapids_run(trips: [Trip], guide: Guide, conditions: Conditions) -> List<Rapid> {
  claim result == conditions.stretch.rapids.filter(it => has_run(trips, guide, it, conditions))

  counted = trips.filter(trip => conditions.qualifies(guide, trip))
  prove every rapid in conditions.stretch.rapids {
    counted.any(trip => trip.outcome_at(rapid.id).is_run)
      == has_run(trips, guide, rapid, conditions)
  }

  conditions.stretch.rapids.filter(rapid => counted.any(trip => trip.outcome_at(rapid.id).is_run))
}

// A rapid that none of the current guides ran isn't held against any of them.
fn mentors_among(current: [Guide], trips: [Trip], conditions: Conditions) -> List<Guide> {
  claim result == current.filter(guide => {
    current.all(other => has_run_as_much(trips, guide, other, conditions))
  })

  runs = current.map(guide => rapids_run(trips, guide, conditions))
  var mentors = List<Guide>()
  for at, guide in current {
    own = runs[at]
    prove every i in 0..current.size {
      runs[i].all(rapid => own.has(rapid)) == has_run_as_much(trips, guide, current[i], conditions)
    }

    if runs.all(run => run.all(rapid => own.has(rapid))) { mentors.push(guide) }
  }

  mentors
}

// A mentor takes one learner at a time, so a learner may have none.
pub data Pairing { learner: Experience, mentor: Guide? }

pub data Crew {
  current: List<Experience>,
  mentors: List<Guide>,
  learners: List<Pairing>,
  newcomers: List<Experience>,
}

pub fn for_conditions(trips: [Trip], guides: [Guide], conditions: Conditions) -> Crew {
  claim is_roll_of(:current, result.current, trips, guides, conditions)
  claim is_roll_of(:learning, result.learners.map(it => it.learner), trips, guides, conditions)
  claim is_roll_of(:newcomer, result.newcomers, trips, guides, conditions)
  claim result.mentors
    == result.current.map(it => it.guide).filter(it => has_run_all(trips, it, guides, conditions))
  claim every place, pairing in result.learners { pairing.mentor == result.mentors.get(place) }

  // Nobody is shown as current who has left, who isn't in the log, or who is short of trips.
  claim every listed in result.current {
    listed.guide.is_active
      and guides.has(listed.guide)
      and is_current(trips, listed.guide, conditions)
  }

  claim every guide in guides {
    if guide.is_active and is_current(trips, guide, conditions) {
      result.current.any(listed => listed.guide == guide)
    }
  }

  claim every pairing in result.learners {
    pairing.learner.guide.is_active and not is_current(trips, pairing.learner.guide, conditions)
  }

  // Nobody is sent to learn from a guide who has left, or who doesn't know this water herself.
  claim every pairing in result.learners {
    if pairing.mentor is some(mentor) { mentor.is_active and is_current(trips, mentor, conditions) }
  }

  // Nor is anyone sent to learn from a guide who has missed a rapid that another could show her.
  claim every pairing in result.learners {
    if pairing.mentor is some(mentor) { has_run_all(trips, mentor, guides, conditions) }
  }

  current = with_standing(:current, trips, guides, conditions)
  candidates = current.map(record => record.guide)
  mentors = mentors_among(candidates, trips, conditions)
  prove every guide in guides {
    if guide.is_active and is_current(trips, guide, conditions) { candidates.has(guide) }
  }

  prove every other in candidates {
    guides.has(other) and other.is_active and is_current(trips, other, conditions)
  }

  prove every guide in candidates {
    candidates.all(other => has_run_as_much(trips, guide, other, conditions))
      == has_run_all(trips, guide, guides, conditions)
  }

  var learners = List<Pairing>()
  for place, learner in with_standing(:learning, trips, guides, conditions) {
    learners.push(Pairing { learner, mentor: mentors.get(place) })
  }

  newcomers = with_standing(:newcomer, trips, guides, conditions)
  Crew { current, mentors, learners, newcomers }
}

// A guide can be current and still have walked round one rapid each time. These are the names of
// the rapids that she didn't run on any trip that counts.
pub fn rapids_missed(trips: [Trip], guide: Guide, conditions: Conditions) -> List<Text> {
  spec missed = conditions.stretch.rapids.filter(it => not has_run(trips, guide, it, conditions))
  claim result == missed.map(rapid => rapid.name)

  run = rapids_run(trips, guide, conditions)
  conditions.stretch.rapids.filter(rapid => not run.has(rapid)).map(rapid => rapid.name)
}

// However many trips there are on other stretches or at other levels, they make nobody current.
pub proof fn other_water_is_no_experience(trips: [Trip], guide: Guide, conditions: Conditions) {
  spec range = conditions.stretch.similar_to(conditions.level)

  require every trip in trips {
    trip.stretch_id != conditions.stretch.id or trip.level < range.low or trip.level > range.high
  }

  claim experience(trips, guide, conditions).standing != :current
}

// Nor do any number of trips that are dated after today.
pub proof fn misdated_trips_are_no_experience(trips: [Trip], guide: Guide, conditions: Conditions) {
  require every trip in trips { trip.is_dated_after(conditions.today) }

  claim experience(trips, guide, conditions).standing == :newcomer
}

// Whether two logs have the same trips, apart from who rode along.
spec fn differ_only_in_rides(trips: [Trip], others: [Trip]) -> Bool {
  trips.size == others.size and every at in 0..trips.size {
    identical(others[at], Trip { ..trips[at], trainee_id: others[at].trainee_id })
  }
}

proof fn rides_leave_experience(
  trips: [Trip],
  others: [Trip],
  guide: Guide,
  conditions: Conditions,
) {
  require differ_only_in_rides(trips, others)

  claim trips.count(trip => is_experience(trip, guide, conditions))
    == others.count(trip => is_experience(trip, guide, conditions))
  claim every rapid in conditions.stretch.rapids {
    has_run(trips, guide, rapid, conditions) == has_run(others, guide, rapid, conditions)
  }

  if trips.size > 0 {
    rides_leave_experience(trips[1..], others[1..], guide, conditions)
  }
}

// Whoever is put aboard or taken off, the same guides are current, and the same ones are mentors.
pub proof fn riding_makes_nobody_current_or_a_mentor(
  trips: [Trip],
  others: [Trip],
  guides: [Guide],
  guide: Guide,
  conditions: Conditions,
) {
  spec before = for_conditions(trips, guides, conditions)
  spec after = for_conditions(others, guides, conditions)

  require differ_only_in_rides(trips, others)

  claim before.current.any(it => it.guide == guide) == after.current.any(it => it.guide == guide)
  claim before.mentors.has(guide) == after.mentors.has(guide)

  rides_leave_experience(trips, others, guide, conditions)
  prove every other in guides {
    is_current(trips, other, conditions) == is_current(others, other, conditions)
      and has_run_as_much(trips, guide, other, conditions)
        == has_run_as_much(others, guide, other, conditions)
  } by {
    rides_leave_experience(trips, others, other, conditions)
  }

  prove has_run_all(trips, guide, guides, conditions)
    == has_run_all(others, guide, guides, conditions)
}

// Whether two trips go under the same headings in a guide's record.
spec fn count_alike(trip: Trip, other: Trip, guide: Guide, conditions: Conditions) -> Bool {
  trip.date == other.date
    and is_own_run(trip, guide, conditions) == is_own_run(other, guide, conditions)
    and is_similar_run(trip, guide, conditions) == is_similar_run(other, guide, conditions)
    and is_experience(trip, guide, conditions) == is_experience(other, guide, conditions)
    and is_training(trip, guide, conditions) == is_training(other, guide, conditions)
}

proof fn alike_trips_make_one_record(
  trips: [Trip],
  others: [Trip],
  guide: Guide,
  conditions: Conditions,
) {
  require trips.size == others.size
  require every at in 0..trips.size { count_alike(trips[at], others[at], guide, conditions) }

  claim trips.any(it => is_own_run(it, guide, conditions))
    == others.any(it => is_own_run(it, guide, conditions))
  claim trips.count(it => is_experience(it, guide, conditions))
    == others.count(it => is_experience(it, guide, conditions))
  claim trips.count(it => is_training(it, guide, conditions))
    == others.count(it => is_training(it, guide, conditions))
  claim trips.count(it => has_lapsed(it, guide, conditions))
    == others.count(it => has_lapsed(it, guide, conditions))
  claim identical(
    trips.filter(it => is_similar_run(it, guide, conditions)).map(it => it.date),
    others.filter(it => is_similar_run(it, guide, conditions)).map(it => it.date),
  )

  if trips.size > 0 {
    alike_trips_make_one_record(trips[1..], others[1..], guide, conditions)
  }
}

// Putting other people aboard, or taking them off, changes nothing in a guide's record.
pub proof fn a_ride_is_credited_to_nobody_else(
  trips: [Trip],
  others: [Trip],
  guide: Guide,
  conditions: Conditions,
) {
  require differ_only_in_rides(trips, others)
  require every at in 0..trips.size {
    (trips[at].trainee_id == guide.id) == (others[at].trainee_id == guide.id)
  }

  claim experience(trips, guide, conditions) == experience(others, guide, conditions)

  alike_trips_make_one_record(trips, others, guide, conditions)
}

// Her record is what it would be if she had logged each of her rides herself, as a trainee.
pub proof fn a_ride_counts_as_her_own_training(
  trips: [Trip],
  logged: [Trip],
  guide: Guide,
  conditions: Conditions,
) {
  require trips.size == logged.size and every at, trip in trips {
    if trip.trainee_id == guide.id and trip.guide_id != guide.id {
      identical(logged[at], Trip { ..trip, guide_id: guide.id, role: :trainee, trainee_id: none })
    } else {
      identical(logged[at], trip)
    }
  }

  claim experience(trips, guide, conditions) == experience(logged, guide, conditions)

  alike_trips_make_one_record(trips, logged, guide, conditions)
}
