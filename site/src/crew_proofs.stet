// What can never make a guide current, and what a ride counts for. None of this is built into the
// page.
part of crew

// However many trips there are on other stretches or at other levels, they make nobody current.
pub proof fn other_water_is_no_experience(trips: [Trip], guide: Guide, conditions: Conditions) {
  spec range = conditions.stretch.similar_to(conditions.level)

  require every trip in trips {
    trip.stretch_id != conditions.stretch.id or trip.level < range.low or trip.level > range.high
  }

  claim experience(trips, guide, conditions).standing != :current
}

// Nor do any number of trips that are dated after today.
pub proof fn misdated_trips_are_no_experience(trips: [Trip], guide: Guide, conditions: Conditions) {
  require every trip in trips { trip.is_dated_after(conditions.today) }

  claim experience(trips, guide, conditions).standing == :newcomer
}

// Whether two logs have the same trips, apart from who rode along.
spec fn differ_only_in_rides(trips: [Trip], others: [Trip]) -> Bool {
  trips.size == others.size and every at in 0..trips.size {
    identical(others[at], Trip { ..trips[at], trainee_id: others[at].trainee_id })
  }
}

proof fn rides_leave_experience(
  trips: [Trip],
  others: [Trip],
  guide: Guide,
  conditions: Conditions,
) {
  require differ_only_in_rides(trips, others)

  claim trips.count(trip => is_experience(trip, guide, conditions))
    == others.count(trip => is_experience(trip, guide, conditions))
  claim every rapid in conditions.stretch.rapids {
    has_run(trips, guide, rapid, conditions) == has_run(others, guide, rapid, conditions)
  }

  if trips.size > 0 {
    rides_leave_experience(trips[1..], others[1..], guide, conditions)
  }
}

// Whoever is put aboard or taken off, the same guides are current, and the same ones are mentors.
pub proof fn riding_makes_nobody_current_or_a_mentor(
  trips: [Trip],
  others: [Trip],
  guides: [Guide],
  guide: Guide,
  conditions: Conditions,
) {
  spec before = for_conditions(trips, guides, conditions)
  spec after = for_conditions(others, guides, conditions)

  require differ_only_in_rides(trips, others)

  claim before.current.any(it => it.guide == guide) == after.current.any(it => it.guide == guide)
  claim before.mentors.has(guide) == after.mentors.has(guide)

  rides_leave_experience(trips, others, guide, conditions)
  prove every other in guides {
    is_current(trips, other, conditions) == is_current(others, other, conditions)
      and has_run_as_much(trips, guide, other, conditions)
        == has_run_as_much(others, guide, other, conditions)
  } by {
    rides_leave_experience(trips, others, other, conditions)
  }

  prove has_run_all(trips, guide, guides, conditions)
    == has_run_all(others, guide, guides, conditions)
}

// Whether two trips go under the same headings in a guide's record.
spec fn count_alike(trip: Trip, other: Trip, guide: Guide, conditions: Conditions) -> Bool {
  trip.date == other.date
    and was_on_run(trip, guide, conditions) == was_on_run(other, guide, conditions)
    and is_similar_run(trip, guide, conditions) == is_similar_run(other, guide, conditions)
    and is_experience(trip, guide, conditions) == is_experience(other, guide, conditions)
    and is_training(trip, guide, conditions) == is_training(other, guide, conditions)
}

proof fn alike_trips_make_one_record(
  trips: [Trip],
  others: [Trip],
  guide: Guide,
  conditions: Conditions,
) {
  require trips.size == others.size
  require every at in 0..trips.size { count_alike(trips[at], others[at], guide, conditions) }

  claim trips.any(it => was_on_run(it, guide, conditions))
    == others.any(it => was_on_run(it, guide, conditions))
  claim trips.count(it => is_experience(it, guide, conditions))
    == others.count(it => is_experience(it, guide, conditions))
  claim trips.count(it => is_training(it, guide, conditions))
    == others.count(it => is_training(it, guide, conditions))
  claim trips.count(it => has_lapsed(it, guide, conditions))
    == others.count(it => has_lapsed(it, guide, conditions))
  claim identical(
    trips.filter(it => is_similar_run(it, guide, conditions)).map(it => it.date),
    others.filter(it => is_similar_run(it, guide, conditions)).map(it => it.date),
  )

  if trips.size > 0 {
    alike_trips_make_one_record(trips[1..], others[1..], guide, conditions)
  }
}

// Putting other people aboard, or taking them off, changes nothing in a guide's record.
pub proof fn a_ride_is_credited_to_nobody_else(
  trips: [Trip],
  others: [Trip],
  guide: Guide,
  conditions: Conditions,
) {
  require differ_only_in_rides(trips, others)
  require every at in 0..trips.size {
    (trips[at].trainee_id == guide.id) == (others[at].trainee_id == guide.id)
  }

  claim experience(trips, guide, conditions) == experience(others, guide, conditions)

  alike_trips_make_one_record(trips, others, guide, conditions)
}

// Her record is what it would be if she had logged each of her rides herself, as a trainee.
pub proof fn a_ride_counts_as_her_own_training(
  trips: [Trip],
  logged: [Trip],
  guide: Guide,
  conditions: Conditions,
) {
  require trips.size == logged.size and every at, trip in trips {
    if trip.trainee_id == guide.id and trip.guide_id != guide.id {
      identical(logged[at], Trip { ..trip, guide_id: guide.id, role: :trainee, trainee_id: none })
    } else {
      identical(logged[at], trip)
    }
  }

  claim experience(trips, guide, conditions) == experience(logged, guide, conditions)

  alike_trips_make_one_record(trips, logged, guide, conditions)
}
