// The rules of experience in full, for the claims in crew.stet. They use none of the helpers that
// the code relies on, so that one slip can't change both.
part of crew

spec fn age(trip: Trip, conditions: Conditions) -> Int {
  conditions.today.day_number() - trip.date.day_number()
}

spec fn went_through(trip: Trip, rapid: Rapid) -> Bool {
  trip.passages.get(rapid.id)?.outcome is some(:clean | :scrappy | :swim | :pin | :flip)
}

// Whether she went down this stretch on this trip, as its guide or as the trainee aboard.
spec fn was_on_run(trip: Trip, guide: Guide, conditions: Conditions) -> Bool {
  (trip.guide_id == guide.id or trip.trainee_id == guide.id)
    and trip.stretch_id == conditions.stretch.id
    and age(trip, conditions) >= 0
    and conditions.stretch.rapids.any(rapid => went_through(trip, rapid))
}

spec fn is_similar_run(trip: Trip, guide: Guide, conditions: Conditions) -> Bool {
  policy = conditions.stretch.policy
  rise = trip.level.units - conditions.level.units
  was_on_run(trip, guide, conditions) and -policy.below.units <= rise <= policy.above.units
}

spec fn is_experience(trip: Trip, guide: Guide, conditions: Conditions) -> Bool {
  is_similar_run(trip, guide, conditions)
    and age(trip, conditions) <= conditions.stretch.policy.recent_days
    and trip.guide_id == guide.id
    and trip.role != :trainee
}

spec fn is_training(trip: Trip, guide: Guide, conditions: Conditions) -> Bool {
  is_similar_run(trip, guide, conditions)
    and age(trip, conditions) <= conditions.stretch.policy.recent_days
    and (trip.guide_id != guide.id or trip.role == :trainee)
}

spec fn has_lapsed(trip: Trip, guide: Guide, conditions: Conditions) -> Bool {
  is_similar_run(trip, guide, conditions)
    and age(trip, conditions) > conditions.stretch.policy.recent_days
}

spec fn is_current(trips: [Trip], guide: Guide, conditions: Conditions) -> Bool {
  trips.count(trip => is_experience(trip, guide, conditions))
    >= conditions.stretch.policy.trips_needed
}

spec fn has_run(trips: [Trip], guide: Guide, rapid: Rapid, conditions: Conditions) -> Bool {
  trips.any(trip => is_experience(trip, guide, conditions) and went_through(trip, rapid))
}

spec fn has_run_as_much(trips: [Trip], guide: Guide, other: Guide, conditions: Conditions) -> Bool {
  every rapid in conditions.stretch.rapids {
    if has_run(trips, other, rapid, conditions) { has_run(trips, guide, rapid, conditions) }
  }
}

// Whether a guide ran every rapid that any current guide did, on the trips that count.
spec fn has_run_all(trips: [Trip], guide: Guide, guides: [Guide], conditions: Conditions) -> Bool {
  every other in guides {
    if other.is_active and is_current(trips, other, conditions) {
      has_run_as_much(trips, guide, other, conditions)
    }
  }
}

spec fn standing_of(trips: [Trip], guide: Guide, conditions: Conditions) -> Standing {
  if is_current(trips, guide, conditions) { return :current }
  if trips.any(trip => was_on_run(trip, guide, conditions)) { :learning } else { :newcomer }
}

// Whether all that the record says of its guide is what the trips show.
spec fn is_true_record(record: Experience, trips: [Trip], conditions: Conditions) -> Bool {
  guide = record.guide
  record.standing == standing_of(trips, guide, conditions)
    and record.qualifying == trips.count(trip => is_experience(trip, guide, conditions))
    and record.as_trainee == trips.count(trip => is_training(trip, guide, conditions))
    and record.too_old == trips.count(trip => has_lapsed(trip, guide, conditions))
    and record.last_similar
      == trips.filter(trip => is_similar_run(trip, guide, conditions)).map(trip => trip.date).max()
}

spec fn rank(record: Experience) -> (Int, Int, Int) {
  (record.qualifying, record.as_trainee, record.too_old)
}

// Whether the list has a true record of each active guide of this standing, once, and no others.
// Those with the most experience of this water have to be first.
spec fn is_roll_of(
  standing: Standing,
  listed: [Experience],
  trips: [Trip],
  guides: [Guide],
  conditions: Conditions,
) -> Bool {
  due = guides.filter(
    guide => guide.is_active and standing_of(trips, guide, conditions) == standing
  )
  is_permutation(listed.map(record => record.guide), due)
    and listed.all(record => is_true_record(record, trips, conditions))
    and every i in 1..listed.size { rank(listed[i - 1]) >= rank(listed[i]) }
}
