// Who has recent experience of a level, and who could train alongside them.
import time { Date }
import ./levels { Level }
import ./logbook { Guide, Stretch, Trip }

// The water that a crew is wanted for.
pub data Conditions { stretch: Stretch, level: Level, today: Date }

fn Conditions.age_of(self, trip: Trip) -> Int { @today.day_number() - trip.date.day_number() }

// A trip that's dated after today hasn't been made, so it isn't recent.
pub fn Conditions.is_recent(self, trip: Trip) -> Bool {
  0 <= @age_of(trip) <= @stretch.policy.recent_days
}

// Whether a guide ran any of this stretch's rapids on this trip, at whatever level.
pub fn Conditions.was_run_by(self, guide: Guide, trip: Trip) -> Bool {
  trip.guide_id == guide.id
    and trip.stretch_id == @stretch.id
    and @age_of(trip) >= 0
    and @stretch.rapids.any(rapid => trip.outcome_at(rapid.id).is_run)
}

pub fn Conditions.is_similar(self, trip: Trip) -> Bool {
  trip.is_on(@stretch, @stretch.similar_to(@level))
}

pub fn Conditions.qualifies(self, guide: Guide, trip: Trip) -> Bool {
  claim result == is_experience(trip, guide, self)

  @was_run_by(guide, trip) and @is_similar(trip) and @is_recent(trip) and trip.role.is_in_charge
}

// The rule in full, without the helpers that the code relies on.
spec fn is_experience(trip: Trip, guide: Guide, conditions: Conditions) -> Bool {
  policy = conditions.stretch.policy
  rise = trip.level.units - conditions.level.units
  age = conditions.today.day_number() - trip.date.day_number()
  trip.guide_id == guide.id
    and trip.stretch_id == conditions.stretch.id
    and -policy.below.units <= rise <= policy.above.units
    and 0 <= age <= policy.recent_days
    and trip.role != :trainee
    and conditions.stretch.rapids.any(rapid => {
      trip.passages.get(rapid.id)?.outcome is some(:clean | :scrappy | :swim | :pin | :flip)
    })
}

pub type Standing =
  | current   // She has enough recent trips in charge of a boat on similar water.
  | learning  // She has run this stretch, but isn't current at this level.
  | newcomer  // She has never run this stretch.

// The three counts are of trips on similar water, and no trip is in more than one of them.
pub data Experience {
  guide: Guide,
  standing: Standing,
  qualifying: Int,
  as_trainee: Int,
  too_old: Int,
  last_similar: Date?,
}

pub fn experience(trips: [Trip], guide: Guide, conditions: Conditions) -> Experience {
  claim result.guide == guide
  claim result.qualifying == trips.count(trip => is_experience(trip, guide, conditions))
  claim (result.standing == :current) == is_current(trips, guide, conditions)

  qualifying = trips.count(trip => conditions.qualifies(guide, trip))
  own = trips.filter(trip => conditions.was_run_by(guide, trip))
  similar = own.filter(trip => conditions.is_similar(trip))
  standing: Standing = if qualifying >= conditions.stretch.policy.trips_needed {
    :current
  } else if own.is_empty() {
    :newcomer
  } else {
    :learning
  }

  Experience {
    guide,
    standing,
    qualifying,
    as_trainee: similar.count(trip => conditions.is_recent(trip) and not trip.role.is_in_charge),
    too_old: similar.count(trip => not conditions.is_recent(trip)),
    last_similar: similar.map(trip => trip.date).max(),
  }
}

spec fn is_current(trips: [Trip], guide: Guide, conditions: Conditions) -> Bool {
  trips.count(trip => is_experience(trip, guide, conditions))
    >= conditions.stretch.policy.trips_needed
}

// The active guides who have one standing. Those with the most experience of this water are first.
pub fn with_standing(
  standing: Standing,
  trips: [Trip],
  guides: [Guide],
  conditions: Conditions,
) -> List<Experience> {
  claim every listed in result { listed.guide.is_active and guides.has(listed.guide) }
  claim every listed in result {
    (standing == :current) == is_current(trips, listed.guide, conditions)
  }

  claim every guide in guides {
    if standing == :current and guide.is_active and is_current(trips, guide, conditions) {
      result.any(listed => listed.guide == guide)
    }
  }

  var found = List<Experience>()
  for guide in guides {
    record = experience(trips, guide, conditions)
    if guide.is_active and record.standing == standing { found.push(record) }
  }

  found.sort_by(record => (-record.qualifying, -record.as_trainee, -record.too_old))
  found
}

// A mentor takes one learner at a time, so a learner may have none.
pub data Pairing { learner: Experience, mentor: Guide? }

pub data Crew { current: List<Experience>, learners: List<Pairing>, newcomers: List<Experience> }

pub fn for_conditions(trips: [Trip], guides: [Guide], conditions: Conditions) -> Crew {
  claim every listed in result.current {
    listed.guide.is_active and is_current(trips, listed.guide, conditions)
  }

  claim every guide in guides {
    if guide.is_active and is_current(trips, guide, conditions) {
      result.current.any(listed => listed.guide == guide)
    }
  }

  // Nobody is sent to learn from a guide who has left, or who doesn't know this water herself.
  claim every pairing in result.learners {
    if pairing.mentor is some(mentor) { mentor.is_active and is_current(trips, mentor, conditions) }
  }

  current = with_standing(:current, trips, guides, conditions)
  var learners = List<Pairing>()
  for place, learner in with_standing(:learning, trips, guides, conditions) {
    learners.push(Pairing { learner, mentor: current.get(place)?.guide })
  }

  Crew { current, learners, newcomers: with_standing(:newcomer, trips, guides, conditions) }
}

// A guide can be current and still have walked round one rapid each time. These are the names of
// the rapids that she didn't run on any trip that counts.
pub fn rapids_missed(trips: [Trip], guide: Guide, conditions: Conditions) -> List<Text> {
  counted = trips.filter(trip => conditions.qualifies(guide, trip))
  conditions.stretch.rapids
    .filter(rapid => not counted.any(trip => trip.outcome_at(rapid.id).is_run))
    .map(rapid => rapid.name)
}

// However many trips there are on other stretches or at other levels, they make nobody current.
pub proof fn other_water_is_no_experience(trips: [Trip], guide: Guide, conditions: Conditions) {
  spec range = conditions.stretch.similar_to(conditions.level)

  require every trip in trips {
    trip.stretch_id != conditions.stretch.id or trip.level < range.low or trip.level > range.high
  }

  claim experience(trips, guide, conditions).standing != :current
}
