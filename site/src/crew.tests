import ./logbook { Outcome, Role }
import ./testing/fixtures { gorge, today, trip }

// Similar water is 4.5 to 6 ft, and a guide needs two trips in the last 30 days.
const at_five = Conditions { stretch: gorge, level: 5, today }

fn named(id: Str) -> Guide { Guide { id, name: id } }

fn standing_after(second: Trip) -> Standing {
  experience([trip(5), second], named("ana"), at_five).standing
}

test "a hundred trips at low water say nothing about a flood" {
  record = experience(List.filled(100, trip(2)), named("ana"), at_five)
  expect record.standing == :learning and record.qualifying == 0 and record.last_similar is none
}

test "both edges of the range count, and nothing beyond them" {
  expect standing_after(trip(4.5)) == :current and standing_after(trip(4.49)) == :learning
  expect standing_after(trip(6)) == :current and standing_after(trip(6.01)) == :learning
}

test "a trip counts from its own day until it's too old" {
  expect standing_after(trip(5, days_ago: -1)) == :learning
  expect standing_after(trip(5, days_ago: 0)) == :current
  expect standing_after(trip(5, days_ago: 30)) == :current
  expect standing_after(trip(5, days_ago: 31)) == :learning
}

test "a trip has to be her own, on this stretch, in charge and on the water" {
  expect standing_after(trip(5, guide: "bea")) == :learning
  expect standing_after(trip(5, stretch: "town")) == :learning
  expect standing_after(trip(5, role: :trainee)) == :learning
  expect standing_after(trip(5, maw: :skipped, gate: :portaged)) == :learning
  expect standing_after(trip(5, maw: :flip, role: :leader)) == :current
}

test "each similar trip is counted under one heading" {
  trips = [
    trip(5, days_ago: 3),
    trip(5, role: :trainee, days_ago: 2),
    trip(5, role: :trainee, days_ago: 40),
    trip(5, days_ago: 50),
    trip(5, days_ago: -9),
    trip(2),
  ]
  record = experience(trips, named("ana"), at_five)
  expect (record.qualifying, record.as_trainee, record.too_old) == (1, 1, 2)
  expect record.last_similar == today.plus_days(-2)
}

test "the learner who's nearest to current gets the most experienced mentor" {
  guides = ["ana", "bea", "cy", "di", "ed", "flo"].map(id => named(id))
  trips = List.filled(2, trip(5)) + List.filled(3, trip(5, guide: "bea")) + [
    trip(2, guide: "cy"),
    trip(5, guide: "di", role: :trainee),
    trip(5, guide: "ed"),
    trip(5, guide: "flo", stretch: "town"),
  ]
  crew = for_conditions(trips, guides, at_five)
  expect crew.current.map(record => record.guide.id) == ["bea", "ana"]
  pairs = crew.learners.map(pair => "{pair.learner.guide.id} with {pair.mentor?.id else "nobody"}")
  expect pairs == ["ed with bea", "di with ana", "cy with nobody"]
  expect crew.newcomers.map(record => record.guide.id) == ["flo"]
}

test "only the trips that count, of guides who are current, decide who can mentor" {
  guides = [named("ana"), named("bea"), Guide { ..named("gus"), is_active: false }]
  walked = List.filled(2, trip(5, maw: :portaged))
  idle = [
    trip(5, role: :trainee),
    trip(5, days_ago: 31),
    trip(5, days_ago: -1),
    trip(2),
    trip(5, stretch: "town"),
  ].list()
  ran = List.filled(2, trip(5, maw: :flip, guide: "bea"))
  expect for_conditions(walked + idle + ran, guides, at_five).mentors == [named("bea")]
  others = [trip(5, guide: "bea"), trip(5, guide: "gus"), trip(5, guide: "gus")].list()
  expect for_conditions(walked + idle + others, guides, at_five).mentors == [named("ana")]
}

test "a guide who has left is on no list" {
  gone = Guide { ..named("ana"), is_active: false }
  crew = for_conditions([trip(5), trip(5)], [gone], at_five)
  expect crew == Crew { current: [], mentors: [], learners: [], newcomers: [] }
}

test "a rapid that was walked on every trip that counts is pointed out" {
  trips = [trip(5, maw: :portaged), trip(5, maw: :portaged), trip(2), trip(5, days_ago: 99)]
  expect rapids_missed(trips, named("ana"), at_five) == ["Maw"]
}

test "running a rapid as a trainee, or on another stretch, doesn't lift the warning" {
  walked = List.filled(2, trip(5, maw: :portaged))
  for other in [trip(5, role: :trainee), trip(5, stretch: "town"), trip(5, guide: "bea")] {
    expect rapids_missed(walked + [other], named("ana"), at_five) == ["Maw"]
  }

  expect rapids_missed(walked + [trip(5, maw: :flip)], named("ana"), at_five).is_empty()
}

test "a ride counts as if she had logged that trip herself, as a trainee" {
  level: Level = each(4.49, 4.5, 6, 6.01)
  (days_ago, role, outcome) =
    (each(-1, 0, 30, 31), each(Role.leader, :guide), each(Outcome.flip, :portaged))
  ride = trip(level, maw: outcome, gate: :portaged, role: role, days_ago: days_ago, aboard: "cy")
  own = Trip { ..ride, guide_id: "cy", role: :trainee, trainee_id: none }
  expect experience([ride], named("cy"), at_five) == experience([own], named("cy"), at_five)
  for other in [named("ana"), named("bea")] {
    expect experience([ride], other, at_five)
      == experience([Trip { ..ride, trainee_id: none }], other, at_five)
  }
}

test "a hundred rides make nobody current, even with a trip of her own" {
  trips = List.filled(100, trip(5, role: :leader, aboard: "cy")) + [trip(5, guide: "cy")]
  record = experience(trips, named("cy"), at_five)
  expect (record.standing, record.qualifying, record.as_trainee) == (:learning, 1, 100)
}

test "riding through a rapid that she always walks doesn't make a guide a mentor" {
  trips =
    List.filled(2, trip(5, maw: :portaged, guide: "bea")) + List.filled(2, trip(5, aboard: "bea"))
  expect for_conditions(trips, [named("ana"), named("bea")], at_five).mentors == [named("ana")]
  expect rapids_missed(trips, named("bea"), at_five) == ["Maw"]
}

test "a trip that names its own guide as aboard counts for her once" {
  trips = [trip(5, aboard: "ana"), trip(5, role: :trainee, aboard: "ana")]
  record = experience(trips, named("ana"), at_five)
  expect (record.standing, record.qualifying, record.as_trainee) == (:learning, 1, 1)
}
