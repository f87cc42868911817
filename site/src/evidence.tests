import ./testing/fixtures { gorge, trip }

const middle = Range { low: 4, high: 5 }

test "trouble is counted out of the runs made, and a portage isn't a run" {
  trips = [
    trip(4, maw: :flip),
    trip(4.5, maw: :scrappy),
    trip(4.5, maw: :portaged),
    trip(4.5, maw: :skipped),
    trip(5, maw: :swim),
  ]
  expect at_rapid(trips, gorge, "maw", middle).text() == "trouble on 2 of 3 runs"
  expect at_rapid(trips, gorge, "gate", middle).text() == "trouble on 0 of 5 runs"
}

test "other levels and other stretches leave a range unknown" {
  trips = [trip(3.99), trip(5.01), trip(4.5, stretch: "town")]
  expect at_rapid(trips, gorge, "maw", middle) == :unknown
  expect count_trips(trips, gorge, middle) == 0
}

test "a rapid that was only portaged, or was added later, has no clean record" {
  trips = [trip(4.5, maw: :portaged)]
  expect at_rapid(trips, gorge, "maw", middle) == :not_run
  expect at_rapid(trips, gorge, "new", middle) == :not_run
}

expect Tally { trouble: 1, runs: 1 }.text() == "1 of 1 run"
