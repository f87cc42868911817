import ./testing/fixtures { gorge, trip }

test "a level is known only if its range and its own band both have a trip" {
  expect of_level(5, [trip(5.99), trip(4.5), trip(6.01)], gorge) == :known(2)
  expect of_level(5.9, [trip(5)], gorge) == :no_similar_trips
  expect of_level(5, [trip(4.99), trip(6)], gorge) == :empty_band(Range { low: 5, high: 5.99 })
}

test "an empty log knows no level, and nor does another stretch's" (level: Level) {
  expect of_level(level, [], gorge) == :no_similar_trips
  expect of_level(level, [trip(level, stretch: "town")], gorge) == :no_similar_trips
}
