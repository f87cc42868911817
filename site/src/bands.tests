import ./testing/fixtures { gorge, trip }

fn labels(trips: [Trip]) -> List<Text> { cut(trips, gorge).map(band => label(band, gorge)) }

test "a level on an edge is in the band above, and a gap is one band" {
  expect labels([trip(6), trip(2.99), trip(2)])
    == ["Under 2 ft", "2–3 ft", "3–6 ft", "6–7 ft", "7 ft and up"]
}

test "a level below the gauge's zero has its own band" {
  expect labels([trip(-0.2), trip(0.2)]) == ["Under -1 ft", "-1–0 ft", "0–1 ft", "1 ft and up"]
}

test "a stretch with no trips of its own is one band" {
  expect labels([trip(5, stretch: "town")]) == ["Any level"]
}

test "the bands that have trips start at whole multiples of the height" (logged: List<Level>) {
  trips = logged.map(level => trip(level))
  bands = cut(trips, gorge)
  for level in logged {
    holders = bands.filter(band => band.has(level))
    expect holders.size == 1 and holders[0].low.units % 100 == 0
  }

  expect bands.size <= 2 * logged.size + 1
}
