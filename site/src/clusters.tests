import ./testing/fixtures { gorge, trip }

fn described(trips: [Trip]) -> List<Text> {
  on_stretch(trips, gorge)
    .map(it => "{it.rapid.name} {bands.label(it.range, gorge)} {it.tally.text()}")
}

test "rough bands that touch are one cluster" {
  trips = [trip(3), trip(4, maw: :swim), trip(4.5), trip(5.2, maw: :flip), trip(6)]
  expect described(trips) == ["Maw 4–6 ft 2 of 3 runs"]
}

test "a cluster doesn't reach across water that nobody has run" {
  trips = List.filled(2, trip(2, maw: :pin)) + List.filled(3, trip(4, maw: :flip))
  expect described(trips) == ["Maw 4–5 ft 3 of 3 runs", "Maw 2–3 ft 2 of 2 runs"]
}

test "it takes two mishaps, and a quarter of the runs" {
  twice = List.filled(2, trip(4, maw: :flip))
  expect described(twice[..1]).is_empty()
  expect described(twice + List.filled(6, trip(4))) == ["Maw 4–5 ft 2 of 8 runs"]
  expect described(twice + List.filled(7, trip(4))).is_empty()
}

test "portages don't water a cluster down" {
  trips = List.filled(2, trip(4, maw: :flip)) + List.filled(20, trip(4, maw: :portaged))
  expect described(trips) == ["Maw 4–5 ft 2 of 2 runs"]
}

test "a cluster stops at a band that was only portaged, or that went well" {
  ends = List.filled(2, trip(2, maw: :pin)) + List.filled(3, trip(4, maw: :flip))
  for middle in [trip(3, maw: :portaged), trip(3)] {
    expect described(ends + [middle]) == ["Maw 4–5 ft 3 of 3 runs", "Maw 2–3 ft 2 of 2 runs"]
  }
}
