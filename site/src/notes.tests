import ./testing/fixtures { gorge, trip }

fn days_notes(trips: [Trip]) -> List<Text> {
  written_in(trips, gorge, gorge.similar_to(5)).map(it => it.note)
}

test "notes come from similar water on the same stretch, newest first, however old" {
  trips = [
    trip(4.5, days_ago: 900, note: "low edge"),
    trip(4.49, note: "too low"),
    trip(6, days_ago: 3, note: "high edge"),
    trip(6.01, note: "too high"),
    trip(5, stretch: "flats", note: "elsewhere"),
  ]
  expect days_notes(trips) == ["high edge", "low edge"]
}

test "a trip is listed for a remark on a rapid alone, but not for blank words" {
  expect days_notes([trip(5, maw_note: "Go left.")]).size == 1
  expect days_notes([trip(5, note: " ", maw_note: " ")]).is_empty()
}

test "a remark says which rapid it's about, and how that went" {
  found = remarks(trip(5, maw: :flip, maw_note: "Go left."), gorge)
  expect found.map(it => (it.rapid.name, it.outcome, it.text)) == [("Maw", :flip, "Go left.")]
}
