import ./logbook { Guide, Passage, Rapid, Stretch }
import ./testing/fixtures { gorge, trip }

const office = Logbook {
  stretches: [gorge, Stretch { ..gorge, id: "meadow", name: "Meadow" }],
  guides: [Guide { id: "ana", name: "Ana" }, Guide { id: "bea", name: "Bea" }],
  trips: [trip(5)],
}

fn groups(trips: List<Trip>, here: Logbook = office) -> Text {
  preview(here, Logbook { ..office, trips }).verdicts.map(it => Text(it.group().name)).join(" ")
}

fn answering(made: Trip, answer: Answer) -> Map<Text, Answer> {
  Map.of([made], it => (it.id, answer))
}

test "a trip goes in the first group that fits" {
  lost = Trip { ..trip(5), guide_id: "gone" }
  expect groups([lost], here: Logbook { ..office, unwanted: [lost.id] }) == "unwanted"
  expect groups([lost]) == "misfit"
  expect groups([trip(5), trip(6)]) == "already_here new"
  expect groups([trip(5, maw: :flip), trip(6)]) == "changed new"
  expect groups([trip(6), trip(7)]) == "repeat repeat"
}

test "a trip with nobody aboard repeats one by the same guide, on the same stretch and day" {
  expect groups([trip(6, guide: "bea"), trip(6, stretch: "meadow"), trip(6, days_ago: 2)])
    == "new new new"
}

test "a ride repeats the trainee's own entry, whichever is here, unless the file has both" {
  (ride, entry) = (trip(5, aboard: "bea"), trip(5, guide: "bea", role: :trainee))
  for (ours, theirs) in [(ride, entry), (entry, ride)] {
    here = Logbook { ..office, trips: [ours] }
    expect groups([theirs], here: here) == "repeat"
    expect groups([theirs, ours], here: here) == "new already_here"
  }
}

test "what the file's own log deleted changes nothing here" {
  file = Logbook { ..office, trips: [], unwanted: [trip(5).id] }
  expect preview(office, file).finish(Map()) == Logbook { stretches: [], guides: [], trips: [] }
}

test "a difference in anything that a trip says makes it changed" {
  ours = trip(5)
  for other in [
    trip(5, stretch: "meadow"),
    trip(5, guide: "bea"),
    trip(5, days_ago: 2),
    trip(5.01),
    trip(5, role: :leader),
    trip(5, aboard: "bea"),
    trip(5, note: "Cold."),
    trip(5, maw_note: "Go left."),
    trip(5, maw: :skipped),
    trip(5, gate: :scrappy),
  ] {
    theirs = Trip { ..other, id: ours.id }
    expect groups([theirs]) == "changed"
    expect groups([ours], here: Logbook { ..office, trips: [theirs] }) == "changed"
  }
}

test "a rapid that's skipped without a note is the same as one with no record" {
  skipped = trip(5, maw: :skipped, maw_note: " ")
  var silent = skipped
  _ = silent.passages.swap_remove("maw")
  expect groups([skipped], here: Logbook { ..office, trips: [silent] }) == "already_here"
  expect groups([silent], here: Logbook { ..office, trips: [skipped] }) == "already_here"
}

test "a changed trip, and the rapid that it needs, come in only if they're chosen" {
  var file = office
  file.stretches[0].rapids.push(Rapid { id: "ledge", name: "Ledge", grade: :two })
  file.trips[0].passages["ledge"] = Passage { outcome: :swim }
  found = preview(office, file)
  for answers in [Map<Text, Answer>(), answering(trip(5), :leave_out)] {
    expect found.finish(answers) == Logbook { stretches: [], guides: [], trips: [] }
    expect found.count_replaced(answers) == 0
  }

  chosen = answering(trip(5), :bring_in)
  expect found.finish(chosen)
    == Logbook { stretches: [file.stretches[0]], guides: [], trips: file.trips }
  expect found.count_replaced(chosen) == 1
}

test "a possible repeat has to be answered, and the same run is remembered" {
  theirs = trip(6)
  found = preview(office, Logbook { ..office, trips: [theirs] })
  expect found.finish(Map()) fails Unfinished { .. }
  expect found.finish(answering(theirs, :bring_in))
    == Logbook { stretches: [], guides: [], trips: [theirs] }
  expect found.finish(answering(theirs, :leave_out))
    == Logbook { stretches: [], guides: [], trips: [], unwanted: [theirs.id] }
}
