import ./logbook { Guide }
import ./testing/fixtures { gorge, today, trip }

fn book_with(stretch: Stretch) -> Logbook {
  Logbook { stretches: [stretch], guides: [Guide { id: "ana", name: "Ana" }], trips: [] }
}

test "a trip that's opened and saved again is unchanged" (level: Level, role: Role, maw: Outcome) {
  before = trip(level, maw: maw, role: role, note: "Windy.", maw_note: "Go left.")
  expect from_trip(before, gorge).finish(book_with(gorge), today) == before
}

type Place = gate | maw | gone
type Remark = nothing | plain | padded | blank

table text_of(remark: Remark) -> Str {
  :nothing => ""
  :plain   => "Go left."
  :padded  => " Go left.\n"
  :blank   => " "
}

// A backup can bring any of these, though the form makes only some.
test "a correction changes only what was changed, whatever the trip holds" (
  records: List<(Place, Outcome, Remark)>,
  note: Remark,
  gate: Outcome?,
) {
  passages =
    Map.of(records, it => (Text(it.0.name), Passage { outcome: it.1, note: text_of(it.2) }))
  var made = Trip { ..trip(5, note: text_of(note)), passages }
  var draft = from_trip(made, gorge)
  if gate is some(outcome) and outcome != made.outcome_at("gate") {
    draft.lines[0].outcome = outcome
    made.passages.get_or_insert("gate", Passage { outcome }).outcome = outcome
  }

  if made.passages.any((_, passage) => passage.outcome != :skipped) {
    expect draft.finish(book_with(gorge), today) == made
  } else {
    expect draft.finish(book_with(gorge), today) fails Unfinished { .. }
  }
}

test "a trip isn't saved if its unit or one of its rapids went while it was being filled in" {
  draft = from_trip(trip(5, maw: :flip), gorge)
  expect draft.finish(book_with(Stretch { ..gorge, name: "Canyon" }), today) succeeds
  expect draft.finish(book_with(Stretch { ..gorge, unit: :meters }), today) fails _
  expect draft.finish(book_with(Stretch { ..gorge, rapids: gorge.rapids[..1] }), today) fails _
}

test "a stretch that lists a rapid twice can't have a flip hidden by a clean run" {
  doubled = Stretch { ..gorge, rapids: gorge.rapids + gorge.rapids[1..] }
  var draft = from_trip(trip(5, maw: :flip), doubled)
  draft.lines[2].outcome = Outcome.clean
  expect draft.finish(book_with(doubled), today) fails Unfinished {
    reason: "This stretch lists Maw twice.",
  }
}

test "a trainee aboard is another of the log's guides, in a boat that isn't a trainee's" {
  (aboard, role) = (each("ana", "cy", "gone"), each(Role.leader, :guide, :trainee))
  var book = book_with(gorge)
  book.guides.push(Guide { id: "cy", name: "Cy", is_active: false })
  before = trip(5, role: role, aboard: aboard)
  if aboard == "cy" and role != :trainee {
    expect from_trip(before, gorge).finish(book, today) == before
  } else {
    expect from_trip(before, gorge).finish(book, today) fails Unfinished { .. }
  }
}

test "a repeat is on the same stretch and day, and has the guide of one trip in the other" {
  draft = from_trip(trip(5, aboard: "cy"), gorge)
  repeats = [trip(6), trip(6, guide: "cy"), trip(6, guide: "bea", aboard: "ana")].list()
  others = [
    trip(5),
    trip(6, guide: "bea"),
    trip(6, guide: "bea", aboard: "cy"),
    trip(6, days_ago: 2),
    trip(6, guide: "cy", days_ago: 2),
    trip(6, stretch: "town"),
  ].list()
  expect draft.repeats(others + repeats) == repeats
}
