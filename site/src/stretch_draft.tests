import ./logbook { Outcome, Trip }
import ./testing/fixtures { gorge, trip }

fn book_with(trips: List<Trip>) -> Logbook { Logbook { stretches: [gorge], guides: [], trips } }

test "a stretch that's opened and saved again is unchanged" (
  unit: Unit,
  band_height: BandHeight,
  policy: Policy,
) {
  stretch = Stretch { ..gorge, unit, band_height, policy }
  book = Logbook { stretches: [stretch], guides: [], trips: [trip(5)] }
  expect from_stretch(stretch).finish(book) == stretch
}

test "a rapid can be removed only if every boat skipped it" (maw: Outcome) {
  var draft = from_stretch(gorge)
  draft.lines.truncate(1)
  book = book_with([trip(5, maw: maw), trip(5, stretch: "town")])
  if maw == :skipped {
    expect draft.finish(book).rapids == gorge.rapids[..1]
  } else {
    expect draft.finish(book) fails Unfinished {
      reason: "Maw has trips on record, so it has to stay.",
    }
  }
}

test "two rapids can't share a name" {
  var draft = from_stretch(gorge)
  draft.lines[1].name = " gate "
  expect draft.finish(book_with([])) fails Unfinished { reason: "Two rapids are called gate." }
}

test "a stretch's or a rapid's name is taken however its accents were typed" {
  var draft = from_stretch(gorge)
  draft.lines[0].name = "Écluse"
  draft.lines[1].name = "e\u{301}cluse"
  expect draft.finish(book_with([])) fails _

  other = Stretch { ..gorge, id: "other", name: "Cañón" }
  book = Logbook { stretches: [other], guides: [], trips: [] }
  expect Draft { ..from_stretch(gorge), name: "CAÑÓN" }.finish(book) fails Unfinished {
    reason: "There's already a stretch of that name.",
  }
}
