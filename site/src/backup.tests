import ./entries { Entry }
import ./example/example
import ./logbook { Guide, Stretch }
import ./testing/fixtures { gorge, today, trip }

const sound = Logbook {
  stretches: [gorge, Stretch { ..gorge, id: "meadow", name: "Meadow" }],
  guides: [Guide { id: "ana", name: "Ana" }, Guide { id: "bea", name: "Bea" }],
  trips: [trip(5), trip(6, maw: :flip, guide: "bea"), trip(5, stretch: "meadow")],
}

fn refusal(book: Logbook) -> Text {
  _ = parse(write(book)) catch e { return e.reason }
  ""
}

test "a backup reads back as the same log" {
  book = example.log(today)
  expect parse(write(book)) == book
}

test "a backup keeps who was aboard" {
  book = Logbook { ..sound, trips: [trip(5, aboard: "bea"), trip(6)] }
  expect parse(write(book)) == book
}

test "a trip that was saved before there were trainees aboard has nobody" {
  saved = `{"id":"1","stretch_id":"gorge","guide_id":"ana","date":"2027-02-20","level":5,`
    + `"role":"guide","passages":{"gate":{"outcome":"clean","note":""}},"note":""}`
  file = write(Logbook { ..sound, trips: [] }).replace(`"trips":[]`, `"trips":[` + saved + "]")
  expect parse(file).trips.map(it => it.trainee_id else "nobody") == ["nobody"]
}

test "a backup that doesn't hang together is refused" {
  doubled = Stretch { ..gorge, rapids: gorge.rapids + gorge.rapids }
  expect refusal(sound) == ""
  expect refusal(Logbook { ..sound, stretches: [] }).contains("no stretch")
  expect refusal(Logbook { ..sound, stretches: [Stretch { ..gorge, rapids: [] }] })
    .contains("no rapids")
  expect refusal(Logbook { ..sound, trips: [trip(5), trip(5)] }).contains("same id")
  expect refusal(Logbook { ..sound, stretches: [doubled] }).contains("same id")
  expect refusal(Logbook { ..sound, stretches: [gorge, gorge] }).contains("same id")
  expect refusal(Logbook { ..sound, guides: sound.guides + sound.guides }).contains("same id")
}

test "a trip has a loose end if its guide, trainee, stretch or a rapid that it reached is missing" {
  book = Logbook { ..sound, stretches: [Stretch { ..gorge, rapids: gorge.rapids[..1] }] }
  expect not has_loose_end(trip(5, maw: :skipped), book)
  expect has_loose_end(trip(5, maw: :skipped, guide: "zed"), book)
  expect not has_loose_end(trip(5, maw: :skipped, aboard: "bea"), book)
  expect has_loose_end(trip(5, maw: :skipped, aboard: "zed"), book)
  expect has_loose_end(trip(5, maw: :skipped, stretch: "flats"), book)
  expect has_loose_end(trip(5, maw: :portaged), book)
}

// Each of the log's records is stored by itself, so any of them might be missing.
test "whatever is left of a log, its backup reads back if it has a stretch" {
  lost = each(0..128)  // There's a bit for each of the seven records.
  var kept = Map<Text, Entry>()
  for at, entry in entries.from_logbook(sound) {
    if (lost >> at) & 1 == 0 { kept[entry.key()] = entry }
  }

  book = entries.to_logbook(kept)
  if book.stretches.is_empty() {
    expect refusal(book).contains("no stretch")
  } else {
    expect refusal(book) == "" and parse(write(book)) == book
  }
}
