import ../clusters
import ../crew { Conditions }
import ../notes
import ../testing/fixtures { today }

test "the example has a guide of every standing at its own reading" {
  book = log(today)
  conditions = Conditions { stretch: book.stretches[0], level: reading("gorge") else 0, today }
  found = crew.for_conditions(book.trips, book.guides, conditions)
  expect found.current.map(it => it.guide.id) == ["marisol", "hana", "dev"]
  expect found.learners.map(it => it.learner.guide.id) == ["june", "tomas", "owen", "walt"]
  expect found.newcomers.map(it => it.guide.id) == ["priya"]
}

test "the example has trouble at low and high water, and a level that nobody has run" {
  book = log(today)
  gorge = book.stretches[0]
  rough = clusters.on_stretch(book.trips, gorge).map(it => it.rapid.id)
  expect rough.has("garden") and rough.has("maytag")
  expect not book.trips.any(trip => 7 <= trip.level < 8)
}

test "each of the example's sayings is written once" {
  book = log(today)
  written = book.trips.sum(trip => {
    remarks = book.stretches.sum(stretch => notes.remarks(trip, stretch).size)
    if trip.note.is_empty() { remarks } else { remarks + 1 }
  })

  expect written == sayings.all.size
}
