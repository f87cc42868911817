// Whole logs for page tests, small enough to work out by hand. At a reading of 5 ft, similar water
// is 4.5 to 6 ft, and a guide needs two trips on it in the last 30 days.
import ../entries { Entry }
import ../example/example
import ../logbook { Guide, Logbook, Outcome, Stretch, Trip }
import ./fixtures { gorge, today, trip }

pub fn small_log() -> Logbook {
  var guides = List<Guide>()
  for name in "Ana Bea Cy Dot Eve Flo Gus".words() {
    guides.push(Guide { id: name.lower_ascii(), name, is_active: name != "Gus" })
  }

  Logbook {
    stretches: [gorge, Stretch { ..gorge, id: "meadow", name: "Meadow" }],
    guides,
    trips: [
      trip(5, maw: :flip, days_ago: 2, maw_note: "Go left."),
      trip(6, maw: :swim, role: :leader, days_ago: 30),
      trip(4.5, maw: :portaged, guide: "bea", days_ago: 3),
      trip(5.5, maw: :portaged, gate: :scrappy, guide: "bea", days_ago: 4, note: "Cold and fast."),
      trip(5.2, guide: "cy", role: :trainee, days_ago: 5),
      trip(4.49, maw: :skipped, guide: "cy", days_ago: 6, note: "A little lower."),
      trip(5, maw: :pin, guide: "dot", days_ago: 31),
      trip(2, gate: :pin, guide: "eve", days_ago: 9),
      trip(2.5, gate: :pin, guide: "eve", days_ago: 10),
      trip(2.99, guide: "eve", days_ago: 11),
      trip(5, gate: :flip, guide: "flo", days_ago: 1, stretch: "meadow", note: "Other water."),
      trip(5, guide: "flo", days_ago: 2, stretch: "meadow"),
      trip(5.8, guide: "gus", days_ago: 7),
      trip(5.8, guide: "gus", days_ago: 8),
    ],
  }
}

// At 5 ft, Bea and Ana are current, and Bea has the most trips, but she always walks round Maw.
// Ana's two trips go as they're given here, each as Gate and then Maw.
pub fn portage_log(
  first: (Outcome, Outcome) = (:clean, :flip),
  second: (Outcome, Outcome) = (:clean, :clean),
) -> Logbook {
  walked = List.filled_by(3, i => trip(5, maw: :portaged, guide: "bea", days_ago: 1 + i))
  trips = walked + [
    trip(5, maw: first.1, gate: first.0, days_ago: 1),
    trip(5, maw: second.1, gate: second.0, days_ago: 2),
    trip(5, guide: "cy"),
    trip(2, guide: "dot"),
  ]
  Logbook { ..small_log(), guides: small_log().guides[..4], trips }
}

// On February 20 and 21.
pub const anas_trips: List<Trip> = [trip(5, days_ago: 9), trip(5, days_ago: 8)]

// An office that has Gorge, Ana and Bea.
pub fn office_log(more: List<Trip> = []) -> Logbook {
  Logbook {
    stretches: [gorge],
    guides: [Guide { id: "ana", name: "Ana" }, Guide { id: "bea", name: "Bea" }],
    trips: anas_trips + more,
  }
}

// The office with a third guide, Cy, and just these trips.
pub fn office_of_three(trips: List<Trip> = []) -> Logbook {
  Logbook { ..office_log(), guides: office_log().guides + [Guide { id: "cy", name: "Cy" }], trips }
}

// A phone that was restored from the office has renamed Ana, and added another.
pub fn log_with_two_anas() -> Logbook {
  var file = office_of_three(trips: [
    trip(5, guide: "new-ana", days_ago: 3),
    trip(5, guide: "new-ana", days_ago: 2),
    trip(5, guide: "bea", days_ago: 4),
    trip(5, guide: "bea", aboard: "new-ana"),
  ])
  file.guides[0].name = "Ana Ruiz"
  file.guides.push(Guide { id: "new-ana", name: "Ana" })
  file
}

// One of the example's trips, on Gorge.
pub fn made_up_entry() -> Entry { :trip(example.log(today).trips[0]) }
