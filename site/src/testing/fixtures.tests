// Small records for tests to build on.
import time { Date }
import ../levels { Level }
import ../logbook { Outcome, Passage, Policy, Rapid, Role, Stretch, Trip }

// This is the day on which a page test's clock starts.
pub const today = Date { year: 2027, month: 3, day: 1 }

pub const gorge = Stretch {
  id: "gorge",
  name: "Gorge",
  unit: :feet,
  band_height: 1,
  policy: Policy { below: 0.5, above: 1, recent_days: 30, trips_needed: 2 },
  rapids: [
    Rapid { id: "gate", name: "Gate", grade: :three },
    Rapid { id: "maw", name: "Maw", grade: :four },
  ],
}

// A trip on which Gate went cleanly, unless it's told otherwise.
pub fn trip(
  level: Level,
  maw: Outcome = :clean,
  gate: Outcome = :clean,
  guide: Str = "ana",
  role: Role = :guide,
  days_ago: Int = 1,
  stretch: Str = "gorge",
  note: Str = "",
  maw_note: Str = "",
  aboard: Text? = none,
) -> Trip {
  var passages = Map<Text, Passage>()
  passages["gate"] = Passage { outcome: gate }
  passages["maw"] = Passage { outcome: maw, note: maw_note }
  date = today.plus_days(-days_ago) else panic("that's not a date")
  id = "{stretch}-{guide}-{date}-{level}"
  Trip {
    id,
    stretch_id: stretch,
    guide_id: guide,
    date,
    level,
    role,
    passages,
    note,
    trainee_id: aboard,
  }
}
