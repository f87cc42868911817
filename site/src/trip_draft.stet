// A trip that's being filled in. Nothing that counts as experience or as a run has a default, so a
// field that's overlooked can't go into the log as if it had been answered.
import time { Date }
import ./levels { Level }
import ./logbook { Logbook, Outcome, Passage, Rapid, Role, Stretch, Trip }

pub data Line { rapid: Rapid, outcome: Outcome? = none, note: Text = "" }

pub data Draft {
  id: Text,
  stretch: Stretch,
  guide_id: Text = "",
  date: Date?,
  level: Level?,
  role: Role? = none,
  lines: List<Line>,
  note: Text = "",
}

pub data Unfinished { reason: Text }

pub fn blank(id: Str, stretch: Stretch, today: Date, reading: Level?) -> Draft {
  Draft {
    id,
    stretch,
    date: today,
    level: reading,
    lines: stretch.rapids.map(rapid => Line { rapid }),
  }
}

pub fn from_trip(trip: Trip, stretch: Stretch) -> Draft {
  lines = stretch.rapids.map(rapid => {
    Line {
      rapid,
      outcome: trip.outcome_at(rapid.id),
      note: trip.passages.get(rapid.id)?.note else "",
    }
  })

  Draft {
    id: trip.id,
    stretch,
    guide_id: trip.guide_id,
    date: trip.date,
    level: trip.level,
    role: trip.role,
    lines,
    note: trip.note,
  }
}

pub fn Draft.mark_rest_clean(edit self) {
  for edit line in @lines {
    if line.outcome is none { line.outcome = Outcome.clean }
  }
}

// Whether the log already has another trip by this guide here on this day. She may have run two.
pub fn Draft.is_repeat(self, trips: [Trip]) -> Bool {
  trips.any(trip => {
    trip.id != @id
      and trip.stretch_id == @stretch.id
      and trip.guide_id == @guide_id
      and @date == trip.date
  })
}

pub fn Draft.finish(self, book: Logbook, today: Date) -> Trip fails Unfinished {
  claim if succeeds { result.date.day_number() <= today.day_number() }
  claim if succeeds {
    @date == result.date and @level == result.level and @role == result.role
  }

  claim if succeeds {
    result.stretch_id == @stretch.id and result.guide_id == @guide_id
  }

  @check_stretch(book)
  if not book.guides.any(guide => guide.id == @guide_id) {
    fail Unfinished { reason: "Choose the guide." }
  }

  date = @date else fail Unfinished { reason: "Enter the date." }
  if date.day_number() > today.day_number() {
    fail Unfinished { reason: "That date hasn't come yet." }
  }

  level = @level else fail Unfinished { reason: "Enter the gauge level." }
  role = @role else fail Unfinished { reason: "Choose a role." }
  passages = @passages()
  Trip {
    id: @id,
    stretch_id: @stretch.id,
    guide_id: @guide_id,
    date,
    level,
    role,
    passages,
    note: @note.trim(),
  }
}

// Another tab may have changed the log since the form was opened.
fn Draft.check_stretch(self, book: Logbook) fails Unfinished {
  now = book.stretches.first_where(it => it.id == @stretch.id)
    else fail Unfinished { reason: "This stretch is no longer in the log." }
  has_rapids = @lines.all(line => now.rapids.any(rapid => rapid.id == line.rapid.id))
  if now.unit != @stretch.unit or not has_rapids {
    fail Unfinished { reason: "This stretch has just been changed. Cancel, and begin again." }
  }
}

fn Draft.passages(self) -> Map<Text, Passage> fails Unfinished {
  var passages = Map<Text, Passage>()
  for line in @lines {
    outcome = line.outcome else fail Unfinished { reason: "Say how {line.rapid.name} went." }
    passages[line.rapid.id] = Passage { outcome, note: line.note.trim() }
  }

  if passages.all((_, passage) => passage.outcome == :skipped) {
    fail Unfinished { reason: "A trip has to reach at least one rapid." }
  }

  passages
}
