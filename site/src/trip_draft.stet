// A trip that's being filled in. It starts with today's date and reading, and nobody aboard.
// Nothing else has a default, so a field that's overlooked can't go into the log as if it had been
// answered.
import time { Date }
import ./levels { Level }
import ./logbook { Logbook, Outcome, Passage, Rapid, Role, Stretch, Trip }
import ./unfinished { Unfinished }

part correction

pub data Line { rapid: Rapid, outcome: Outcome? = none, note: Text = "" }

pub data Draft {
  id: Text,
  stretch: Stretch,
  guide_id: Text = "",
  date: Date?,
  level: Level?,
  reading_date: Date? = none,  // Until a level is typed, it's the gauge reading of this day.
  role: Role? = none,
  trainee_id: Text? = none,
  lines: List<Line>,
  note: Text = "",
  original: Trip? = none,  // The trip that's being corrected, which may hold more than is shown.
}

pub fn blank(id: Str, stretch: Stretch, today: Date, reading: Level?) -> Draft {
  claim result.lines.map(line => line.rapid) == stretch.rapids
  claim result.role is none and result.lines.all(line => line.outcome is none)
  claim result.trainee_id is none and result.original is none
  claim result.date == today and result.level == reading and result.reading_date == today

  Draft {
    id,
    stretch,
    date: today,
    level: reading,
    reading_date: today,
    lines: stretch.rapids.map(rapid => Line { rapid }),
  }
}

// One day's reading says nothing about another day's trip.
pub fn Draft.follow_date(edit self) {
  claim identical(self, Draft { ..old self, level: @level })
  claim if @reading_date is none or @date is none or @reading_date == @date {
    @level == old @level
  } else {
    @level is none
  }

  if @reading_date is some(read_on) and @date is some(day) and day != read_on { @level = none }
}

pub fn Draft.mark_rest_clean(edit self) {
  // A swim that has been entered is never painted over.
  claim @lines.size == old @lines.size and identical(self, Draft { ..old self, lines: @lines })
  claim every at, line in old @lines {
    @lines[at] == Line { ..line, outcome: line.outcome else :clean }
  }

  for edit line in @lines {
    if line.outcome is none { line.outcome = Outcome.clean }
  }
}

// The log's other trips that may be this same boat. They may as well be other runs that day.
pub fn Draft.repeats(self, trips: [Trip]) -> List<Trip> {
  claim every trip: Trip {
    result.has(trip)
      == (trips.has(trip)
        and trip.id != @id
        and trip.stretch_id == @stretch.id
        and @date == trip.date
        and trip.may_be_boat_of(@guide_id, @trainee_id))
  }

  that_day = trips.filter(trip => trip.stretch_id == @stretch.id and @date == trip.date)
  that_day.filter(trip => trip.id != @id and trip.may_be_boat_of(@guide_id, @trainee_id))
}

// Whether the form's stretch is in the log, with the same unit and all of the form's rapids.
spec fn Draft.fits(self, book: Logbook) -> Bool {
  book.stretches.first_where(it => it.id == @stretch.id) is some(now)
    and now.unit == @stretch.unit
    and @lines.all(line => now.rapids.any(rapid => rapid.id == line.rapid.id))
}

// Whether anyone who's aboard is another of the log's guides, in a boat that isn't a trainee's.
spec fn Draft.may_carry_trainee(self, book: Logbook) -> Bool {
  if @trainee_id is some(id) {
    book.guides.any(guide => guide.id == id) and id != @guide_id and @role != :trainee
  } else {
    true
  }
}

// Whether each rapid has one answer, and the boat reached at least one, shown or not.
spec fn Draft.has_outcomes(self) -> Bool {
  @lines.all(line => line.outcome is not none)
    and (@lines.any(line => line.outcome != :skipped) or @reached_unshown_rapid())
    and every later in 0..@lines.size {
      every earlier in 0..later { @lines[earlier].rapid.id != @lines[later].rapid.id }
    }
}

// Whether these are what was entered for each rapid, and otherwise just what the trip had.
spec fn Draft.was_entered(self, passages: Map<Text, Passage>) -> Bool {
  @lines.all(line => @is_recorded(line, passages)) and every id: Text {
    @lines.any(line => line.rapid.id == id) or passages.get(id) == @original_at(id)
  }
}

spec fn Draft.is_recorded(self, line: Line, passages: Map<Text, Passage>) -> Bool {
  if @is_untouched(line) {
    return passages.get(line.rapid.id) == @original_at(line.rapid.id)
  }

  passages.get(line.rapid.id) is some(passage)
    and line.outcome == passage.outcome
    and passage.note == tidied(line.note, @original_at(line.rapid.id)?.note)
}

pub fn Draft.finish(self, book: Logbook, today: Date) -> Trip fails Unfinished {
  claim succeeds
    == (@fits(book)
      and book.guides.any(guide => guide.id == @guide_id)
      and @date is some(day)
      and day.day_number() <= today.day_number()
      and @level is not none
      and @role is not none
      and @may_carry_trainee(book)
      and @has_outcomes())

  claim if succeeds { result.date.day_number() <= today.day_number() }
  claim if succeeds {
    @date == result.date and @level == result.level and @role == result.role
  }

  claim if succeeds {
    result.stretch_id == @stretch.id
      and result.guide_id == @guide_id
      and result.trainee_id == @trainee_id
  }

  claim if succeeds {
    result.id == @id and result.note == tidied(@note, @original?.note)
  }

  claim if succeeds { @was_entered(result.passages) }

  @check_stretch(book)
  if not book.has_guide(@guide_id) { fail Unfinished { reason: "Choose the guide." } }
  date = @date else fail Unfinished { reason: "Enter the date." }
  if date.day_number() > today.day_number() {
    fail Unfinished { reason: "That date hasn't come yet." }
  }

  level = @level else fail Unfinished { reason: "Enter the gauge level." }
  role = @role else fail Unfinished { reason: "Choose a role." }
  @check_trainee(book)
  passages = @passages()
  Trip {
    id: @id,
    stretch_id: @stretch.id,
    guide_id: @guide_id,
    date,
    level,
    role,
    passages,
    note: tidied(@note, @original?.note),
    trainee_id: @trainee_id,
  }
}

// Another tab may have changed the log since the form was opened.
fn Draft.check_stretch(self, book: Logbook) fails Unfinished {
  now = book.stretches.first_where(it => it.id == @stretch.id)
    else fail Unfinished { reason: "This stretch is no longer in the log." }
  has_rapids = @lines.all(line => now.rapids.any(rapid => rapid.id == line.rapid.id))
  if now.unit != @stretch.unit or not has_rapids {
    fail Unfinished { reason: "This stretch has just been changed. Cancel, and begin again." }
  }
}

fn Draft.check_trainee(self, book: Logbook) fails Unfinished {
  if @trainee_id is some(id) and not book.has_guide(id) {
    fail Unfinished { reason: "The trainee aboard is no longer in the log. Choose again." }
  }

  if @trainee_id == @guide_id {
    fail Unfinished { reason: "The trip's own guide can't also be the trainee aboard." }
  }

  if @trainee_id is not none and @role == :trainee {
    fail Unfinished { reason: "A trip in the role of Trainee can't have a trainee aboard." }
  }
}

fn Draft.passages(self) -> Map<Text, Passage> fails Unfinished {
  claim succeeds == @has_outcomes()
  claim if succeeds { @was_entered(result) }

  var passages = @original?.passages else Map<Text, Passage>()
  for at, line in @lines {
    invariant @lines[..at].all(done => @is_recorded(done, passages))
    invariant every id: Text {
      @lines[..at].any(done => done.rapid.id == id) or passages.get(id) == @original_at(id)
    }

    outcome = line.outcome else fail Unfinished { reason: "Say how {line.rapid.name} went." }

    // Only a damaged stretch has a rapid twice, but then one answer would hide the other.
    if @lines[..at].any(done => done.rapid.id == line.rapid.id) {
      fail Unfinished { reason: "This stretch lists {line.rapid.name} twice." }
    }

    if @is_untouched(line) { continue }
    note = tidied(line.note, @original_at(line.rapid.id)?.note)
    passages[line.rapid.id] = Passage { outcome, note }
  }

  if passages.all((_, passage) => passage.outcome == :skipped) {
    prove if @original is some(trip) {
      every id, passage in trip.passages {
        @lines.any(line => line.rapid.id == id) or passages.get(id) == passage
      }
    }

    fail Unfinished { reason: "A trip has to reach at least one rapid." }
  }

  passages
}
