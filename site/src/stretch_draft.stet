// A stretch that's being set up or changed.
import ./levels { Unit }
import ./logbook { BandHeight, Days, Grade, Logbook, Margin, Policy, Rapid, Stretch, TripCount }
import ./notes
import ./unfinished { Unfinished }

// A line that's left without a name isn't a rapid.
pub data Line { key id: Text, name: Text = "", grade: Grade = :three }

pub data Draft {
  id: Text,
  name: Text = "",
  unit: Unit = :feet,
  band_height: BandHeight? = none,
  below: Margin? = none,
  above: Margin? = none,
  recent_days: Days? = 45,
  trips_needed: TripCount? = 3,
  lines: List<Line>,
}

pub fn blank(id: Str, first_rapid_id: Str) -> Draft {
  var draft = Draft { id, lines: [Line { id: first_rapid_id }] }
  draft.choose_unit(:feet)
  draft
}

pub fn from_stretch(stretch: Stretch) -> Draft {
  Draft {
    id: stretch.id,
    name: stretch.name,
    unit: stretch.unit,
    band_height: stretch.band_height,
    below: stretch.policy.below,
    above: stretch.policy.above,
    recent_days: stretch.policy.recent_days,
    trips_needed: stretch.policy.trips_needed,
    lines: stretch.rapids.map(rapid => Line { id: rapid.id, name: rapid.name, grade: rapid.grade }),
  }
}

// Half a foot is a sensible margin, and half a cubic foot isn't, so the amounts start over.
pub fn Draft.choose_unit(edit self, unit: Unit) {
  (band_height, below, above): (BandHeight, Margin, Margin) = match unit {
    :feet => (1, 0.5, 1)
    :meters => (0.25, 0.15, 0.3)
    :cubic_feet => (500, 300, 600)
    :cubic_meters => (10, 8, 15)
  }

  @unit = unit
  @band_height = band_height
  @below = below
  @above = above
}

// Once a trip is logged, its level is in the stretch's unit for good.
pub fn Draft.has_trips(self, book: Logbook) -> Bool {
  book.trips.any(trip => trip.stretch_id == @id)
}

// A rapid that a boat has reached or a guide has written about stays, or that would be lost.
pub fn Draft.has_history(self, rapid_id: Str, book: Logbook) -> Bool {
  claim result == is_on_record(rapid_id, @id, book)

  book.trips.any(trip => trip.stretch_id == @id and trip.has_record_at(rapid_id))
}

// These say again what has to be kept, without the helpers that the code relies on.
spec fn is_on_record(rapid_id: Str, stretch_id: Str, book: Logbook) -> Bool {
  book.trips.any(trip => {
    trip.stretch_id == stretch_id
      and trip.passages.get(rapid_id) is some(passage)
      and (passage.outcome is :clean | :scrappy | :swim | :pin | :flip | :portaged
        or not passage.note.is_blank())
  })
}

spec fn Draft.keeps_history(self, book: Logbook) -> Bool {
  before = book.stretches.first_where(it => it.id == @id) else return true
  (@unit == before.unit or not book.trips.any(trip => trip.stretch_id == @id))
    and before.rapids.all(rapid => {
      not is_on_record(rapid.id, @id, book) or @named().any(line => line.id == rapid.id)
    })
}

spec fn Draft.named(self) -> [Line] { @lines.filter(line => not line.name.trim().is_blank()) }

spec fn are_namesakes(first: Line, second: Line) -> Bool {
  not first.name.trim().is_blank()
    and not second.name.trim().is_blank()
    and logbook.is_same_name(first.name.trim(), second.name.trim())
}

spec fn Draft.has_distinct_rapids(self) -> Bool {
  @lines.any(line => not line.name.trim().is_blank()) and every later in 0..@lines.size {
    every earlier in 0..later { not are_namesakes(@lines[earlier], @lines[later]) }
  }
}

spec fn Draft.was_entered(self, rapids: [Rapid]) -> Bool {
  rapids.size == @named().size and every at, line in @named() {
    rapids[at].id == line.id
      and rapids[at].name == line.name.trim()
      and rapids[at].grade == line.grade
  }
}

pub fn Draft.finish(self, book: Logbook) -> Stretch fails Unfinished {
  claim succeeds
    == (not @name.trim().is_blank()
      and not book.stretches.any(it => it.id != @id and logbook.is_same_name(it.name, @name.trim()))
      and @band_height is not none
      and @below is not none
      and @above is not none
      and @recent_days is not none
      and @trips_needed is not none
      and @has_distinct_rapids()
      and @keeps_history(book))

  claim if succeeds {
    result.id == @id
      and result.name == @name.trim()
      and result.unit == @unit
      and @band_height == result.band_height
      and @was_entered(result.rapids)
  }

  claim if succeeds {
    @below == result.policy.below
      and @above == result.policy.above
      and @recent_days == result.policy.recent_days
      and @trips_needed == result.policy.trips_needed
  }

  // No change to a stretch puts a trip's level in another unit, or hides how a rapid went on it.
  claim if succeeds and book.stretches.first_where(it => it.id == @id) is some(saved) {
    every trip in book.trips {
      if trip.stretch_id == @id {
        result.unit == saved.unit and every rapid in saved.rapids {
          trip.outcome_at(rapid.id) == :skipped or result.rapids.any(it => it.id == rapid.id)
        }
      }
    }
  }

  // Nor does it hide anything that a guide wrote.
  claim if succeeds and book.stretches.first_where(it => it.id == @id) is some(saved) {
    every trip in book.trips {
      every rapid in saved.rapids {
        if trip.stretch_id == @id and notes.is_remarked(trip, rapid) {
          result.rapids.any(it => it.id == rapid.id)
        }
      }
    }
  }

  name = @name.trim()
  if name.is_blank() { fail Unfinished { reason: "Name the stretch." } }
  if book.stretches.any(it => it.id != @id and logbook.is_same_name(it.name, name)) {
    fail Unfinished { reason: "There's already a stretch of that name." }
  }

  band_height = @band_height else fail Unfinished { reason: "Enter the height of a band." }
  stretch = Stretch {
    id: @id,
    name,
    unit: @unit,
    band_height,
    policy: @policy(),
    rapids: @rapids(),
  }

  if book.stretches.first_where(it => it.id == @id) is some(before) {
    @check_history_is_kept(before, stretch, book)
  }

  stretch
}

fn Draft.policy(self) -> Policy fails Unfinished {
  (some(below), some(above), some(recent_days), some(trips_needed)) = (
    @below,
    @above,
    @recent_days,
    @trips_needed,
  ) else fail Unfinished { reason: "Fill in all four numbers for experience." }

  Policy { below, above, recent_days, trips_needed }
}

fn Draft.rapids(self) -> List<Rapid> fails Unfinished {
  claim succeeds == @has_distinct_rapids()
  claim if succeeds { @was_entered(result) }

  var rapids = List<Rapid>()
  for at, line in @lines {
    invariant every done in @lines[..at] {
      done.name.trim().is_blank() or rapids.any(rapid => rapid.name == done.name.trim())
    }

    invariant every later in 0..at {
      every earlier in 0..later { not are_namesakes(@lines[earlier], @lines[later]) }
    }

    name = line.name.trim()
    if name.is_blank() { continue }
    if rapids.any(it => logbook.is_same_name(it.name, name)) {
      fail Unfinished { reason: "Two rapids are called {name}." }
    }

    rapids.push(Rapid { id: line.id, name, grade: line.grade })
  }

  if rapids.is_empty() { fail Unfinished { reason: "Name at least one rapid." } }
  rapids
}

fn Draft.check_history_is_kept(self, before: Stretch, after: Stretch, book: Logbook)
    fails Unfinished {
  if after.unit != before.unit and @has_trips(book) {
    fail Unfinished {
      reason: "Trips here were logged in {before.unit.symbol}, so that can't change.",
    }
  }

  for rapid in before.rapids {
    if @has_history(rapid.id, book) and not after.rapids.any(it => it.id == rapid.id) {
      fail Unfinished { reason: "{rapid.name} has trips on record, so it has to stay." }
    }
  }
}
