// A draft that corrects a trip, and how it keeps whatever wasn't changed in the form. All of it
// goes by the draft's `original`, which a new trip doesn't have.
part of trip_draft

pub fn from_trip(trip: Trip, stretch: Stretch) -> Draft {
  claim result.lines.map(line => line.rapid) == stretch.rapids
  claim every line in result.lines { line.outcome == trip.outcome_at(line.rapid.id) }
  claim result.trainee_id == trip.trainee_id and result.original == trip

  Draft {
    id: trip.id,
    stretch,
    guide_id: trip.guide_id,
    date: trip.date,
    level: trip.level,
    role: trip.role,
    trainee_id: trip.trainee_id,
    lines: stretch.rapids.map(rapid => line_for(rapid, trip)),
    note: trip.note,
    original: trip,
  }
}

fn line_for(rapid: Rapid, trip: Trip) -> Line {
  Line {
    rapid,
    outcome: trip.outcome_at(rapid.id),
    note: trip.passages.get(rapid.id)?.note else "",
  }
}

// Such a line leaves the trip's record at its rapid as it was, even if there was none.
fn Draft.is_untouched(self, line: Line) -> Bool {
  @original is some(trip) and line == line_for(line.rapid, trip)
}

fn Draft.original_at(self, rapid_id: Str) -> Passage? { (try @original).passages.get(rapid_id) }

// A note is trimmed only if it was typed in this form.
fn tidied(note: Text, original: Text?) -> Text {
  claim result == if original == note { note[..] } else { note.trim() }

  if original == note { note } else { note.trim() }
}

spec fn Draft.reached_unshown_rapid(self) -> Bool {
  @original is some(trip) and any id, passage in trip.passages {
    passage.outcome != :skipped and not @lines.any(line => line.rapid.id == id)
  }
}

// A correction changes only what was changed in the form. `typed` has what's in the form's fields.
pub proof fn corrections_keep_the_rest(
  before: Trip,
  stretch: Stretch,
  typed: Draft,
  book: Logbook,
  today: Date,
) {
  spec opened = from_trip(before, stretch)
  spec draft = Draft {
    ..opened,
    guide_id: typed.guide_id,
    date: typed.date,
    level: typed.level,
    role: typed.role,
    trainee_id: typed.trainee_id,
    lines: typed.lines,
    note: typed.note,
  }

  claim if draft.finish(book, today) returns after {
    after.id == before.id
      and (draft.guide_id != opened.guide_id or after.guide_id == before.guide_id)
      and (draft.date != opened.date or after.date == before.date)
      and (draft.level != opened.level or after.level == before.level)
      and (draft.role != opened.role or after.role == before.role)
      and (draft.trainee_id != opened.trainee_id or after.trainee_id == before.trainee_id)
      and (draft.note != opened.note or after.note == before.note)
  }

  // This covers a rapid that has no line, as well as one whose line wasn't touched.
  claim if draft.finish(book, today) returns after {
    every id: Text {
      draft.lines.any(line => line.rapid.id == id and not opened.lines.has(line))
        or after.passages.get(id) == before.passages.get(id)
    }
  }
}
