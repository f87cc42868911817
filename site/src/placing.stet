// Another log's trips in our terms, or the reason why one can't be put in them.
part of matching

pub data Misfit { reason: Text }

// One of the file's trips, as it would be saved here.
pub fn Matching.place(self, trip: Trip) -> Trip fails Misfit {
  claim succeeds == @can_place(trip)
  claim if succeeds { @is_faithful(trip, result) }

  link = look_up(@links, trip.stretch_id, :stretch)
  if link.theirs.unit != link.ours.unit {
    (theirs, ours) = (link.theirs.unit.label.lower_ascii(), link.ours.unit.label.lower_ascii())
    fail Misfit {
      reason: "{link.ours.name} is in {ours} here, but in {theirs} in the file. "
        + "Levels are never converted.",
    }
  }

  guide = look_up(@guides, trip.guide_id, :guide)
  Trip {
    ..trip,
    stretch_id: link.ours.id,
    guide_id: guide.id,
    trainee_id: @trainee_id(trip, guide),
    passages: link.passages(trip),
  }
}

// The id here of whoever rode along. `guide` is the match of the trip's own guide.
fn Matching.trainee_id(self, trip: Trip, guide: Guide) -> Text? fails Misfit {
  trainee = look_up(@guides, trip.trainee_id else return none, :trainee)
  if trainee.id == guide.id {
    fail Misfit { reason: "The guide and the trainee aboard both match {guide.name}." }
  }

  trainee.id
}

// A rapid that was skipped without a note is left out, so it doesn't have to be here.
fn Link.passages(self, trip: Trip) -> Map<Text, Passage> fails Misfit {
  claim succeeds == @has_rapids_for(trip)
  claim if succeeds { @carries(trip, result) }

  var passages = Map<Text, Passage>()
  for id, passage in trip.passages {
    invariant every done, said in trip.passages {
      if not _rest.has(done) and is_needed(said) {
        here_as(@rapids, done) is some(it) and passages.get(it.id) == said
      }
    }

    invariant every our_id, _ in passages {
      any done, said in trip.passages {
        not _rest.has(done) and is_needed(said) and here_as(@rapids, done)?.id == our_id
      }
    }

    if not trip.has_record_at(id) { continue }
    rapid = look_up(@rapids, id, :rapid(@ours.name))
    passages[rapid.id] = passage
  }

  passages
}

// What a trip needs a record for.
type Need = stretch | guide | trainee | rapid(stretch_name: Str)

// How a reason speaks of that record, and of its kind.
fn Need.words(self) -> (Text, Text) {
  match self {
    :stretch => ("The stretch", "stretch")
    :guide => ("The guide", "guide")
    :trainee => ("The trainee aboard", "guide")
    :rapid(stretch_name) => ("A rapid on {stretch_name}", "rapid on {stretch_name}")
  }
}

fn look_up<T>(matches: Matches<T>, id: Str, need: Need) -> read T fails Misfit {
  match matches.get(id) {
    some(:matched(record)) => record
    some(:unmatched(name)) => fail Misfit {
      reason: "The name {name} could mean more than one {need.words().1}. "
        + "Rename {name} here, and add again.",
    }
    none => fail Misfit { reason: "{need.words().0} is missing from the file." }
  }
}

// This says again which rapids a trip needs, without the helper that the code relies on.
pub spec fn is_needed(passage: Passage) -> Bool {
  passage.outcome != :skipped or not passage.note.is_blank()
}

// What the file's record of this id is here, unless it's unmatched or missing.
spec fn here_as<T: Copy>(matches: Matches<T>, id: Str) -> T? {
  if matches.get(id) is some(:matched(record)) { record } else { none }
}

pub spec fn Matching.can_place(self, trip: Trip) -> Bool {
  here_as(@links, trip.stretch_id) is some(link)
    and link.theirs.unit == link.ours.unit
    and here_as(@guides, trip.guide_id) is some(guide)
    and @has_trainee_for(trip, guide)
    and link.has_rapids_for(trip)
}

spec fn Matching.has_trainee_for(self, trip: Trip, guide: Guide) -> Bool {
  id = trip.trainee_id else return true
  here_as(@guides, id) is some(trainee) and trainee.id != guide.id
}

spec fn Link.has_rapids_for(self, trip: Trip) -> Bool {
  every id, passage in trip.passages { not is_needed(passage) or here_as(@rapids, id) is not none }
}

// Whether `placed` says just what the file's trip does, in the same unit.
pub spec fn Matching.is_faithful(self, trip: Trip, placed: Trip) -> Bool {
  placed.id == trip.id
    and placed.date == trip.date
    and placed.level == trip.level
    and placed.role == trip.role
    and placed.note == trip.note
    and here_as(@guides, trip.guide_id)?.id == placed.guide_id
    and match trip.trainee_id {
      some(id) => here_as(@guides, id) is some(trainee) and placed.trainee_id == trainee.id
      none => placed.trainee_id is none
    }
    and here_as(@links, trip.stretch_id) is some(link)
    and link.ours.id == placed.stretch_id
    and link.ours.unit == link.theirs.unit
    and link.carries(trip, placed.passages)
}

// Whether each outcome and note is at its own rapid, with none added.
spec fn Link.carries(self, trip: Trip, passages: Map<Text, Passage>) -> Bool {
  (every id, passage in trip.passages {
    if is_needed(passage) {
      here_as(@rapids, id) is some(rapid) and passages.get(rapid.id) == passage
    }
  })
    and every our_id, _ in passages {
      any id, passage in trip.passages { is_needed(passage) and here_as(@rapids, id)?.id == our_id }
    }
}
