// How another log's stretches, guides and rapids line up with ours, and its trips in our terms.
import ./logbook { Guide, Logbook, Passage, Rapid, Stretch, Trip, is_same_name }

// One of the file's stretches, and what it is here. A new stretch or rapid stands for itself.
// `rapids` is keyed by the file's ids, and leaves out those that are unmatched.
pub type Link {
  pub readonly theirs: Stretch,
  pub readonly ours: Stretch,
  pub readonly rapids: Map<Text, Rapid>,
}
  // Two rapids that the file keeps apart are never one rapid here.
  claim every id, rapid in @rapids {
    every other_id, other in @rapids { other_id == id or other.id != rapid.id }
  }

// Names are slow to compare, so that's done once for a file, and not for each trip. `guides` is
// keyed by the file's ids. It and `links` leave out what's unmatched.
pub type Matching {
  pub readonly links: List<Link>,
  pub readonly guides: Map<Text, Guide>,
  their_stretches: List<Stretch>,
  their_guides: List<Guide>,
}
  // Nor are two of its guides, or two of its stretches.
  claim every id, guide in @guides {
    every other_id, other in @guides { other_id == id or other.id != guide.id }
  }
  claim every link in @links {
    every other in @links {
      other.theirs.id == link.theirs.id or other.ours.id != link.ours.id
    }
  }

pub data Misfit { reason: Text }

// A stretch, a guide or a rapid.
trait Named: Copy + Equal {
  own_id(self) -> Str
  own_name(self) -> Str
}

Stretch is Named {
  fn own_id(self) -> Str { @id }
  fn own_name(self) -> Str { @name }
}

Guide is Named {
  fn own_id(self) -> Str { @id }
  fn own_name(self) -> Str { @name }
}

Rapid is Named {
  fn own_id(self) -> Str { @id }
  fn own_name(self) -> Str { @name }
}

// Whether one of the file's records could be taken for ours of this id: it's its own copy, or else
// it has no copy here, and has the same name.
fn would_match<T: Named>(record: T, our_id: Str, ours: [T]) -> Bool {
  if ours.any(it => it.own_id() == record.own_id()) { return record.own_id() == our_id }
  ours.any(it => it.own_id() == our_id and is_same_name(it.own_name(), record.own_name()))
}

// Whether another of the file's records could be taken for ours of this id.
fn has_rival<T: Named>(record: T, our_id: Str, theirs: [T], ours: [T]) -> Bool {
  theirs.any(other => other.own_id() != record.own_id() and would_match(other, our_id, ours))
}

// What one of `theirs` is here. A new record stands for itself, and one whose name leaves a doubt
// is unmatched.
fn match_for<T: Named>(record: T, theirs: [T], ours: [T]) -> T? {
  spec fits = ours.filter(it => is_same_name(it.own_name(), record.own_name()))
  claim if ours.any(it => it.own_id() == record.own_id()) {
    result is some(own) and ours.has(own) and own.own_id() == record.own_id()
  } else if fits.is_empty() {
    result == record
  } else if fits.size == 1 and not has_rival(record, fits[0].own_id(), theirs, ours) {
    result == fits[0]
  } else {
    result is none
  }

  if ours.first_where(it => it.own_id() == record.own_id()) is some(own) { return own }
  namesakes = ours.filter(it => is_same_name(it.own_name(), record.own_name()))
  found = namesakes.first() else return record
  if namesakes.size > 1 or has_rival(record, found.own_id(), theirs, ours) { none } else { found }
}

// If two of the file's records have one match, they're the same record.
proof fn matches_are_distinct<T: Named>(theirs: [T], ours: [T]) {
  claim every a in theirs {
    every b in theirs {
      if match_for(a, theirs, ours) is some(first) and match_for(b, theirs, ours) is some(second) {
        a.own_id() == b.own_id() or first.own_id() != second.own_id()
      }
    }
  }
}

// Whether `matches` has just those of the file's records that have a match, each tied to it.
spec fn are_matches<T: Named>(matches: Map<Text, T>, theirs: [T], ours: [T]) -> Bool {
  theirs.all(it => match_for(it, theirs, ours) is none or matches.has(it.own_id()))
    and every id, found in matches {
      theirs.any(it => it.own_id() == id and match_for(it, theirs, ours) == found)
    }
}

fn match_all<T: Named>(theirs: [T], ours: [T]) -> Map<Text, T> {
  claim are_matches(result, theirs, ours)
  claim every id, found in result {
    every other_id, other in result { other_id == id or other.own_id() != found.own_id() }
  }

  proof matches_are_distinct(theirs, ours)
  var matches = Map<Text, T>()
  for record in theirs {
    if match_for(record, theirs, ours) is some(found) { matches[record.own_id()] = found }
  }

  matches
}

// Whether each of the file's records is tied to its match here, unless it's unmatched.
pub spec fn Matching.is_between(self, here: Logbook, file: Logbook) -> Bool {
  are_matches(@guides, file.guides, here.guides)
    and file.stretches.all(it => {
      match_for(it, file.stretches, here.stretches) is none or @links.any(link => link.theirs == it)
    })
    and @links.all(link => {
      file.stretches.has(link.theirs)
        and match_for(link.theirs, file.stretches, here.stretches) == link.ours
        and are_matches(link.rapids, link.theirs.rapids, link.ours.rapids)
    })
}

pub fn between(here: Logbook, file: Logbook) -> Matching {
  claim result.is_between(here, file)

  proof matches_are_distinct(file.stretches, here.stretches)
  links = file.stretches.filter_map(theirs => {
    ours = try match_for(theirs, file.stretches, here.stretches)
    Link { theirs, ours, rapids: match_all(theirs.rapids, ours.rapids) }
  })

  Matching {
    links,
    guides: match_all(file.guides, here.guides),
    their_stretches: file.stretches,
    their_guides: file.guides,
  }
}

// Why a trip can't have the record of this id. The file lacks it, or else it's unmatched.
fn misfit<T: Named>(id: Str, theirs: [T], subject: Str, kind: Str) -> Misfit {
  record = theirs.first_where(it => it.own_id() == id)
    else return Misfit { reason: "{subject} is missing from the file." }
  name = record.own_name()
  Misfit {
    reason: "The name {name} could mean more than one {kind}. Rename {name} here, and add again.",
  }
}

// This says again which rapids a trip needs, without the helper that the code relies on.
pub spec fn is_needed(passage: Passage) -> Bool {
  passage.outcome != :skipped or not passage.note.is_blank()
}

pub spec fn Matching.can_place(self, trip: Trip) -> Bool {
  @links.first_where(it => it.theirs.id == trip.stretch_id) is some(link)
    and link.theirs.unit == link.ours.unit
    and @guides.has(trip.guide_id)
    and @has_trainee_for(trip)
    and link.has_rapids_for(trip)
}

spec fn Matching.has_trainee_for(self, trip: Trip) -> Bool {
  if trip.trainee_id is some(id) {
    @guides.has(id) and @guides.get(id)?.id != @guides.get(trip.guide_id)?.id
  } else {
    true
  }
}

spec fn Link.has_rapids_for(self, trip: Trip) -> Bool {
  every id, passage in trip.passages { not is_needed(passage) or @rapids.has(id) }
}

// Whether `placed` says just what the file's trip does, in the same unit.
pub spec fn Matching.is_faithful(self, trip: Trip, placed: Trip) -> Bool {
  placed.id == trip.id
    and placed.date == trip.date
    and placed.level == trip.level
    and placed.role == trip.role
    and placed.note == trip.note
    and @guides.get(trip.guide_id)?.id == placed.guide_id
    and match trip.trainee_id {
      some(id) => @guides.get(id) is some(trainee) and placed.trainee_id == trainee.id
      none => placed.trainee_id is none
    }
    and @links.first_where(it => it.theirs.id == trip.stretch_id) is some(link)
    and link.ours.id == placed.stretch_id
    and link.ours.unit == link.theirs.unit
    and link.carries(trip, placed.passages)
}

// Whether each outcome and note is at its own rapid, with none added.
spec fn Link.carries(self, trip: Trip, passages: Map<Text, Passage>) -> Bool {
  (every id, passage in trip.passages {
    if is_needed(passage) {
      @rapids.get(id) is some(rapid) and passages.get(rapid.id) == passage
    }
  })
    and every our_id, _ in passages {
      any id, passage in trip.passages { is_needed(passage) and @rapids.get(id)?.id == our_id }
    }
}

// One of the file's trips, as it would be saved here.
pub fn Matching.place(self, trip: Trip) -> Trip fails Misfit {
  claim succeeds == @can_place(trip)
  claim if succeeds { @is_faithful(trip, result) }

  link = @links.first_where(it => it.theirs.id == trip.stretch_id)
    else fail misfit(trip.stretch_id, @their_stretches, "The stretch", "stretch")
  if link.theirs.unit != link.ours.unit {
    (theirs, ours) = (link.theirs.unit.label.lower_ascii(), link.ours.unit.label.lower_ascii())
    fail Misfit {
      reason: "{link.ours.name} is in {ours} here, but in {theirs} in the file. "
        + "Levels are never converted.",
    }
  }

  guide =
    @guides.get(trip.guide_id) else fail misfit(trip.guide_id, @their_guides, "The guide", "guide")
  Trip {
    ..trip,
    stretch_id: link.ours.id,
    guide_id: guide.id,
    trainee_id: @trainee_id(trip, guide),
    passages: link.passages(trip),
  }
}

// The id here of whoever rode along. `guide` is the match of the trip's own guide.
fn Matching.trainee_id(self, trip: Trip, guide: Guide) -> Text? fails Misfit {
  id = trip.trainee_id else return none
  trainee = @guides.get(id) else fail misfit(id, @their_guides, "The trainee aboard", "guide")
  if trainee.id == guide.id {
    fail Misfit { reason: "The guide and the trainee aboard both match {guide.name}." }
  }

  trainee.id
}

// A rapid that was skipped without a note is left out, so it doesn't have to be here.
fn Link.passages(self, trip: Trip) -> Map<Text, Passage> fails Misfit {
  claim succeeds == @has_rapids_for(trip)
  claim if succeeds { @carries(trip, result) }

  var passages = Map<Text, Passage>()
  for id, passage in trip.passages {
    invariant every done, said in trip.passages {
      if not _rest.has(done) and is_needed(said) {
        @rapids.get(done) is some(it) and passages.get(it.id) == said
      }
    }

    invariant every our_id, _ in passages {
      any done, said in trip.passages {
        not _rest.has(done) and is_needed(said) and @rapids.get(done)?.id == our_id
      }
    }

    if not trip.has_record_at(id) { continue }
    rapid = @rapids.get(id)
      else fail misfit(id, @theirs.rapids, "A rapid on {@ours.name}", "rapid on {@ours.name}")
    passages[rapid.id] = passage
  }

  passages
}
