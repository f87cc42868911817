// How another log's stretches, guides and rapids line up with ours, and its trips in our terms.
import ./logbook { Guide, Logbook, Passage, Rapid, Stretch, Trip, is_same_name }

// What one of the file's records is here. A new one is matched to itself, and one whose name leaves
// a doubt is unmatched.
pub type Match<T> = matched(T) | unmatched(name: Text)

// This is keyed by the file's ids, so an id that isn't in it is missing from the file.
pub type Matches<T> = Map<Text, Match<T>>

// One of the file's stretches, and what it and its rapids are here.
pub type Link {
  pub readonly theirs: Stretch,
  pub readonly ours: Stretch,
  pub readonly rapids: Matches<Rapid>,
}
  claim every id, _ in @rapids { @theirs.rapids.any(it => it.id == id) }
  // Two rapids that the file keeps apart are never one rapid here.
  claim are_kept_apart(@rapids)

// Names are slow to compare, so that's done once for a file, and not for each trip.
pub type Matching { pub readonly links: Matches<Link>, pub readonly guides: Matches<Guide> }
  // Nor are two of its guides, or two of its stretches.
  claim are_kept_apart(@guides)
  claim every id, first in @links {
    every other_id, second in @links {
      if first is :matched(link) and second is :matched(other) {
        other_id == id or other.ours.id != link.ours.id
      }
    }
  }

pub data Misfit { reason: Text }

// A stretch, a guide or a rapid.
trait Named: Copy + Equal {
  own_id(self) -> Str
  own_name(self) -> Str
}

Stretch is Named {
  fn own_id(self) -> Str { @id }
  fn own_name(self) -> Str { @name }
}

Guide is Named {
  fn own_id(self) -> Str { @id }
  fn own_name(self) -> Str { @name }
}

Rapid is Named {
  fn own_id(self) -> Str { @id }
  fn own_name(self) -> Str { @name }
}

// Whether one of the file's records could be taken for ours of this id: it's its own copy, or else
// it has no copy here, and has the same name.
fn would_match<T: Named>(record: T, our_id: Str, ours: [T]) -> Bool {
  if ours.any(it => it.own_id() == record.own_id()) { return record.own_id() == our_id }
  ours.any(it => it.own_id() == our_id and is_same_name(it.own_name(), record.own_name()))
}

// Whether another of the file's records could be taken for ours of this id.
fn has_rival<T: Named>(record: T, our_id: Str, theirs: [T], ours: [T]) -> Bool {
  theirs.any(other => other.own_id() != record.own_id() and would_match(other, our_id, ours))
}

// What one of `theirs` is here. A new record stands for itself, and one whose name leaves a doubt
// is unmatched.
fn match_for<T: Named>(record: T, theirs: [T], ours: [T]) -> T? {
  spec fits = ours.filter(it => is_same_name(it.own_name(), record.own_name()))
  claim if ours.any(it => it.own_id() == record.own_id()) {
    result is some(own) and ours.has(own) and own.own_id() == record.own_id()
  } else if fits.is_empty() {
    result == record
  } else if fits.size == 1 and not has_rival(record, fits[0].own_id(), theirs, ours) {
    result == fits[0]
  } else {
    result is none
  }

  if ours.first_where(it => it.own_id() == record.own_id()) is some(own) { return own }
  namesakes = ours.filter(it => is_same_name(it.own_name(), record.own_name()))
  found = namesakes.first() else return record
  if namesakes.size > 1 or has_rival(record, found.own_id(), theirs, ours) { none } else { found }
}

// If two of the file's records have one match, they're the same record.
proof fn matches_are_distinct<T: Named>(theirs: [T], ours: [T]) {
  claim every a in theirs {
    every b in theirs {
      if match_for(a, theirs, ours) is some(first) and match_for(b, theirs, ours) is some(second) {
        a.own_id() == b.own_id() or first.own_id() != second.own_id()
      }
    }
  }
}

spec fn are_kept_apart<T: Named>(matches: Matches<T>) -> Bool {
  every id, first in matches {
    every other_id, second in matches {
      if first is :matched(record) and second is :matched(other) {
        other_id == id or other.own_id() != record.own_id()
      }
    }
  }
}

// Whether `matches` has just the file's records, each with what it is here.
spec fn are_matches<T: Named>(matches: Matches<T>, theirs: [T], ours: [T]) -> Bool {
  theirs.all(it => matches.has(it.own_id())) and every id, found in matches {
    theirs.any(it => it.own_id() == id and is_match_for(it, found, theirs, ours))
  }
}

spec fn is_match_for<T: Named>(record: T, found: Match<T>, theirs: [T], ours: [T]) -> Bool {
  match found {
    :matched(it) => match_for(record, theirs, ours) == it
    :unmatched(_) => match_for(record, theirs, ours) is none
  }
}

fn match_all<T: Named>(theirs: [T], ours: [T]) -> Matches<T> {
  claim are_matches(result, theirs, ours) and are_kept_apart(result)

  proof matches_are_distinct(theirs, ours)
  var matches = Map<Text, Match<T>>()
  for at, record in theirs {
    invariant theirs[..at].all(it => matches.has(it.own_id()))

    matches[record.own_id()] = match match_for(record, theirs, ours) {
      some(found) => :matched(found)
      none => :unmatched(record.own_name())
    }
  }

  matches
}

// Whether this is what one of the file's stretches is here, and what each of its rapids is.
spec fn is_link_for(theirs: Stretch, found: Match<Link>, here: Logbook, file: Logbook) -> Bool {
  match found {
    :matched(link) => link.theirs == theirs
      and match_for(theirs, file.stretches, here.stretches) == link.ours
      and are_matches(link.rapids, theirs.rapids, link.ours.rapids)
    :unmatched(_) => match_for(theirs, file.stretches, here.stretches) is none
  }
}

fn link_for(theirs: Stretch, here: Logbook, file: Logbook) -> Match<Link> {
  claim is_link_for(theirs, result, here, file)

  ours = match_for(theirs, file.stretches, here.stretches) else return :unmatched(theirs.name)
  :matched(Link { theirs, ours, rapids: match_all(theirs.rapids, ours.rapids) })
}

// Whether this has just the file's guides and stretches, each with what it is here.
pub spec fn Matching.is_between(self, here: Logbook, file: Logbook) -> Bool {
  are_matches(@guides, file.guides, here.guides)
    and file.stretches.all(it => @links.has(it.id))
    and every id, found in @links {
      file.stretches.any(it => it.id == id and is_link_for(it, found, here, file))
    }
}

pub fn between(here: Logbook, file: Logbook) -> Matching {
  claim result.is_between(here, file)

  proof matches_are_distinct(file.stretches, here.stretches)
  var links = Map<Text, Match<Link>>()
  for theirs in file.stretches {
    invariant every id, found in links {
      file.stretches.any(it => it.id == id and is_link_for(it, found, here, file))
    }

    links[theirs.id] = link_for(theirs, here, file)
  }

  Matching { links, guides: match_all(file.guides, here.guides) }
}

// This says again which rapids a trip needs, without the helper that the code relies on.
pub spec fn is_needed(passage: Passage) -> Bool {
  passage.outcome != :skipped or not passage.note.is_blank()
}

// What the file's record of this id is here, unless it's unmatched or missing.
spec fn here_as<T: Copy>(matches: Matches<T>, id: Str) -> T? {
  if matches.get(id) is some(:matched(record)) { record } else { none }
}

pub spec fn Matching.can_place(self, trip: Trip) -> Bool {
  here_as(@links, trip.stretch_id) is some(link)
    and link.theirs.unit == link.ours.unit
    and here_as(@guides, trip.guide_id) is some(guide)
    and @has_trainee_for(trip, guide)
    and link.has_rapids_for(trip)
}

spec fn Matching.has_trainee_for(self, trip: Trip, guide: Guide) -> Bool {
  id = trip.trainee_id else return true
  here_as(@guides, id) is some(trainee) and trainee.id != guide.id
}

spec fn Link.has_rapids_for(self, trip: Trip) -> Bool {
  every id, passage in trip.passages { not is_needed(passage) or here_as(@rapids, id) is not none }
}

// Whether `placed` says just what the file's trip does, in the same unit.
pub spec fn Matching.is_faithful(self, trip: Trip, placed: Trip) -> Bool {
  placed.id == trip.id
    and placed.date == trip.date
    and placed.level == trip.level
    and placed.role == trip.role
    and placed.note == trip.note
    and here_as(@guides, trip.guide_id)?.id == placed.guide_id
    and match trip.trainee_id {
      some(id) => here_as(@guides, id) is some(trainee) and placed.trainee_id == trainee.id
      none => placed.trainee_id is none
    }
    and here_as(@links, trip.stretch_id) is some(link)
    and link.ours.id == placed.stretch_id
    and link.ours.unit == link.theirs.unit
    and link.carries(trip, placed.passages)
}

// Whether each outcome and note is at its own rapid, with none added.
spec fn Link.carries(self, trip: Trip, passages: Map<Text, Passage>) -> Bool {
  (every id, passage in trip.passages {
    if is_needed(passage) {
      here_as(@rapids, id) is some(rapid) and passages.get(rapid.id) == passage
    }
  })
    and every our_id, _ in passages {
      any id, passage in trip.passages { is_needed(passage) and here_as(@rapids, id)?.id == our_id }
    }
}

// One of the file's trips, as it would be saved here.
pub fn Matching.place(self, trip: Trip) -> Trip fails Misfit {
  claim succeeds == @can_place(trip)
  claim if succeeds { @is_faithful(trip, result) }

  link = look_up(@links, trip.stretch_id, :stretch)
  if link.theirs.unit != link.ours.unit {
    (theirs, ours) = (link.theirs.unit.label.lower_ascii(), link.ours.unit.label.lower_ascii())
    fail Misfit {
      reason: "{link.ours.name} is in {ours} here, but in {theirs} in the file. "
        + "Levels are never converted.",
    }
  }

  guide = look_up(@guides, trip.guide_id, :guide)
  Trip {
    ..trip,
    stretch_id: link.ours.id,
    guide_id: guide.id,
    trainee_id: @trainee_id(trip, guide),
    passages: link.passages(trip),
  }
}

// The id here of whoever rode along. `guide` is the match of the trip's own guide.
fn Matching.trainee_id(self, trip: Trip, guide: Guide) -> Text? fails Misfit {
  trainee = look_up(@guides, trip.trainee_id else return none, :trainee)
  if trainee.id == guide.id {
    fail Misfit { reason: "The guide and the trainee aboard both match {guide.name}." }
  }

  trainee.id
}

// A rapid that was skipped without a note is left out, so it doesn't have to be here.
fn Link.passages(self, trip: Trip) -> Map<Text, Passage> fails Misfit {
  claim succeeds == @has_rapids_for(trip)
  claim if succeeds { @carries(trip, result) }

  var passages = Map<Text, Passage>()
  for id, passage in trip.passages {
    invariant every done, said in trip.passages {
      if not _rest.has(done) and is_needed(said) {
        here_as(@rapids, done) is some(it) and passages.get(it.id) == said
      }
    }

    invariant every our_id, _ in passages {
      any done, said in trip.passages {
        not _rest.has(done) and is_needed(said) and here_as(@rapids, done)?.id == our_id
      }
    }

    if not trip.has_record_at(id) { continue }
    rapid = look_up(@rapids, id, :rapid(@ours.name))
    passages[rapid.id] = passage
  }

  passages
}

// What a trip needs a record for.
type Need = stretch | guide | trainee | rapid(stretch_name: Str)

// How a reason speaks of that record, and of its kind.
fn Need.words(self) -> (Text, Text) {
  match self {
    :stretch => ("The stretch", "stretch")
    :guide => ("The guide", "guide")
    :trainee => ("The trainee aboard", "guide")
    :rapid(stretch_name) => ("A rapid on {stretch_name}", "rapid on {stretch_name}")
  }
}

fn look_up<T>(matches: Matches<T>, id: Str, need: Need) -> read T fails Misfit {
  match matches.get(id) {
    some(:matched(record)) => record
    some(:unmatched(name)) => fail Misfit {
      reason: "The name {name} could mean more than one {need.words().1}. "
        + "Rename {name} here, and add again.",
    }
    none => fail Misfit { reason: "{need.words().0} is missing from the file." }
  }
}
