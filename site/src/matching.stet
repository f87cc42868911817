// How another log's stretches, guides and rapids line up with ours, and its trips in our terms.
import unicode
import ./logbook { Guide, Logbook, Passage, Rapid, Stretch, Trip, is_same_name }

// One of the file's stretches, and what it is here. A new stretch or rapid stands for itself.
// `rapids` is keyed by the file's ids.
pub type Link { theirs: Stretch, ours: Stretch, rapids: Map<Text, Rapid> }
  // Two rapids that the file keeps apart are never one rapid here.
  claim every id, rapid in @rapids {
    every other_id, other in @rapids { other_id == id or other.id != rapid.id }
  }

// Names are slow to compare, so that's done once for a file, and not for each trip. `guides` is
// keyed by the file's ids.
pub type Matching { links: List<Link>, guides: Map<Text, Guide> }
  // Nor are two of its guides, or two of its stretches.
  claim every id, guide in @guides {
    every other_id, other in @guides { other_id == id or other.id != guide.id }
  }
  claim every link in @links {
    every other in @links {
      other.theirs.id == link.theirs.id or other.ours.id != link.ours.id
    }
  }

pub data Misfit { reason: Text }

fn stretch_among(ours: [Stretch], theirs: Stretch) -> Stretch? {
  claim match result {
    some(found) => ours.has(found)
      and if ours.any(it => it.id == theirs.id) {
        found.id == theirs.id
      } else {
        is_same_name(found.name, theirs.name)
      }
    none => not ours.any(it => it.id == theirs.id or is_same_name(it.name, theirs.name))
  }

  ours.first_where(it => it.id == theirs.id)
    else ours.first_where(it => is_same_name(it.name, theirs.name))
}

fn guide_among(ours: [Guide], theirs: Guide) -> Guide? {
  claim match result {
    some(found) => ours.has(found)
      and if ours.any(it => it.id == theirs.id) {
        found.id == theirs.id
      } else {
        is_same_name(found.name, theirs.name)
      }
    none => not ours.any(it => it.id == theirs.id or is_same_name(it.name, theirs.name))
  }

  ours.first_where(it => it.id == theirs.id)
    else ours.first_where(it => is_same_name(it.name, theirs.name))
}

fn rapid_among(ours: [Rapid], theirs: Rapid) -> Rapid? {
  claim match result {
    some(found) => ours.has(found)
      and if ours.any(it => it.id == theirs.id) {
        found.id == theirs.id
      } else {
        is_same_name(found.name, theirs.name)
      }
    none => not ours.any(it => it.id == theirs.id or is_same_name(it.name, theirs.name))
  }

  ours.first_where(it => it.id == theirs.id)
    else ours.first_where(it => is_same_name(it.name, theirs.name))
}

// Whether each of the file's records is tied to its match here, or stands for itself if it has
// none.
pub spec fn Matching.is_between(self, here: Logbook, file: Logbook) -> Bool {
  @links.map(link => link.theirs) == file.stretches
    and @links.all(link => link.is_to(here))
    and file.guides.all(guide => @guides.has(guide.id))
    and every id, guide in @guides {
      file.guides.any(it => it.id == id and guide == (guide_among(here.guides, it) else it))
    }
}

spec fn Link.is_to(self, here: Logbook) -> Bool {
  @ours == (stretch_among(here.stretches, @theirs) else @theirs)
    and @theirs.rapids.all(rapid => @rapids.has(rapid.id))
    and every id, rapid in @rapids {
      @theirs.rapids.any(
        it => it.id == id and match rapid_among(@ours.rapids, it) {
          some(found) => rapid == found
          none => rapid.name == it.name and rapid.grade == it.grade
        }
      )
    }
}

pub fn between(here: Logbook, file: Logbook) -> Matching {
  claim result.is_between(here, file)

  Matching {
    links: file.stretches.map(stretch => link_for(stretch, here, file)),
    guides: Map.of(file.guides, guide => (guide.id, guide_among(here.guides, guide) else guide)),
  }
}

fn link_for(theirs: Stretch, here: Logbook, file: Logbook) -> Link {
  claim result.theirs == theirs and result.is_to(here)

  ours = stretch_among(here.stretches, theirs) else theirs
  rivals = file.stretches
    .filter(it => it.id != theirs.id and stretch_among(here.stretches, it)?.id == ours.id)
    .flat_map(it => it.rapids)
  var rapids = Map<Text, Rapid>()
  for rapid in theirs.rapids {
    rapids[rapid.id] = rapid_among(ours.rapids, rapid) else newcomer(rapid, rivals)
  }

  Link { theirs, ours, rapids }
}

// `rivals` are the rapids of the file's other stretches that match the same one here. A stretch
// mustn't get two rapids of one name, or of one id, so where they'd clash the name decides the id.
fn newcomer(rapid: Rapid, rivals: [Rapid]) -> Rapid {
  clashes = rivals.any(it => (it.id == rapid.id) != is_same_name(it.name, rapid.name))
  if clashes {
    Rapid { ..rapid, id: "named-{unicode.name_key(rapid.name)}" }
  } else {
    rapid
  }
}

// This says again which rapids a trip needs, without the helper that the code relies on.
pub spec fn is_needed(passage: Passage) -> Bool {
  passage.outcome != :skipped or not passage.note.is_blank()
}

pub spec fn Matching.can_place(self, trip: Trip) -> Bool {
  @links.first_where(it => it.theirs.id == trip.stretch_id) is some(link)
    and link.theirs.unit == link.ours.unit
    and @guides.has(trip.guide_id)
    and @has_trainee_for(trip)
    and link.has_rapids_for(trip)
}

spec fn Matching.has_trainee_for(self, trip: Trip) -> Bool {
  if trip.trainee_id is some(id) {
    @guides.has(id) and @guides.get(id)?.id != @guides.get(trip.guide_id)?.id
  } else {
    true
  }
}

spec fn Link.has_rapids_for(self, trip: Trip) -> Bool {
  every id, passage in trip.passages {
    if is_needed(passage) {
      @rapids.has(id) and every other_id, other in trip.passages {
        other_id == id or not is_needed(other) or @rapids.get(other_id)?.id != @rapids.get(id)?.id
      }
    }
  }
}

// Whether `placed` says just what the file's trip does, in the same unit.
pub spec fn Matching.is_faithful(self, trip: Trip, placed: Trip) -> Bool {
  placed.id == trip.id
    and placed.date == trip.date
    and placed.level == trip.level
    and placed.role == trip.role
    and placed.note == trip.note
    and @guides.get(trip.guide_id)?.id == placed.guide_id
    and match trip.trainee_id {
      some(id) => @guides.get(id) is some(trainee) and placed.trainee_id == trainee.id
      none => placed.trainee_id is none
    }
    and @links.first_where(it => it.theirs.id == trip.stretch_id) is some(link)
    and link.ours.id == placed.stretch_id
    and link.ours.unit == link.theirs.unit
    and link.carries(trip, placed.passages)
}

// Whether each outcome and note is at its own rapid, with none added.
spec fn Link.carries(self, trip: Trip, passages: Map<Text, Passage>) -> Bool {
  (every id, passage in trip.passages {
    if is_needed(passage) {
      @rapids.get(id) is some(rapid) and passages.get(rapid.id) == passage
    }
  })
    and every our_id, _ in passages {
      any id, passage in trip.passages { is_needed(passage) and @rapids.get(id)?.id == our_id }
    }
}

// One of the file's trips, as it would be saved here.
pub fn Matching.place(self, trip: Trip) -> Trip fails Misfit {
  claim succeeds == @can_place(trip)
  claim if succeeds { @is_faithful(trip, result) }

  link = @links.first_where(it => it.theirs.id == trip.stretch_id)
    else fail Misfit { reason: "The stretch is missing from the file." }
  if link.theirs.unit != link.ours.unit {
    (theirs, ours) = (link.theirs.unit.label.lower_ascii(), link.ours.unit.label.lower_ascii())
    fail Misfit {
      reason: "{link.ours.name} is in {ours} here, but in {theirs} in the file. "
        + "Levels are never converted.",
    }
  }

  guide = @guides.get(trip.guide_id)
    else fail Misfit { reason: "The guide is missing from the file." }
  Trip {
    ..trip,
    stretch_id: link.ours.id,
    guide_id: guide.id,
    trainee_id: @trainee_id(trip, guide),
    passages: link.passages(trip),
  }
}

// The id here of whoever rode along. `guide` is the match of the trip's own guide.
fn Matching.trainee_id(self, trip: Trip, guide: Guide) -> Text? fails Misfit {
  id = trip.trainee_id else return none
  trainee = @guides.get(id)
    else fail Misfit { reason: "The trainee aboard is missing from the file." }
  if trainee.id == guide.id {
    fail Misfit { reason: "The guide and the trainee aboard both match {guide.name}." }
  }

  trainee.id
}

// A rapid that was skipped without a note is left out, so it neither has to be here nor can hide
// the outcome of another that matches the same one.
fn Link.passages(self, trip: Trip) -> Map<Text, Passage> fails Misfit {
  claim succeeds == @has_rapids_for(trip)
  claim if succeeds { @carries(trip, result) }

  var passages = Map<Text, Passage>()
  for id, passage in trip.passages {
    invariant every done, said in trip.passages {
      if not _rest.has(done) and is_needed(said) {
        @rapids.get(done) is some(it) and passages.get(it.id) == said
      }
    }

    invariant every our_id, _ in passages {
      any done, said in trip.passages {
        not _rest.has(done) and is_needed(said) and @rapids.get(done)?.id == our_id
      }
    }

    invariant every done, said in trip.passages {
      every other_id, other in trip.passages {
        if not _rest.has(done)
            and not _rest.has(other_id)
            and is_needed(said)
            and is_needed(other) {
          other_id == done or @rapids.get(other_id)?.id != @rapids.get(done)?.id
        }
      }
    }

    if not trip.has_record_at(id) { continue }
    rapid = @rapids.get(id)
      else fail Misfit { reason: "A rapid on {@ours.name} is missing from the file." }
    if passages.has(rapid.id) {
      fail Misfit { reason: "Two of the file's rapids both match {rapid.name} on {@ours.name}." }
    }

    passages[rapid.id] = passage
  }

  passages
}

// The guides that have to be saved along with these placed trips.
pub fn Matching.guides_for(self, trips: [Trip], here: Logbook) -> List<Guide> {
  claim every guide in result {
    not here.guides.any(it => it.id == guide.id)
      and trips.any(trip => trip.guide_id == guide.id or trip.trainee_id == guide.id)
  }

  claim every _, guide in @guides {
    if trips.any(trip => trip.guide_id == guide.id or trip.trainee_id == guide.id) {
      result.has(guide) or here.guides.any(it => it.id == guide.id)
    }
  }

  @guides.values().filter(guide => {
    not here.guides.any(it => it.id == guide.id) and trips.any(trip => trip.has_on_board(guide))
  })
}

// Whether a stretch has lost nothing: its name, unit and rules are the same, and it has every
// rapid.
pub spec fn keeps(after: Stretch, before: Stretch) -> Bool {
  after.id == before.id
    and after.name == before.name
    and after.unit == before.unit
    and after.band_height == before.band_height
    and after.policy == before.policy
    and before.rapids.all(rapid => after.rapids.has(rapid))
}

// Whether a stretch has each of this link's rapids that a trip on it needs.
spec fn Link.serves(self, stretch: Stretch, trips: [Trip]) -> Bool {
  every _, rapid in @rapids {
    if trips.any(trip => trip.stretch_id == stretch.id and trip.passages.has(rapid.id)) {
      stretch.rapids.any(it => it.id == rapid.id)
    }
  }
}

// The stretches that have to be saved along with these placed trips: those that are new, and those
// of ours that get a new rapid.
pub fn Matching.stretches_for(self, trips: [Trip], here: Logbook) -> List<Stretch> {
  claim every stretch in result { @links.any(link => keeps(stretch, link.ours)) }
  claim every link in @links {
    if trips.any(trip => trip.stretch_id == link.ours.id) {
      result.any(it => it.id == link.ours.id and link.serves(it, trips))
        or here.stretches.any(it => it.id == link.ours.id and link.serves(it, trips))
    }
  }

  var stretches = Map<Text, Stretch>()
  for at, link in @links {
    invariant every id, stretch in stretches {
      stretch.id == id and @links.any(it => keeps(stretch, it.ours))
    }

    invariant every done in @links[..at] {
      if trips.any(trip => trip.stretch_id == done.ours.id) {
        stretches.get(done.ours.id) is some(stretch) and done.serves(stretch, trips)
      }
    }

    if not trips.any(trip => trip.stretch_id == link.ours.id) { continue }
    before = stretches.get(link.ours.id) else link.ours
    stretches[link.ours.id] = link.widen(before, trips)
  }

  stretches.values().filter(stretch => not here.stretches.has(stretch))
}

// Puts each new rapid that a trip needs just after the nearest one upstream of it that's here.
fn Link.widen(self, stretch: Stretch, trips: [Trip]) -> Stretch {
  claim keeps(result, stretch) and @serves(result, trips)

  var rapids = stretch.rapids, below = 0
  for _, rapid in @rapids {
    if rapids.find_where(it => it.id == rapid.id) is some(at) {
      below = at + 1
    } else if trips.any(trip => trip.stretch_id == stretch.id and trip.passages.has(rapid.id)) {
      rapids.insert(below, rapid)
      below += 1
    }
  }

  Stretch { ..stretch, rapids }
}
