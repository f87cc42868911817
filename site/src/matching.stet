// How another log's stretches, guides and rapids line up with ours, and its trips in our terms.
import unicode
import ./logbook { Guide, Logbook, Passage, Rapid, Stretch, Trip, is_same_name }

// One of the file's stretches, and what it is here. A new stretch or rapid stands for itself.
// `rapids` is keyed by the file's ids.
pub data Link { theirs: Stretch, ours: Stretch, rapids: Map<Text, Rapid> }

// Names are slow to compare, so that's done once for a file, and not for each trip. `guides` is
// keyed by the file's ids.
pub data Matching { links: List<Link>, guides: Map<Text, Guide> }

pub data Misfit { reason: Text }

fn stretch_among(ours: [Stretch], theirs: Stretch) -> Stretch? {
  ours.first_where(it => it.id == theirs.id)
    else ours.first_where(it => is_same_name(it.name, theirs.name))
}

fn guide_among(ours: [Guide], theirs: Guide) -> Guide? {
  ours.first_where(it => it.id == theirs.id)
    else ours.first_where(it => is_same_name(it.name, theirs.name))
}

fn rapid_among(ours: [Rapid], theirs: Rapid) -> Rapid? {
  ours.first_where(it => it.id == theirs.id)
    else ours.first_where(it => is_same_name(it.name, theirs.name))
}

pub fn between(here: Logbook, file: Logbook) -> Matching {
  Matching {
    links: file.stretches.map(stretch => link_for(stretch, here, file)),
    guides: Map.of(file.guides, guide => (guide.id, guide_among(here.guides, guide) else guide)),
  }
}

fn link_for(theirs: Stretch, here: Logbook, file: Logbook) -> Link {
  ours = stretch_among(here.stretches, theirs) else theirs
  rivals = file.stretches
    .filter(it => it.id != theirs.id and stretch_among(here.stretches, it)?.id == ours.id)
    .flat_map(it => it.rapids)
  rapids = Map.of(theirs.rapids, rapid => {
    (rapid.id, rapid_among(ours.rapids, rapid) else newcomer(rapid, rivals))
  })

  Link { theirs, ours, rapids }
}

// `rivals` are the rapids of the file's other stretches that match the same one here. A stretch
// mustn't get two rapids of one name, or of one id, so where they'd clash the name decides the id.
fn newcomer(rapid: Rapid, rivals: [Rapid]) -> Rapid {
  clashes = rivals.any(it => (it.id == rapid.id) != is_same_name(it.name, rapid.name))
  if clashes {
    Rapid { ..rapid, id: "named-{unicode.name_key(rapid.name)}" }
  } else {
    rapid
  }
}

// One of the file's trips, as it would be saved here.
pub fn Matching.place(self, trip: Trip) -> Trip fails Misfit {
  link = @links.first_where(it => it.theirs.id == trip.stretch_id)
    else fail Misfit { reason: "The stretch is missing from the file." }
  if link.theirs.unit != link.ours.unit {
    (theirs, ours) = (link.theirs.unit.label.lower_ascii(), link.ours.unit.label.lower_ascii())
    fail Misfit {
      reason: "{link.ours.name} is in {ours} here, but in {theirs} in the file. "
        + "Levels are never converted.",
    }
  }

  guide = @guides.get(trip.guide_id)
    else fail Misfit { reason: "The guide is missing from the file." }
  Trip { ..trip, stretch_id: link.ours.id, guide_id: guide.id, passages: link.passages(trip) }
}

// A rapid that was skipped without a note is left out, so it neither has to be here nor can hide
// the outcome of another that matches the same one.
fn Link.passages(self, trip: Trip) -> Map<Text, Passage> fails Misfit {
  var passages = Map<Text, Passage>()
  for id, passage in trip.passages {
    if not trip.has_record_at(id) { continue }
    rapid = @rapids.get(id)
      else fail Misfit { reason: "A rapid on {@ours.name} is missing from the file." }
    if passages.has(rapid.id) {
      fail Misfit { reason: "Two of the file's rapids both match {rapid.name} on {@ours.name}." }
    }

    passages[rapid.id] = passage
  }

  passages
}

// The guides that have to be saved along with these placed trips.
pub fn Matching.guides_for(self, trips: [Trip], here: Logbook) -> List<Guide> {
  @guides.values().filter(guide => {
    not here.guides.any(it => it.id == guide.id) and trips.any(trip => trip.guide_id == guide.id)
  })
}

// The stretches that have to be saved along with these placed trips: those that are new, and those
// of ours that get a new rapid.
pub fn Matching.stretches_for(self, trips: [Trip], here: Logbook) -> List<Stretch> {
  var stretches = Map<Text, Stretch>()
  for link in @links {
    if not trips.any(trip => trip.stretch_id == link.ours.id) { continue }
    before = stretches.get(link.ours.id) else link.ours
    stretches[link.ours.id] = link.widen(before, trips)
  }

  stretches.values().filter(stretch => not here.stretches.has(stretch))
}

// Puts each new rapid that a trip needs just after the nearest one upstream of it that's here.
fn Link.widen(self, stretch: Stretch, trips: [Trip]) -> Stretch {
  var rapids = stretch.rapids, below = 0
  for _, rapid in @rapids {
    if rapids.find_where(it => it.id == rapid.id) is some(at) {
      below = at + 1
    } else if trips.any(trip => trip.stretch_id == stretch.id and trip.passages.has(rapid.id)) {
      rapids.insert(below, rapid)
      below += 1
    }
  }

  Stretch { ..stretch, rapids }
}
