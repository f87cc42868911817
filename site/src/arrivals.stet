// The guides, stretches and rapids that have to be saved along with another log's trips. The trips
// here have been placed, so they have our ids.
import ./logbook { Guide, Logbook, Stretch, Trip }
import ./matching { Link, Matches, Matching }

// The new guides who were on these trips.
pub fn guides_for(trips: [Trip], matched: Matching, here: Logbook) -> List<Guide> {
  claim every guide in result {
    not here.guides.any(it => it.id == guide.id)
      and trips.any(trip => trip.guide_id == guide.id or trip.trainee_id == guide.id)
  }

  claim every _, found in matched.guides {
    if found is :matched(guide)
        and trips.any(trip => trip.guide_id == guide.id or trip.trainee_id == guide.id) {
      result.has(guide) or here.guides.any(it => it.id == guide.id)
    }
  }

  records_in(matched.guides).filter(guide => {
    not here.guides.any(it => it.id == guide.id) and trips.any(trip => trip.has_on_board(guide))
  })
}

// The new stretches that these trips were on, and those of ours that get a new rapid.
pub fn stretches_for(trips: [Trip], matched: Matching, here: Logbook) -> List<Stretch> {
  claim every stretch in result {
    any _, found in matched.links {
      found is :matched(link) and has_lost_nothing(stretch, link.ours)
    }
  }

  claim every _, found in matched.links {
    if found is :matched(link) and trips.any(trip => trip.stretch_id == link.ours.id) {
      result.any(it => it.id == link.ours.id and has_needed_rapids(it, link, trips))
        or here.stretches.any(it => it.id == link.ours.id and has_needed_rapids(it, link, trips))
    }
  }

  used =
    records_in(matched.links).filter(link => trips.any(trip => trip.stretch_id == link.ours.id))
  widened = used.map(link => widen(link, trips))
  prove every _, found in matched.links {
    if found is :matched(link) and trips.any(trip => trip.stretch_id == link.ours.id) {
      used.any(it => identical(it, link))
    }
  }

  prove every stretch in widened { used.any(link => has_lost_nothing(stretch, link.ours)) }
  prove every link in used {
    widened.any(it => it.id == link.ours.id and has_needed_rapids(it, link, trips))
  }

  widened.filter(stretch => not here.stretches.has(stretch))
}

// What the file's records are here, leaving out those that are unmatched.
fn records_in<T: Copy>(matches: Matches<T>) -> List<T> {
  claim every record in result {
    any _, found in matches { found is :matched(it) and identical(it, record) }
  }

  claim every _, found in matches {
    if found is :matched(record) { result.any(it => identical(it, record)) }
  }

  var records = List<T>()
  for _, found in matches {
    if found is :matched(record) { records.push(record) }
  }

  records
}

// Our stretch, with each new rapid that a trip needs just after the nearest one upstream of it in
// the file that's here, or else first.
fn widen(link: Link, trips: [Trip]) -> Stretch {
  claim has_lost_nothing(result, link.ours) and has_needed_rapids(result, link, trips)

  var rapids = link.ours.rapids, insert_at = 0
  for passed, theirs in link.theirs.rapids {
    invariant every done in link.theirs.rapids[..passed] {
      if link.rapids.get(done.id) is some(:matched(rapid))
          and trips.any(trip => trip.stretch_id == link.ours.id and trip.passages.has(rapid.id)) {
        rapids.any(it => it.id == rapid.id)
      }
    }

    some(:matched(rapid)) = link.rapids.get(theirs.id) else continue
    if rapids.find_where(it => it.id == rapid.id) is some(at) {
      insert_at = at + 1
    } else if trips.any(trip => trip.stretch_id == link.ours.id and trip.passages.has(rapid.id)) {
      rapids.insert(insert_at, rapid)
      insert_at += 1
    }
  }

  Stretch { ..link.ours, rapids }
}

// Whether a stretch has the name, unit and rules that it had, and every rapid.
spec fn has_lost_nothing(after: Stretch, before: Stretch) -> Bool {
  after.id == before.id
    and after.name == before.name
    and after.unit == before.unit
    and after.band_height == before.band_height
    and after.policy == before.policy
    and before.rapids.all(rapid => after.rapids.has(rapid))
}

// Whether a stretch has each of the link's rapids that a trip on it needs.
spec fn has_needed_rapids(stretch: Stretch, link: Link, trips: [Trip]) -> Bool {
  every _, found in link.rapids {
    if found is :matched(rapid)
        and trips.any(trip => trip.stretch_id == stretch.id and trip.passages.has(rapid.id)) {
      stretch.rapids.any(it => it.id == rapid.id)
    }
  }
}
