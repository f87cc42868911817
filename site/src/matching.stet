// How another log's stretches, guides and rapids line up with ours.
import ./logbook { Guide, Logbook, Passage, Rapid, Stretch, Trip, is_same_name }

part placing

// What one of the file's records is here. A new one is matched to itself, and one whose name leaves
// a doubt is unmatched.
pub type Match<T> = matched(T) | unmatched(name: Text)

// This is keyed by the file's ids, so an id that isn't in it is missing from the file.
pub type Matches<T> = Map<Text, Match<T>>

// One of the file's stretches, and what it and its rapids are here.
pub type Link {
  pub readonly theirs: Stretch,
  pub readonly ours: Stretch,
  pub readonly rapids: Matches<Rapid>,
}
  claim every id, _ in @rapids { @theirs.rapids.any(it => it.id == id) }
  // Two rapids that the file keeps apart are never one rapid here.
  claim are_kept_apart(@rapids)

// Names are slow to compare, so that's done once for a file, and not for each trip.
pub type Matching { pub readonly links: Matches<Link>, pub readonly guides: Matches<Guide> }
  // Nor are two of its guides, or two of its stretches.
  claim are_kept_apart(@guides)
  claim every id, first in @links {
    every other_id, second in @links {
      if first is :matched(link) and second is :matched(other) {
        other_id == id or other.ours.id != link.ours.id
      }
    }
  }

// A stretch, a guide or a rapid.
trait Named: Copy + Equal {
  own_id(self) -> Str
  own_name(self) -> Str
}

Stretch is Named {
  fn own_id(self) -> Str { @id }
  fn own_name(self) -> Str { @name }
}

Guide is Named {
  fn own_id(self) -> Str { @id }
  fn own_name(self) -> Str { @name }
}

Rapid is Named {
  fn own_id(self) -> Str { @id }
  fn own_name(self) -> Str { @name }
}

// Whether one of the file's records could be taken for ours of this id: it's its own copy, or else
// it has no copy here, and has the same name.
fn would_match<T: Named>(record: T, our_id: Str, ours: [T]) -> Bool {
  if ours.any(it => it.own_id() == record.own_id()) { return record.own_id() == our_id }
  ours.any(it => it.own_id() == our_id and is_same_name(it.own_name(), record.own_name()))
}

// Whether another of the file's records could be taken for ours of this id.
fn has_rival<T: Named>(record: T, our_id: Str, theirs: [T], ours: [T]) -> Bool {
  theirs.any(other => other.own_id() != record.own_id() and would_match(other, our_id, ours))
}

// What one of `theirs` is here. A new record stands for itself, and one whose name leaves a doubt
// is unmatched.
fn match_for<T: Named>(record: T, theirs: [T], ours: [T]) -> T? {
  spec fits = ours.filter(it => is_same_name(it.own_name(), record.own_name()))
  claim if ours.any(it => it.own_id() == record.own_id()) {
    result is some(own) and ours.has(own) and own.own_id() == record.own_id()
  } else if fits.is_empty() {
    result == record
  } else if fits.size == 1 and not has_rival(record, fits[0].own_id(), theirs, ours) {
    result == fits[0]
  } else {
    result is none
  }

  if ours.first_where(it => it.own_id() == record.own_id()) is some(own) { return own }
  namesakes = ours.filter(it => is_same_name(it.own_name(), record.own_name()))
  found = namesakes.first() else return record
  if namesakes.size > 1 or has_rival(record, found.own_id(), theirs, ours) { none } else { found }
}

// If two of the file's records have one match, they're the same record.
proof fn matches_are_distinct<T: Named>(theirs: [T], ours: [T]) {
  claim every a in theirs {
    every b in theirs {
      if match_for(a, theirs, ours) is some(first) and match_for(b, theirs, ours) is some(second) {
        a.own_id() == b.own_id() or first.own_id() != second.own_id()
      }
    }
  }
}

spec fn are_kept_apart<T: Named>(matches: Matches<T>) -> Bool {
  every id, first in matches {
    every other_id, second in matches {
      if first is :matched(record) and second is :matched(other) {
        other_id == id or other.own_id() != record.own_id()
      }
    }
  }
}

// Whether `matches` has just the file's records, each with what it is here.
spec fn are_matches<T: Named>(matches: Matches<T>, theirs: [T], ours: [T]) -> Bool {
  theirs.all(it => matches.has(it.own_id())) and every id, found in matches {
    theirs.any(it => it.own_id() == id and is_match_for(it, found, theirs, ours))
  }
}

spec fn is_match_for<T: Named>(record: T, found: Match<T>, theirs: [T], ours: [T]) -> Bool {
  match found {
    :matched(it) => match_for(record, theirs, ours) == it
    :unmatched(_) => match_for(record, theirs, ours) is none
  }
}

fn match_all<T: Named>(theirs: [T], ours: [T]) -> Matches<T> {
  claim are_matches(result, theirs, ours) and are_kept_apart(result)

  proof matches_are_distinct(theirs, ours)
  var matches = Map<Text, Match<T>>()
  for at, record in theirs {
    invariant theirs[..at].all(it => matches.has(it.own_id()))

    matches[record.own_id()] = match match_for(record, theirs, ours) {
      some(found) => :matched(found)
      none => :unmatched(record.own_name())
    }
  }

  matches
}

// Whether this is what one of the file's stretches is here, and what each of its rapids is.
spec fn is_link_for(theirs: Stretch, found: Match<Link>, here: Logbook, file: Logbook) -> Bool {
  match found {
    :matched(link) => link.theirs == theirs
      and match_for(theirs, file.stretches, here.stretches) == link.ours
      and are_matches(link.rapids, theirs.rapids, link.ours.rapids)
    :unmatched(_) => match_for(theirs, file.stretches, here.stretches) is none
  }
}

fn link_for(theirs: Stretch, here: Logbook, file: Logbook) -> Match<Link> {
  claim is_link_for(theirs, result, here, file)

  ours = match_for(theirs, file.stretches, here.stretches) else return :unmatched(theirs.name)
  :matched(Link { theirs, ours, rapids: match_all(theirs.rapids, ours.rapids) })
}

// Whether this has just the file's guides and stretches, each with what it is here.
pub spec fn Matching.is_between(self, here: Logbook, file: Logbook) -> Bool {
  are_matches(@guides, file.guides, here.guides)
    and file.stretches.all(it => @links.has(it.id))
    and every id, found in @links {
      file.stretches.any(it => it.id == id and is_link_for(it, found, here, file))
    }
}

pub fn between(here: Logbook, file: Logbook) -> Matching {
  claim result.is_between(here, file)

  proof matches_are_distinct(file.stretches, here.stretches)
  var links = Map<Text, Match<Link>>()
  for theirs in file.stretches {
    invariant every id, found in links {
      file.stretches.any(it => it.id == id and is_link_for(it, found, here, file))
    }

    links[theirs.id] = link_for(theirs, here, file)
  }

  Matching { links, guides: match_all(file.guides, here.guides) }
}
