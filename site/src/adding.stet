// Adding another log's trips to ours: which group each is in, and what's then saved.
import time { Date }
import ./arrivals
import ./logbook { Logbook, Trip }
import ./matching { Matching }
import ./unfinished { Unfinished }

// What's made of one of the file's trips. `theirs` is that trip as it would be saved here.
pub type Verdict =
  | unwanted
  | misfit(reason: Text)
  | already_here
  | changed(theirs: Trip, ours: Trip)
  | repeat(theirs: Trip, ours: List<Trip>)
  | new(theirs: Trip)

// In the order that a preview shows them.
pub table Group | label: Str        | fate: Str {
  new           | "New"             | "To be added"
  repeat        | "Possible repeat" | "Needs your answer"
  changed       | "Changed"         | "Ours stays, unless you choose the file's"
  already_here  | "Already here"    | "Nothing to do"
  misfit        | "Can't be placed" | "Stays out"
  unwanted      | "Not wanted"      | "Deleted here, or called the same run"
}

pub fn Verdict.group(self) -> Group {
  match self {
    :unwanted => :unwanted
    :misfit(_) => :misfit
    :already_here => :already_here
    :changed(_, _) => :changed
    :repeat(_, _) => :repeat
    :new(_) => :new
  }
}

// The manager's answers are keyed by the trip's id. Bringing in a changed trip replaces ours, and
// leaving out a possible repeat calls it the same run.
pub type Answer = bring_in | leave_out

// `here` is our log as it was when the file was read.
pub type Preview {
  pub readonly here: Logbook,
  matching: Matching,
  pub readonly verdicts: List<Verdict>,
}
  claim every verdict in @verdicts { is_harmless(verdict, @here) }

// Nothing that's unwanted is on offer, and a trip that's here is offered only as a change.
spec fn is_harmless(verdict: Verdict, here: Logbook) -> Bool {
  match verdict {
    :new(theirs) | :repeat(theirs, _) =>
      not here.unwanted.has(theirs.id) and not has_copy(here, theirs)
    :changed(theirs, _) => not here.unwanted.has(theirs.id) and has_copy(here, theirs)
    else => true
  }
}

spec fn has_copy(book: Logbook, trip: Trip) -> Bool { book.trips.any(it => it.id == trip.id) }

spec fn may_repeat(theirs: Trip, here: Logbook, file: Logbook) -> Bool {
  here.trips.any(ours => {
    ours.may_be_boat_of(theirs.guide_id, theirs.trainee_id)
      and ours.stretch_id == theirs.stretch_id
      and ours.date == theirs.date
      and not has_copy(file, ours)
  })
}

// Whether a trip is in the first group that fits. Telling a changed trip from one that's already
// here is left to the tests.
spec fn is_verdict_on(
  trip: Trip,
  verdict: Verdict,
  matched: Matching,
  here: Logbook,
  file: Logbook,
) -> Bool {
  if here.unwanted.has(trip.id) { return verdict is :unwanted }
  if not matched.can_place(trip) { return verdict is :misfit(_) }
  match verdict {
    :unwanted | :misfit(_) => false
    :already_here => has_copy(here, trip)
    :changed(theirs, _) => has_copy(here, trip) and matched.is_faithful(trip, theirs)
    :repeat(theirs, _) => not has_copy(here, trip)
      and matched.is_faithful(trip, theirs)
      and may_repeat(theirs, here, file)
    :new(theirs) => not has_copy(here, trip)
      and matched.is_faithful(trip, theirs)
      and not may_repeat(theirs, here, file)
  }
}

data Outing { stretch_id: Text, date: Date }

fn outing_of(trip: Trip) -> Outing { Outing { stretch_id: trip.stretch_id, date: trip.date } }

// Our trips, arranged so that each of the file's can be looked up at once.
data Index { unwanted: Set<Text>, by_id: Map<Text, Trip>, not_in_file: Map<Outing, List<Trip>> }

spec fn Index.is_of(self, here: Logbook, file: Logbook) -> Bool {
  (every id: Text { @unwanted.has(id) == here.unwanted.has(id) })
    and (every id: Text { @by_id.has(id) == here.trips.any(it => it.id == id) })
    and here.trips.all(trip => {
      has_copy(file, trip) or (@not_in_file.get(outing_of(trip)) is some(trips) and trips.has(trip))
    })
    and every outing, trips in @not_in_file {
      trips.all(it => outing_of(it) == outing and here.trips.has(it) and not has_copy(file, it))
    }
}

fn index_of(here: Logbook, file: Logbook) -> Index {
  claim result.is_of(here, file)

  in_file = Set.of(file.trips.map(trip => trip.id))
  var not_in_file = Map<Outing, List<Trip>>()
  for trip in here.trips {
    if not in_file.has(trip.id) { not_in_file.get_or_insert(outing_of(trip), []).push(trip) }
  }

  by_id = Map.of(here.trips, trip => (trip.id, trip))
  Index { unwanted: Set.of(here.unwanted), by_id, not_in_file }
}

pub fn preview(here: Logbook, file: Logbook) -> Preview {
  claim result.here == here and result.matching.is_between(here, file)
  claim result.verdicts.size == file.trips.size and every at, trip in file.trips {
    is_verdict_on(trip, result.verdicts[at], result.matching, here, file)
  }

  matched = matching.between(here, file)
  index = index_of(here, file)
  prove every theirs: Trip {
    index.repeats_of(theirs).is_empty() == not may_repeat(theirs, here, file)
  } by {
    index_finds_repeats(index, theirs, here, file)
  }

  Preview { here, matching: matched, verdicts: file.trips.map(it => judge(it, matched, index)) }
}

fn judge(trip: Trip, matched: Matching, index: Index) -> Verdict {
  if index.unwanted.has(trip.id) { return :unwanted }
  theirs = matched.place(trip) catch e { return :misfit(e.reason) }
  if index.by_id.get(trip.id) is some(ours) {
    return if says_the_same(ours, theirs) { :already_here } else { :changed(theirs, ours) }
  }

  ours = index.repeats_of(theirs)
  if ours.is_empty() { :new(theirs) } else { :repeat(theirs, ours) }
}

fn Index.repeats_of(self, theirs: Trip) -> List<Trip> {
  that_day = @not_in_file.get(outing_of(theirs)) else return []
  that_day.filter(it => it.may_be_boat_of(theirs.guide_id, theirs.trainee_id))
}

proof fn index_finds_repeats(index: Index, theirs: Trip, here: Logbook, file: Logbook) {
  require index.is_of(here, file)
  claim index.repeats_of(theirs).is_empty() == not may_repeat(theirs, here, file)
}

fn says_the_same(ours: Trip, theirs: Trip) -> Bool {
  outing_of(ours) == outing_of(theirs)
    and (ours.level, ours.role) == (theirs.level, theirs.role)
    and ours.guide_id == theirs.guide_id
    and ours.trainee_id == theirs.trainee_id
    and ours.note == theirs.note
    and has_records_of(ours, theirs)
    and has_records_of(theirs, ours)
}

fn has_records_of(trip: Trip, other: Trip) -> Bool {
  other.passages.all((id, passage) => {
    not other.has_record_at(id) or trip.passages.get(id) == passage
  })
}

// A changed trip needs no answer, since ours stays unless the file's is chosen.
pub fn Verdict.lacks_answer(self, answers: Map<Text, Answer>) -> Bool {
  self is :repeat(theirs, _) and not answers.has(theirs.id)
}

fn Verdict.incoming(self, answers: Map<Text, Answer>) -> Trip? {
  match self {
    :new(theirs) => theirs
    :changed(theirs, _) | :repeat(theirs, _) if answers.get(theirs.id) == :bring_in => theirs
    else => none
  }
}

fn Verdict.same_run(self, answers: Map<Text, Answer>) -> Text? {
  if self is :repeat(theirs, _) and answers.get(theirs.id) == :leave_out { theirs.id } else { none }
}

// The trips that the manager has a say in. Those that have to be answered come first.
pub fn Preview.questions(self) -> List<Verdict> {
  @verdicts.filter(it => it is :repeat(_, _)) + @verdicts.filter(it => it is :changed(_, _))
}

// These placed trips, with the stretches and guides that have to be saved for them.
pub fn Preview.records_for(self, trips: List<Trip>) -> Logbook {
  Logbook {
    stretches: arrivals.stretches_for(trips, @matching, @here),
    guides: arrivals.guides_for(trips, @matching, @here),
    trips,
  }
}

// The records that would be saved, going by the answers so far.
pub fn Preview.additions(self, answers: Map<Text, Answer>) -> Logbook {
  Logbook {
    ..@records_for(@verdicts.filter_map(verdict => verdict.incoming(answers))),
    unwanted: @verdicts.filter_map(verdict => verdict.same_run(answers)),
  }
}

pub fn Preview.count_replaced(self, answers: Map<Text, Answer>) -> Int {
  @verdicts.count(verdict => verdict is :changed(theirs, _) and answers.get(theirs.id) == :bring_in)
}

pub fn Preview.finish(self, answers: Map<Text, Answer>) -> Logbook fails Unfinished {
  claim succeeds
    == @verdicts.all(it => if it is :repeat(theirs, _) { answers.has(theirs.id) } else { true })

  // No trip that's here is written over unless that was chosen, and none that's unwanted comes
  // back.
  claim if succeeds {
    every trip in result.trips {
      not @here.unwanted.has(trip.id)
        and (not has_copy(@here, trip) or answers.get(trip.id) == :bring_in)
    }
  }

  // Just the new trips and the chosen ones come in, and just the same runs become unwanted.
  claim if succeeds {
    every trip: Trip {
      result.trips.has(trip) == @verdicts.any(verdict => match verdict {
        :new(theirs) => theirs == trip
        :changed(theirs, _) | :repeat(theirs, _) =>
          theirs == trip and answers.get(trip.id) == :bring_in
        else => false
      })
    }
  }

  claim if succeeds {
    every id: Text {
      result.unwanted.has(id)
        == (answers.get(id) == :leave_out
          and @verdicts.any(it => it is :repeat(theirs, _) and theirs.id == id))
    }
  }

  unanswered = @verdicts.count(it => it.lacks_answer(answers))
  if unanswered > 0 {
    fail Unfinished {
      reason: "{unanswered.with_noun("possible repeat needs", "possible repeats need")} an answer.",
    }
  }

  @additions(answers)
}
