// Adding, for random pairs of logs, against a plain model of the rules. There are few ids and
// names, so that copies, renamings, namesakes and missing records are all common.
import random { Rng }
import ./adding { Answer, Group }
import ./entries
import ./fixtures { gorge, trip }
import ./logbook { Grade, Guide, Logbook, Name, Outcome, Passage, Rapid, Stretch, Trip }

// Records whose ids differ and whose names differ, as the forms would leave them.
fn any_names(kind: Str, most: Int, edit rng: Rng) -> List<(Text, Name)> {
  var ids = List.filled_by(most + 1, i => i), names = copy ids
  if rng.chance(0.4) { rng.shuffle(edit names) }
  if rng.chance(0.4) { rng.shuffle(edit ids) }
  spelled = if rng.chance(0.5) { kind.upper_ascii() } else { Text(kind) }
  var records = List<(Text, Name)>()
  for at in 0..1 + rng.below(most) { records.push(("{kind}{ids[at]}", "{spelled} {names[at]}")) }

  records
}

fn any_log(edit rng: Rng) -> Logbook {
  var book = Logbook { stretches: [], guides: [], trips: [] }
  for (id, name) in any_names("guide", 2, edit rng) {
    book.guides.push(Guide { id, name, is_active: rng.chance(0.8) })
  }

  for (id, name) in any_names("stretch", 2, edit rng) {
    grade = Grade.all[rng.below(6)]
    rapids = any_names("rapid", 4, edit rng).map(it => Rapid { id: it.0, name: it.1, grade })
    unit = if rng.chance(0.9) { gorge.unit } else { :meters }
    book.stretches.push(Stretch { ..gorge, id, name, unit, rapids })
  }

  for number in 0..8 {
    if rng.chance(0.1) {
      book.unwanted.push("{number}")
    } else if rng.chance(0.6) {
      book.trips.push(any_trip("{number}", book, edit rng))
    }
  }

  book
}

fn any_trip(id: Str, book: Logbook, edit rng: Rng) -> Trip {
  stretch = book.stretches[rng.below(book.stretches.size)]
  guide = book.guides[rng.below(book.guides.size)]
  var made = trip(5, guide: guide.id, days_ago: rng.below(2), stretch: stretch.id)
  made.id = id
  made.passages.clear()
  for rapid in stretch.rapids {
    outcome = [Outcome.clean, :clean, :flip, :skipped][rng.below(4)]
    made.passages[rapid.id] = Passage { outcome, note: if rng.chance(0.1) { rapid.id } else { "" } }
  }

  other = book.guides[rng.below(book.guides.size)]
  if other != guide and rng.chance(0.7) { made.trainee_id = other.id }
  match rng.below(30) {
    0 => made.guide_id = "gone"
    1 => made.stretch_id = "gone"
    2 => made.passages["gone"] = Passage { outcome: :swim }
    3 => made.passages["gone"] = Passage { outcome: :skipped }
    4 => made.trainee_id = "gone"
    5 => made.trainee_id = guide.id
    else => {}
  }

  made
}

// The name here of the record that one of the file's matches, or else its own.
fn name_here(id: Str, name: Str, ours: [(Text, Name)]) -> Text {
  for (our_id, our_name) in ours {
    if our_id == id { return our_name.lower_ascii() }
  }

  name.lower_ascii()
}

// What a trip says, in names and not in ids.
data Story { whose: Text, facts: Text, rapids: List<Text> }

// Reads one of the file's trips in the names that are used here, if it can be placed. No two of a
// log's records have one name, so a record with no copy here just keeps its name.
fn story(told: Trip, file: Logbook, here: Logbook) -> Story? {
  stretch = try file.stretches.first_where(it => it.id == told.stretch_id)
  guide = try file.guides.first_where(it => it.id == told.guide_id)
  stretch_name = name_here(stretch.id, stretch.name, here.stretches.map(it => (it.id, it.name)))
  ours = here.stretches.first_where(it => it.name.lower_ascii() == stretch_name) else stretch
  if ours.unit != stretch.unit { return none }
  var names = Set<Text>(), rapids = List<Text>()
  for id, passage in told.passages {
    if passage.outcome == :skipped and passage.note.is_blank() { continue }
    rapid = try stretch.rapids.first_where(it => it.id == id)
    name = name_here(id, rapid.name, ours.rapids.map(it => (it.id, it.name)))
    if not names.add(name) { return none }
    rapids.push("{name}: {passage.outcome.name} {passage.note}")
  }

  guide_name = name_here(guide.id, guide.name, here.guides.map(it => (it.id, it.name)))
  var aboard = "nobody"
  if told.trainee_id is some(id) {
    trainee = try file.guides.first_where(it => it.id == id)
    aboard = name_here(id, trainee.name, here.guides.map(it => (it.id, it.name)))
    if aboard == guide_name { return none }
  }

  Story {
    whose: "{guide_name} on {stretch_name}, {told.date}",
    facts: "{stretch.unit.show(told.level)} {told.role.name} with {aboard} {told.note}",
    rapids: rapids.sorted(),
  }
}

fn plain_group(told: Trip, file: Logbook, here: Logbook) -> Group {
  if here.unwanted.has(told.id) { return :unwanted }
  theirs = story(told, file, here) else return :misfit
  if here.trips.first_where(it => it.id == told.id) is some(ours) {
    return if story(ours, here, here) == theirs { :already_here } else { :changed }
  }

  for ours in here.trips {
    whose = story(Trip { ..ours, passages: Map(), trainee_id: none }, here, here)?.whose
    if whose == theirs.whose and not file.trips.any(it => it.id == ours.id) { return :repeat }
  }

  :new
}

fn saved_over(here: Logbook, records: Logbook) -> Logbook {
  all = entries.from_logbook(here) + entries.from_logbook(records)
  entries.to_logbook(Map.of(all, entry => (entry.key(), entry)))
}

// The file is another log altogether, or else has copies of some of our trips.
fn any_file(here: Logbook, edit rng: Rng) -> Logbook {
  if rng.chance(0.7) { return any_log(edit rng) }
  var file = Logbook { ..here, trips: [], unwanted: [] }
  for number in 0..8 {
    ours = here.trips.first_where(it => it.id == "{number}")
    if ours is some(same) and rng.chance(0.5) {
      file.trips.push(same)
    } else if rng.chance(0.7) {
      file.trips.push(any_trip("{number}", here, edit rng))
    }
  }

  file
}

fn check_adding(seed: Int, edit seen: Set<Group>) {
  var rng = random.new(seed)
  here = any_log(edit rng)
  file = any_file(here, edit rng)
  var answers = Map<Text, Answer>()
  for told in file.trips { answers[told.id] = Answer.all[rng.below(2)] }

  preview = adding.preview(here, file)
  after = saved_over(here, preview.finish(answers))
  again = adding.preview(after, file)
  var trips = Set.of(here.trips.map(it => it.id)), unwanted = Set.of(here.unwanted)
  var came_in = List<Trip>()
  for at, told in file.trips {
    group = plain_group(told, file, here)
    expect preview.verdicts[at].group() == group
    seen.add(group)
    is_chosen = answers.get(told.id) == :bring_in
    if group == :new or (group is :changed | :repeat and is_chosen) {
      saved = after.trips.first_where(it => it.id == told.id) else panic("it didn't come in")
      expect story(saved, after, after) == story(told, file, here)
      expect again.verdicts[at].group() == :already_here
      trips.add(told.id)
      came_in.push(saved)
    } else if group == :repeat {
      unwanted.add(told.id)
    }

    expect again.verdicts[at].group() is not :new | :repeat
  }

  expect Set.of(after.trips.map(it => it.id)) == trips and Set.of(after.unwanted) == unwanted
  expect here.trips.all(ours => after.trips.has(ours) or came_in.any(it => it.id == ours.id))
  check_records(here, after, came_in)
}

// Ours are as they were, and whatever else is there came for a trip.
fn check_records(here: Logbook, after: Logbook, came_in: [Trip]) {
  expect here.guides.all(it => after.guides.has(it))
  expect after.guides.all(
    it => here.guides.has(it)
      or came_in.any(new => new.guide_id == it.id or new.trainee_id == it.id)
  )
  expect here.stretches.all(ours => after.stretches.any(it => it.id == ours.id))
  for stretch in after.stretches {
    arrivals = came_in.filter(it => it.stretch_id == stretch.id)
    expect Set.of(stretch.rapids.map(it => it.id)).size == stretch.rapids.size
    expect Set.of(stretch.rapids.map(it => it.name.lower_ascii())).size == stretch.rapids.size
    if here.stretches.first_where(it => it.id == stretch.id) is some(ours) {
      expect Stretch { ..stretch, rapids: stretch.rapids.filter(it => ours.rapids.has(it)) } == ours
      for rapid in stretch.rapids {
        expect ours.rapids.has(rapid) or arrivals.any(it => it.has_record_at(rapid.id))
      }
    } else {
      expect not arrivals.is_empty()
    }
  }
}

test "adding any file to any log does what a plain model does, and a second time adds nothing" {
  set_time_limit(120s)
  var seen = Set<Group>()
  for seed in 0..5000 { check_adding(seed, edit seen) }

  expect seen.size == Group.all.size
}
