// Adding, for random pairs of logs, against a plain model of the rules. There are few ids and
// names, so that copies, renamings, namesakes and missing records are all common.
import random { Rng }
import ./adding { Answer, Group }
import ./entries
import ./logbook { Grade, Guide, Logbook, Name, Outcome, Passage, Rapid, Stretch, Trip }
import ./testing/fixtures { gorge, trip }

// Records whose ids differ. Their names mostly do too, as the forms would leave them.
fn any_names(kind: Str, most: Int, edit rng: Rng) -> List<(Text, Name)> {
  var ids = List.filled_by(most + 1, i => i), names = copy ids
  if rng.chance(0.4) { rng.shuffle(edit names) }
  if rng.chance(0.4) { rng.shuffle(edit ids) }
  if rng.chance(0.15) { names[1] = names[0] }
  spelled = if rng.chance(0.5) { kind.upper_ascii() } else { Text(kind) }
  var records = List<(Text, Name)>()
  for at in 0..1 + rng.below(most) { records.push(("{kind}{ids[at]}", "{spelled} {names[at]}")) }

  records
}

fn any_log(edit rng: Rng) -> Logbook {
  var book = Logbook { stretches: [], guides: [], trips: [] }
  for (id, name) in any_names("guide", 2, edit rng) {
    book.guides.push(Guide { id, name, is_active: rng.chance(0.8) })
  }

  for (id, name) in any_names("stretch", 2, edit rng) {
    grade = Grade.all[rng.below(6)]
    rapids = any_names("rapid", 4, edit rng).map(it => Rapid { id: it.0, name: it.1, grade })
    unit = if rng.chance(0.9) { gorge.unit } else { :meters }
    book.stretches.push(Stretch { ..gorge, id, name, unit, rapids })
  }

  for number in 0..8 {
    if rng.chance(0.1) {
      book.unwanted.push("{number}")
    } else if rng.chance(0.6) {
      book.trips.push(any_trip("{number}", book, edit rng))
    }
  }

  book
}

fn any_trip(id: Str, book: Logbook, edit rng: Rng) -> Trip {
  stretch = book.stretches[rng.below(book.stretches.size)]
  guide = book.guides[rng.below(book.guides.size)]
  var made = trip(5, guide: guide.id, days_ago: rng.below(2), stretch: stretch.id)
  made.id = id
  made.passages.clear()
  for rapid in stretch.rapids {
    outcome = [Outcome.clean, :clean, :flip, :skipped][rng.below(4)]
    made.passages[rapid.id] = Passage { outcome, note: if rng.chance(0.1) { rapid.id } else { "" } }
  }

  other = book.guides[rng.below(book.guides.size)]
  if other != guide and rng.chance(0.7) { made.trainee_id = other.id }
  match rng.below(30) {
    0 => made.guide_id = "gone"
    1 => made.stretch_id = "gone"
    2 => made.passages["gone"] = Passage { outcome: :swim }
    3 => made.passages["gone"] = Passage { outcome: :skipped }
    4 => made.trainee_id = "gone"
    5 => made.trainee_id = guide.id
    else => {}
  }

  made
}

// The ids of our records that one of the file's could be: its own copy, or else its namesakes.
fn candidates(id: Str, name: Str, ours: [(Text, Name)]) -> List<Text> {
  if ours.any(it => it.0 == id) { return [id] }
  ours.filter(it => it.1.lower_ascii() == name.lower_ascii()).map(it => it.0)
}

// The id here of one of the file's records, unless it's missing or unmatched.
fn id_here(id: Str, theirs: [(Text, Name)], ours: [(Text, Name)]) -> Text? {
  name = (try theirs.first_where(it => it.0 == id)).1
  match candidates(id, name, ours) {
    [] => Text(id)
    [only] if only == id or theirs.count(it => candidates(it.0, it.1, ours).has(only)) == 1 => only
    else => none
  }
}

fn guides_of(book: Logbook) -> List<(Text, Name)> { book.guides.map(it => (it.id, it.name)) }
fn stretches_of(book: Logbook) -> List<(Text, Name)> { book.stretches.map(it => (it.id, it.name)) }
fn rapids_of(stretch: Stretch) -> List<(Text, Name)> { stretch.rapids.map(it => (it.id, it.name)) }

// What a trip says.
data Story { guide: Text, aboard: Text, day: Text, facts: Text, rapids: List<Text> }

// Reads one of the file's trips in the ids that are used here, if it can be placed.
fn story(told: Trip, file: Logbook, here: Logbook) -> Story? {
  stretch = try file.stretches.first_where(it => it.id == told.stretch_id)
  stretch_id = try id_here(stretch.id, stretches_of(file), stretches_of(here))
  ours = here.stretches.first_where(it => it.id == stretch_id) else stretch
  if ours.unit != stretch.unit { return none }
  var rapids = List<Text>()
  for id, passage in told.passages {
    if passage.outcome == :skipped and passage.note.is_blank() { continue }
    rapid_id = try id_here(id, rapids_of(stretch), rapids_of(ours))
    rapids.push("{rapid_id}: {passage.outcome.name} {passage.note}")
  }

  guide_id = try id_here(told.guide_id, guides_of(file), guides_of(here))
  var aboard = "nobody"
  if told.trainee_id is some(id) {
    aboard = try id_here(id, guides_of(file), guides_of(here))
    if aboard == guide_id { return none }
  }

  Story {
    guide: guide_id,
    aboard,
    day: "{stretch_id} {told.date}",
    facts: "{stretch.unit.show(told.level)} {told.role.name} {told.note}",
    rapids: rapids.sorted(),
  }
}

fn plain_group(told: Trip, file: Logbook, here: Logbook) -> Group {
  if here.unwanted.has(told.id) { return :unwanted }
  theirs = story(told, file, here) else return :misfit
  if here.trips.first_where(it => it.id == told.id) is some(ours) {
    return if story(ours, here, here) == theirs { :already_here } else { :changed }
  }

  for ours in here.trips {
    if file.trips.any(it => it.id == ours.id) { continue }
    if "{ours.stretch_id} {ours.date}" != theirs.day { continue }
    if ours.guide_id == theirs.guide { return :repeat }
    if ours.guide_id == theirs.aboard or ours.trainee_id == theirs.guide { return :repeat }
  }

  :new
}

fn saved_over(here: Logbook, records: Logbook) -> Logbook {
  all = entries.from_logbook(here) + entries.from_logbook(records)
  entries.to_logbook(Map.of(all, entry => (entry.key(), entry)))
}

// The file is another log altogether, or else has copies of some of our trips.
fn any_file(here: Logbook, edit rng: Rng) -> Logbook {
  if rng.chance(0.7) { return any_log(edit rng) }
  var file = Logbook { ..here, trips: [], unwanted: [] }
  for number in 0..8 {
    ours = here.trips.first_where(it => it.id == "{number}")
    if ours is some(same) and rng.chance(0.5) {
      file.trips.push(same)
    } else if rng.chance(0.7) {
      file.trips.push(any_trip("{number}", here, edit rng))
    }
  }

  file
}

fn check_adding(seed: Int, edit seen: Set<Group>) {
  var rng = random.new(seed)
  here = any_log(edit rng)
  file = any_file(here, edit rng)
  var answers = Map<Text, Answer>()
  for told in file.trips { answers[told.id] = Answer.all[rng.below(2)] }

  preview = adding.preview(here, file)
  after = saved_over(here, preview.finish(answers))
  again = adding.preview(after, file)
  var trips = Set.of(here.trips.map(it => it.id)), unwanted = Set.of(here.unwanted)
  var came_in = List<Trip>()
  for at, told in file.trips {
    group = plain_group(told, file, here)
    expect preview.verdicts[at].group() == group
    seen.add(group)
    is_chosen = answers.get(told.id) == :bring_in
    if group == :new or (group is :changed | :repeat and is_chosen) {
      saved = after.trips.first_where(it => it.id == told.id) else panic("it didn't come in")
      expect story(saved, after, after) == story(told, file, here)
      expect again.verdicts[at].group() == :already_here
      trips.add(told.id)
      came_in.push(saved)
    } else if group == :repeat {
      unwanted.add(told.id)
    }

    expect again.verdicts[at].group() is not :new | :repeat
  }

  expect Set.of(after.trips.map(it => it.id)) == trips and Set.of(after.unwanted) == unwanted
  expect here.trips.all(ours => after.trips.has(ours) or came_in.any(it => it.id == ours.id))
  check_records(here, after, came_in)
  if not has_namesakes(here) and not has_namesakes(file) { expect not has_namesakes(after) }
}

fn has_namesakes(book: Logbook) -> Bool {
  lists = book.stretches.map(rapids_of) + [guides_of(book), stretches_of(book)]
  lists.any(records => Set.of(records.map(it => it.1.lower_ascii())).size < records.size)
}

// Ours are as they were, and whatever else is there came for a trip.
fn check_records(here: Logbook, after: Logbook, came_in: [Trip]) {
  expect here.guides.all(it => after.guides.has(it))
  expect after.guides.all(
    it => here.guides.has(it)
      or came_in.any(new => new.guide_id == it.id or new.trainee_id == it.id)
  )
  expect here.stretches.all(ours => after.stretches.any(it => it.id == ours.id))
  for stretch in after.stretches {
    arrivals = came_in.filter(it => it.stretch_id == stretch.id)
    expect Set.of(stretch.rapids.map(it => it.id)).size == stretch.rapids.size
    if here.stretches.first_where(it => it.id == stretch.id) is some(ours) {
      expect Stretch { ..stretch, rapids: stretch.rapids.filter(it => ours.rapids.has(it)) } == ours
      for rapid in stretch.rapids {
        expect ours.rapids.has(rapid) or arrivals.any(it => it.has_record_at(rapid.id))
      }
    } else {
      expect not arrivals.is_empty()
    }
  }
}

test "adding any file to any log does what a plain model does, and a second time adds nothing" {
  set_time_limit(120s)
  var seen = Set<Group>()
  for seed in 0..5000 { check_adding(seed, edit seen) }

  expect seen.size == Group.all.size
}
