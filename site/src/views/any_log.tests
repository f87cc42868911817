// Reads the screens back for random logs, against a plain model of the rules in README.md. The
// proofs stop at the rules' answers, and this checks that each screen asks the right question and
// draws the answer. The model has to stay apart from the rules, so it uses only their records.
import random { Rng }
import test_tabs { BrowserTab, css }
import ../levels { Amount, Level }
import ../logbook { Guide, Logbook, Outcome, Policy, Rapid, Role, Stretch, Trip }
import ../testing/fixtures { gorge, today, trip }
import ../testing/steps { enter_reading }
import ../testing/tabs { open_log }

with test_tabs

// Levels are in halves of a foot and the bands are a foot high, so trips often fall on an edge.
fn any_level(edit rng: Rng) -> Level { Amount.units(200 + 50 * rng.below(9)) }

fn any_stretch(id: Str, name: Str, edit rng: Rng) -> Stretch {
  policy = Policy {
    below: Amount.units(50 * rng.below(3)),
    above: Amount.units(50 * rng.below(4)),
    recent_days: 3 + rng.below(2),
    trips_needed: 1 + rng.below(2),
  }

  Stretch { ..gorge, id, name, policy }
}

// The two stretches have the same rapids' ids, so that a count that mixes them up shows.
fn any_log(edit rng: Rng) -> Logbook {
  stretches =
    [any_stretch("gorge", "Gorge", edit rng), any_stretch("meadow", "Meadow", edit rng)].list()
  var guides = List<Guide>(), trips = List<Trip>()
  for name in "Ana Bea Cy".words() {
    guides.push(Guide { id: name, name, is_active: rng.chance(0.85) })
  }

  for number in 0..rng.below(40) {
    made = trip(
      any_level(edit rng),
      maw: Outcome.all[rng.below(Outcome.all.size)],
      gate: Outcome.all[rng.below(Outcome.all.size)],
      guide: guides[rng.below(guides.size)].id,
      role: Role.all[rng.below(Role.all.size)],
      days_ago: rng.below(7) - 1,
      stretch: stretches[rng.below(2)].id,
      note: if rng.chance(0.15) { "Day {number}" } else { "" },
      maw_note: if rng.chance(0.15) { "Maw {number}" } else { "" },
    )
    trainee_id = if rng.chance(0.4) { some(guides[rng.below(guides.size)].id) } else { none }
    trips.push(Trip { ..made, id: "{number}", trainee_id })
  }

  Logbook { stretches, guides, trips }
}

// One stretch's share of a log.
data Model { stretch: Stretch, guides: List<Guide>, trips: List<Trip> }

fn ran(made: Trip, rapid: Rapid) -> Bool {
  made.passages.get(rapid.id)?.outcome is some(:clean | :scrappy | :swim | :pin | :flip)
}

fn mishaps(trips: [Trip], rapid: Rapid) -> Int {
  trips.count(it => it.passages.get(rapid.id)?.outcome is some(:swim | :pin | :flip))
}

fn foot_of(level: Level) -> Int { level.units / 100 }

fn days_since(made: Trip) -> Int { today.day_number() - made.date.day_number() }

fn maw_note(made: Trip) -> Text { made.passages.get("maw")?.note else "" }

// The whole feet that have trips, with the highest first.
fn Model.known_feet(self) -> List<Int> {
  [6, 5, 4, 3, 2].filter(foot => not @in_band(foot).is_empty())
}

fn Model.ahead(self) -> Int { @trips.count(it => days_since(it) < 0) }

fn Model.in_band(self, foot: Int) -> List<Trip> { @trips.filter(it => foot_of(it.level) == foot) }

fn Model.like(self, level: Level) -> List<Trip> {
  @trips.filter(it => level - @stretch.policy.below <= it.level <= level + @stretch.policy.above)
}

// A ride is a trip that she logged herself, as a trainee.
fn as_logged_by(guide: Guide, made: Trip) -> Trip {
  if made.guide_id == guide.id or made.trainee_id != guide.id { return made }
  Trip { ..made, guide_id: guide.id, role: :trainee }
}

fn Model.runs_by(self, guide: Guide, trips: [Trip]) -> List<Trip> {
  trips.map(it => as_logged_by(guide, it)).filter(it => {
    it.guide_id == guide.id and days_since(it) >= 0 and @stretch.rapids.any(rapid => ran(it, rapid))
  })
}

fn Model.experience(self, guide: Guide, level: Level) -> List<Trip> {
  @runs_by(guide, @like(level))
    .filter(it => days_since(it) <= @stretch.policy.recent_days and it.role != :trainee)
}

fn Model.standing(self, guide: Guide, level: Level) -> Text {
  if not guide.is_active { return "Has left" }
  if @experience(guide, level).size >= @stretch.policy.trips_needed { return "Current" }
  if @runs_by(guide, @trips).is_empty() { "New here" } else { "Not current" }
}

fn Model.missed(self, guide: Guide, level: Level) -> List<Text> {
  @stretch.rapids
    .filter(rapid => not @experience(guide, level).any(it => ran(it, rapid)))
    .map(rapid => rapid.name)
}

fn Model.map_row(self, label: Str, trips: [Trip]) -> Text {
  if trips.is_empty() { return "{label} Unknown: no trips on record" }
  squares = @stretch.rapids.map(rapid => {
    runs = trips.count(it => ran(it, rapid))
    if runs == 0 { "not run" } else { "{mishaps(trips, rapid)}/{runs}" }
  })

  "{label} {trips.size.with_noun("trip", "trips")} {squares.join(" ")}"
}

fn Model.clusters(self, rapid: Rapid) -> List<Text> {
  var found = List<Text>(), low = 2, runs = 0, trouble = 0
  for foot in 2..=7 {
    (band_runs, band_trouble) =
      (@in_band(foot).count(it => ran(it, rapid)), mishaps(@in_band(foot), rapid))
    if band_runs > 0 and 4 * band_trouble >= band_runs {
      runs += band_runs
      trouble += band_trouble
      continue
    }

    if trouble >= 2 {
      found.push("{rapid.name} {low}–{foot} ft Trouble on {trouble} of {runs} runs")
    }

    low = foot + 1
    runs = 0
    trouble = 0
  }

  found
}

fn check_map(tab: BrowserTab, model: Model, level: Level) {
  expect tab.texts(css(".bands tr")).filter(row => not row.contains("Unknown"))
    == model.known_feet().map(foot => model.map_row("{foot}–{foot + 1} ft", model.in_band(foot)))
  expect tab.texts(css(".similar tr")) == [model.map_row("Similar water", model.like(level))]
  expect tab.texts(css(".clusters li")).sorted()
    == model.stretch.rapids.flat_map(rapid => model.clusters(rapid)).sorted()

  is_unknown = model.like(level).is_empty() or model.in_band(foot_of(level)).is_empty()
  expect tab.has_text(css(".summary"), "is unknown water") == is_unknown
  expect (tab.count(css(".fogged")) == 1) == is_unknown
}

fn check_crew(tab: BrowserTab, model: Model, level: Level) {
  current = model.guides
    .filter(guide => model.standing(guide, level) == "Current")
    .sorted_by(guide => guide.name)
  (names, rows) = (tab.texts(css(".current .who b")), tab.texts(css(".current li")))
  expect names.sorted() == current.map(guide => guide.name)
  for guide in current {
    row = rows[names.find(guide.name) else panic("she was just seen")]
    counted = model.experience(guide, level)
    expect row.ends_with(" {counted.size.with_noun("trip", "trips")}")
    for rapid in model.stretch.rapids {
      expect row.contains("Didn't run {rapid.name}") == not counted.any(it => ran(it, rapid))
    }
  }

  learners = model.guides.filter(guide => model.standing(guide, level) == "Not current")
  expect tab.texts(css(".learners .who b")).sorted() == learners.map(guide => guide.name)
  for guide in learners {
    words = tab.texts(css(".learners .who")).first_where(it => it.starts_with(guide.name)) else ""
    trained = model.runs_by(guide, model.like(level))
      .count(it => it.role == :trainee and days_since(it) <= model.stretch.policy.recent_days)
    expect words.contains("as a trainee") == (trained > 0)
    expect trained == 0 or words.contains(" {trained.with_noun("trip", "trips")} as a trainee")
  }

  able = current.filter(guide => {
    model.missed(guide, level).all(rapid => current.all(it => model.missed(it, level).has(rapid)))
  })

  mentors = names.filter(name => able.any(guide => guide.name == name))
  expect tab.texts(css(".learners .badge"))
    == mentors[..min(mentors.size, learners.size)].map(name => "with {name}")
  expect tab.has_text(css(".current"), "Nobody can mentor")
    == (mentors.is_empty() and not current.is_empty())
  newcomers = tab.texts(css(".newcomers")).join("")
  for guide in model.guides {
    expect newcomers.contains(guide.name) == (model.standing(guide, level) == "New here")
  }
}

fn check_notes(tab: BrowserTab, model: Model, level: Level) {
  if tab.count(css(".more[aria-expanded=false]")) > 0 { tab.click(css(".more")) }
  written = model.like(level).flat_map(it => [it.note, maw_note(it)].list()).filter(it => it != "")
  expect tab.texts(css(".note blockquote")).sorted() == written.sorted()
}

fn check_maw(tab: BrowserTab, model: Model) {
  maw = model.stretch.rapids[1]
  expect tab.texts(css("li:has(.details) .tally")) == model.known_feet().map(foot => {
    runs = model.in_band(foot).count(it => ran(it, maw))
    if runs == 0 {
      "not run"
    } else {
      "{mishaps(model.in_band(foot), maw)} of {runs.with_noun("run", "runs")}"
    }
  })

  expect tab.count(css(".bar:not(.heat-unknown)")) == model.known_feet().size
  expect tab.texts(css(".remark blockquote")) == model.known_feet().flat_map(foot => {
    model.in_band(foot)
      .sorted_by(it => (days_since(it), it.id[..]))
      .map(maw_note)
      .filter(it => it != "")
  })
}

fn check_guides(tab: BrowserTab, model: Model, level: Level) {
  expect tab.texts(css("tbody .badge")) == model.guides.map(guide => model.standing(guide, level))
  expect tab.texts(css("tbody td:nth-child(2)")) == model.guides.map(guide => {
    (standing, missed) = (model.standing(guide, level), model.missed(guide, level))
    if standing == "Current" and not missed.is_empty() {
      "Current Didn't run {missed.join(" or ")}"
    } else {
      standing
    }
  })

  var counts = List<Text>(), recent = List<Text>()
  for guide in model.guides {
    for foot in 2..=6 {
      runs = model.runs_by(guide, model.in_band(foot))
      if not runs.is_empty() { counts.push("{runs.size}") }
      if runs.any(it => days_since(it) <= model.stretch.policy.recent_days) {
        recent.push("{runs.size}")
      }
    }
  }

  expect tab.texts(css("tbody .trips:not(.never)")) == counts
  expect tab.texts(css("tbody .lately")) == recent
}

// The map counts a trip whose day hasn't come, so no screen may keep quiet about one.
fn check_warning(tab: BrowserTab, model: Model) {
  expect tab.texts(css(".misdated")).map(words => words.cut(' ').0.to_int() else 0)
    == if model.ahead() > 0 { [model.ahead()].list() } else { [] }
}

fn check_trips(tab: BrowserTab, model: Model) {
  marked = tab.texts(css("tbody td:first-child")).filter(it => it.contains("After today"))
  expect marked == List<Text>.filled(model.ahead(), "Mar 2, 2027 After today")
}

fn check_today(tab: BrowserTab, model: Model, level: Level) {
  check_warning(tab, model)
  check_map(tab, model, level)
  check_crew(tab, model, level)
  check_notes(tab, model, level)
}

test "every screen agrees with a plain model" (seed: u32) {
  var rng = random.new(seed)
  book = any_log(edit rng)
  stretch = book.stretches[rng.below(2)]
  model = Model {
    stretch,
    guides: book.guides,
    trips: book.trips.filter(it => it.stretch_id == stretch.id),
  }

  tab = open_log(book, "/")
  tab.type("Stretch", stretch.name)
  reading = any_level(edit rng)
  enter_reading(tab, "{reading}")
  check_today(tab, model, reading)

  if not model.trips.is_empty() {
    tab.type("Try another level", "{5 * rng.below(7)}")
    shown = tab.attribute("Try another level", "aria-valuetext") else ""
    tried = Amount.read(shown.replace(" ft", "")) else panic("the gauge shows {shown}")
    check_today(tab, model, tried)
  }

  tab.click("Guides")
  check_warning(tab, model)
  check_guides(tab, model, reading)
  tab.click("Trips")
  check_warning(tab, model)
  check_trips(tab, model)
  tab.visit("/rapids/maw")
  check_warning(tab, model)
  check_maw(tab, model)
}
