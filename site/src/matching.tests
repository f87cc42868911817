// Lining two logs up, and what then arrives with the trips.
import ./arrivals
import ./logbook { Name, Outcome }
import ./testing/fixtures { gorge, trip }

const office = Logbook {
  stretches: [gorge],
  guides: [Guide { id: "ana", name: "Ana" }, Guide { id: "zoe", name: "Zoé", is_active: false }],
  trips: [],
}

// Each rapid is written as its id and its name, as in "gate:Gate".
fn stretch_of(rapids: Str, id: Str = "gorge", name: Name = "Gorge") -> Stretch {
  listed = rapids.words().list().map(word => {
    (rapid_id, rapid_name) = word.cut(':')
    Rapid { id: rapid_id, name: rapid_name else panic("a rapid needs a name"), grade: :two }
  })

  Stretch { ..gorge, id, name, rapids: listed }
}

// A trip that swam at each of these rapids, and wrote the rapid's id there.
fn swim_at(ids: Str, stretch: Str = "gorge") -> Trip {
  passages = Map.of(ids.words().list(), id => (Text(id), Passage { outcome: :swim, note: id }))
  Trip { ..trip(5, stretch: stretch), passages }
}

fn matched(stretches: List<Stretch>) -> Matching {
  between(office, Logbook { ..office, stretches })
}

fn reason(matching: Matching, made: Trip) -> Text {
  _ = matching.place(made) catch e { return e.reason }
  ""
}

fn rapids_after(matching: Matching, trips: [Trip]) -> Text {
  placed = trips.map(it => matching.place(it))
  stretch = arrivals.stretches_for(placed, matching, office).first() else gorge
  stretch.rapids.map(rapid => rapid.name).join(" ")
}

test "a record matches its own copy before one of the same name" {
  swapped = Logbook {
    stretches: [stretch_of("gate:Maw maw:Gate", name: "Canyon")],
    guides: [Guide { id: "ana", name: "Zoé" }],
    trips: [],
  }

  here = Logbook { ..office, stretches: [stretch_of("a:A", id: "other", name: "Canyon"), gorge] }
  made = trip(5.25, maw: :flip, role: :leader, note: "Cold.", maw_note: "Go left.")
  expect between(here, swapped).place(made) == made
}

test "a record with no copy here matches by name, whatever the case or the accent's typing" {
  file = Logbook {
    stretches: [stretch_of("g:gate m:MAW", id: "theirs", name: "gorge")],
    guides: [Guide { id: "ana", name: "Anna" }, Guide { id: "z", name: "ZOE\u{301}" }],
    trips: [],
  }

  matching = between(office, file)
  placed = matching.place(Trip { ..swim_at("m g", stretch: "theirs"), guide_id: "z" })
  expect (placed.stretch_id, placed.guide_id) == ("gorge", "zoe")
  expect placed.passages.map((id, passage) => "{passage.note} at {id}") == ["m at maw", "g at gate"]
  expect arrivals.guides_for([placed], matching, office).is_empty()
  expect arrivals.stretches_for([placed], matching, office).is_empty()
}

test "a new guide comes only with her trip, and a new stretch comes whole" {
  upper = stretch_of("gate:Gate slot:Slot", id: "upper", name: "Upper")
  anna = Guide { id: "anna", name: "Anna", is_active: false }
  file = Logbook {
    stretches: [upper, stretch_of("a:A", id: "lower", name: "Lower")],
    guides: [anna, Guide { id: "dot", name: "Dot" }],
    trips: [],
  }

  matching = between(office, file)
  placed = matching.place(Trip { ..swim_at("slot", stretch: "upper"), guide_id: "anna" })
  expect arrivals.guides_for([placed], matching, office) == [anna]
  expect arrivals.stretches_for([placed], matching, office) == [upper]
}

test "a trainee aboard is matched as a guide is, or else comes in with her ride" {
  (aboard, placed_as, brought) = each(("z", "zoe", ""), ("zoe", "zoe", ""), ("cy", "cy", "Cy"))
  zoe = if aboard == "z" { ("z", "zoé") } else { ("zoe", "Zo") }
  guides =
    [("ana", "Ana"), zoe, ("cy", "Cy"), ("dot", "Dot")].map(((id, name)) => Guide { id, name })
  matching = between(office, Logbook { ..office, guides })
  placed = matching.place(trip(5, aboard: aboard))
  expect placed == trip(5, aboard: placed_as)
  expect arrivals.guides_for([placed], matching, office).map(it => it.name).join(" ") == brought
}

test "a trip can't be placed if its trainee is missing from the file, unmatched, or its guide" {
  guides = [Guide { id: "ana", name: "Anna" }, Guide { id: "a", name: "Ana" }].list()
  matching = between(office, Logbook { ..office, guides })
  expect reason(matching, trip(5, aboard: "zoe")) == "The trainee aboard is missing from the file."
  expect reason(matching, trip(5, aboard: "a"))
    == "The name Ana could mean more than one guide. Rename Ana here, and add again."
  expect reason(matching, trip(5, aboard: "ana"))
    == "The guide and the trainee aboard both match Ana."
}

test "a new rapid goes just after the nearest one upstream that's here, or else first" {
  for (theirs, needed, after) in [
    ("gate:Gate x:X maw:Maw", "x", "Gate X Maw"),
    ("gate:Gate x:X maw:Maw", "gate", "Gate Maw"),
    ("x:X y:Y maw:Maw", "y x", "X Y Gate Maw"),
    ("x:X y:Y maw:Maw", "y", "Y Gate Maw"),
    ("gate:Gate x:X y:Y z:Z", "z x", "Gate X Z Maw"),
    ("maw:Maw x:X gate:Gate y:Y", "x y", "Gate Y Maw X"),
  ] {
    expect rapids_after(matched([stretch_of(theirs)]), [swim_at(needed)]) == after
  }
}

test "a skipped rapid is needed only if it was written about" {
  matching = matched([stretch_of("gate:Gate x:X")])
  var made = swim_at("gate")
  made.passages["x"] = Passage { outcome: :skipped, note: " " }
  made.passages["gone"] = Passage { outcome: :skipped }
  expect rapids_after(matching, [made]) == "Gate Maw"
  made.passages["x"] = Passage { outcome: :skipped, note: "Tree across." }
  expect rapids_after(matching, [made]) == "Gate X Maw"
}

test "of two stretches that would match one of ours, only its own copy does" {
  matching = matched([
    stretch_of("gate:Gate x:Ledge", name: "Canyon"),
    stretch_of("x:Maw y:ledge z:Slot", id: "second"),
  ])
  expect rapids_after(matching, [swim_at("x")]) == "Gate Ledge Maw"
  expect matching.place(swim_at("x")).outcome_at("maw") == :skipped
  expect reason(matching, swim_at("x", stretch: "second"))
    == "The name Gorge could mean more than one stretch. Rename Gorge here, and add again."
}

test "if neither of two namesakes is our guide's own copy, neither matches her" {
  guides = [Guide { id: "a", name: "Ana" }, Guide { id: "b", name: "ANA" }].list()
  matching = between(office, Logbook { ..office, guides })
  for guide in guides {
    expect matching.place(trip(5, guide: guide.id)) fails Misfit { .. }
  }
}

test "a name that fits two here matches neither, even if the file has a copy of one" {
  here = Logbook { ..office, guides: office.guides + [Guide { id: "second", name: "ANA" }] }
  stranger = Guide { id: "a", name: "ana" }
  for guides in [[stranger].list(), [stranger, office.guides[0]].list()] {
    expect reason(between(here, Logbook { ..office, guides }), trip(5, guide: "a"))
      == "The name ana could mean more than one guide. Rename ana here, and add again."
  }
}

test "two namesakes who are both new come in as two guides" {
  guides = [Guide { id: "c", name: "Cy" }, Guide { id: "d", name: "CY" }].list()
  matching = between(office, Logbook { ..office, guides })
  expect arrivals.guides_for([matching.place(trip(5, guide: "c", aboard: "d"))], matching, office)
    == guides
}

test "a trip that can't be placed is given the reason" {
  matching = matched([stretch_of("maw:Jaws m:Maw")])
  expect reason(matching, swim_at("maw", stretch: "gone"))
    == "The stretch is missing from the file."
  expect reason(matching, Trip { ..swim_at("maw"), guide_id: "gone" })
    == "The guide is missing from the file."
  expect reason(matching, swim_at("gate")) == "A rapid on Gorge is missing from the file."
  expect reason(matching, swim_at("maw m"))
    == "The name Maw could mean more than one rapid on Gorge. Rename Maw here, and add again."
  expect reason(matched([Stretch { ..gorge, unit: :meters }]), trip(5))
    == "Gorge is in feet here, but in meters in the file. Levels are never converted."
}

test "an unmatched rapid that was skipped neither keeps a trip out nor hides its flip" {
  var made = swim_at("maw m")
  made.passages["maw"] = Passage { outcome: :flip }
  made.passages["m"] = Passage { outcome: :skipped }
  expect matched([stretch_of("maw:Jaws m:Maw")]).place(made).outcome_at("maw") == Outcome.flip
}
