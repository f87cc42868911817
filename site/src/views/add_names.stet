// The names that a preview of adding shows.
import ../logbook { Logbook, Name, Stretch, Trip, removed_guide_name }

// Our guides' names and our stretches, by id, as they'd be once some records were saved.
pub type Names { guides: Map<Text, Name>, pub readonly stretches: Map<Text, Stretch> }

// As in storage, a record takes the place of ours that has the same id.
pub fn names_after(records: Logbook, here: Logbook) -> Names {
  var guides = Map.of(here.guides, guide => (guide.id, guide.name))
  var stretches = Map.of(here.stretches, stretch => (stretch.id, stretch))
  for guide in records.guides { guides[guide.id] = guide.name }
  for stretch in records.stretches { stretches[stretch.id] = stretch }

  Names { guides, stretches }
}

pub fn Names.of_guide(self, id: Str) -> Text { @guides.get(id) else removed_guide_name }

pub fn Names.of_stretch(self, id: Str) -> Text {
  @stretches.get(id)?.name else "A stretch that was removed"
}

pub fn Names.of_trip(self, trip: Trip) -> Text {
  "{@of_guide(trip.guide_id)} on {@of_stretch(trip.stretch_id)}"
}

// The stretches, guides and rapids among these records that our log hasn't.
pub fn new_names(records: Logbook, here: Logbook) -> List<Text> {
  var names = records.guides.map(guide => "Guide: {guide.name}")
  for stretch in records.stretches {
    if here.stretches.first_where(it => it.id == stretch.id) is some(ours) {
      for rapid in stretch.rapids {
        if not ours.rapids.has(rapid) { names.push("Rapid: {rapid.name}, on {stretch.name}") }
      }
    } else {
      rapids = stretch.rapids.map(rapid => rapid.name).join(" → ")
      names.push("Stretch: {stretch.name}, in {stretch.unit.symbol}, with {rapids}")
    }
  }

  names
}
