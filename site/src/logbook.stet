// What an outfitter records: its stretches of river, its guides and their trips.
import json { Json }
import time { Date }
import unicode
import ./levels { Amount, Level, Range, Unit }

pub type Name = Text where not it.is_blank(), "Enter a name."

pub fn is_same_name(first: Str, second: Str) -> Bool { name_key(first) == name_key(second) }

// What's left of a name without the differences that come from how it was typed. The zero-width
// characters go first, since one could split a gap, or part a letter from its accent.
fn name_key(name: Str) -> Text {
  var plain = ""
  for c in name.chars {
    match c {
      '\u{2018}'..='\u{201b}' | '\u{2bc}' => plain.push('\'')  // Curly apostrophes.
      '\u{201c}'..='\u{201f}' => plain.push('"')               // Curly quotes.
      else => if not unicode.is_default_ignorable(c) { plain.push_char(c) }
    }
  }

  unicode.name_key(unicode.words(plain).join(" "))
}

pub table Grade | numeral: Str {
  one           | "I"
  two           | "II"
  three         | "III"
  four          | "IV"
  five          | "V"
  six           | "VI"
}

pub data Rapid { key id: Text, name: Name, grade: Grade }

pub type Margin = Amount where 0 <= it <= 1_000_000, "Enter an amount from 0 to 1,000,000."
pub type BandHeight = Amount where 0.1 <= it <= 100_000, "Enter an amount from 0.1 to 100,000."
pub type Days = Int where 1 <= it <= 3650, "Enter from 1 to 3,650 days."
pub type TripCount = Int where 1 <= it <= 100, "Enter from 1 to 100 trips."

// The outfitter's own idea of similar water, of lately, and of enough. The two margins are
// separate because a trip on higher water usually says more about today than one on lower water.
pub data Policy { below: Margin, above: Margin, recent_days: Days, trips_needed: TripCount }

// The rapids are in the order that a boat meets them.
pub data Stretch {
  key id: Text,
  name: Name,
  unit: Unit,
  band_height: BandHeight,
  policy: Policy,
  rapids: List<Rapid>,
}

// The levels that the outfitter counts as similar to this one.
pub fn Stretch.similar_to(self, level: Level) -> Range {
  claim result.low.units == level.units - @policy.below.units
  claim result.high.units == level.units + @policy.above.units

  Range { low: level - @policy.below, high: level + @policy.above }
}

// A guide who has left stays in the log, since her trips still say something about the river.
pub data Guide { key id: Text, name: Name, is_active: Bool = true }

pub table Role | label: Str    | is_in_charge: Bool {
  leader       | "Trip leader" | true
  guide        | "Guide"       | true
  trainee      | "Trainee"     | false
}

pub table Outcome | label: Str | meaning: Str                       | is_run: Bool | is_trouble: Bool {
  clean           | "Clean"    | "On line"                          | true         | false
  scrappy         | "Scrappy"  | "Off line, but everyone stayed in" | true         | false
  swim            | "Swim"     | "Someone was in the water"         | true         | true
  pin             | "Pin"      | "The boat was stuck or wrapped"    | true         | true
  flip            | "Flip"     | "The boat turned over"             | true         | true
  portaged        | "Portaged" | "The boat was carried or lined"    | false        | false
  skipped         | "Skipped"  | "The trip didn't reach this rapid" | false        | false
}

// How one rapid went on one trip.
pub data Passage { outcome: Outcome, note: Text = "" }

// One guide's trip in one boat. The passages are keyed by the rapid's id, so a trip can't run a
// rapid twice.
pub data Trip {
  key id: Text,
  stretch_id: Text,
  guide_id: Text,
  date: Date,
  level: Level,
  role: Role,
  passages: Map<Text, Passage>,
  note: Text = "",
  trainee_id: Text? = none,  // A guide who rode along in this boat, to learn the stretch.
}

// A rapid that was added to the stretch after this trip has no passage, and so wasn't run.
pub fn Trip.outcome_at(self, rapid_id: Str) -> Outcome {
  @passages.get(rapid_id)?.outcome else :skipped
}

// Whether anything of this trip would be lost along with a rapid.
pub fn Trip.has_record_at(self, rapid_id: Str) -> Bool {
  passage = @passages.get(rapid_id) else return false
  passage.outcome != :skipped or not passage.note.is_blank()
}

// Whether this is the trip's own guide, or the trainee who rode along.
pub fn Trip.has_on_board(self, guide: Guide) -> Bool {
  @guide_id == guide.id or @trainee_id == guide.id
}

// Whether this trip and another on its stretch and day may be one boat that was logged twice: the
// guide of either was in the other.
pub fn Trip.may_be_boat_of(self, guide_id: Text, trainee_id: Text?) -> Bool {
  claim result
    == ([some(guide_id), trainee_id].has(@guide_id) or [some(@guide_id), @trainee_id].has(guide_id))

  @guide_id == guide_id or @trainee_id == guide_id or trainee_id == @guide_id
}

// The form refuses such a date, but a backup or a wrong clock can bring one.
pub fn Trip.is_dated_after(self, today: Date) -> Bool { @date.day_number() > today.day_number() }

// Every figure about a level goes through this test.
pub fn Trip.is_on(self, stretch: Stretch, range: Range) -> Bool {
  claim result == (@stretch_id == stretch.id and range.low <= @level <= range.high)

  @stretch_id == stretch.id and range.has(@level)
}

pub data Logbook {
  stretches: List<Stretch>,
  guides: List<Guide>,
  trips: List<Trip>,
  unwanted: List<Text> = [],  // The ids of trips that adding from a backup mustn't bring in.
}

pub Logbook is Json

pub const removed_guide_name = "A guide who was removed"

pub fn Logbook.guide_name(self, id: Str) -> Text {
  @guides.first_where(guide => guide.id == id)?.name else removed_guide_name
}

pub fn Logbook.has_guide(self, id: Str) -> Bool { @guides.any(it => it.id == id) }

pub type Missing = stretch | guide | trainee

// The first of those that a trip names and this log hasn't, if there is one.
pub fn Logbook.missing_for(self, trip: Trip) -> Missing? {
  if not @stretches.any(it => it.id == trip.stretch_id) { return :stretch }
  if not @has_guide(trip.guide_id) { return :guide }
  if trip.trainee_id is some(id) and not @has_guide(id) { :trainee } else { none }
}

// Whether a trip that was deleted from a stretch would mean the same if it were put back. While it
// was gone, it didn't stop the unit from being changed or a rapid from being removed.
pub fn Logbook.still_fits(self, trip: Trip, before: Stretch) -> Bool {
  claim result
    == (@stretches.first_where(it => it.id == trip.stretch_id) is some(stretch)
      and stretch.unit == before.unit
      and every rapid in before.rapids {
        if trip.passages.get(rapid.id) is some(passage)
            and (passage.outcome != :skipped or not passage.note.is_blank()) {
          stretch.rapids.any(it => it.id == rapid.id)
        }
      })

  now = @stretches.first_where(it => it.id == trip.stretch_id) else return false
  now.unit == before.unit and before.rapids.all(rapid => {
    not trip.has_record_at(rapid.id) or now.rapids.any(it => it.id == rapid.id)
  })
}
