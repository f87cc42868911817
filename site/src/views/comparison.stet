// Our version of a trip beside the file's, with what differs marked.
import locale
import ../levels
import ../logbook { Logbook, Trip }

data Cell { text: Text, note: Text = "" }
data Line { label: Text, ours: Cell, theirs: Cell, differs: Bool }

// `names` has the stretches and guides of both trips, as they'd be once the file's was added.
pub view Comparison(ours: Trip, theirs: Trip, names: Logbook) {
  <table>
    <thead>
      <tr><th></th><th scope="col">"Ours"</th><th scope="col">"The file's"</th></tr>
    </thead>
    <tbody>
      for i, line in lines(ours, theirs, names) key i {
        <tr class.differs={line.differs}>
          <th scope="row">
            <span class="label">{line.label}</span>
            if line.differs { " "<span class="badge warning">"Differs"</span> }
          </th>
          for side, cell in [line.ours, line.theirs] key side {
            <td>
              {cell.text}
              if not cell.note.is_blank() { " "<p class="note">{cell.note}</p> }
            </td>
          }
        </tr>
      }
    </tbody>
  </table>
}

fn lines(ours: Trip, theirs: Trip, names: Logbook) -> List<Line> {
  // The question's heading has these, so they're repeated only if they differ. Two records may
  // have one name, so that goes by their ids.
  particulars = [
    Line {
      ..line("Guide", ours, theirs, it => Cell { text: names.guide_name(it.guide_id) }),
      differs: ours.guide_id != theirs.guide_id,
    },
    Line {
      ..line("Stretch", ours, theirs, it => Cell { text: names.stretch_name(it.stretch_id) }),
      differs: ours.stretch_id != theirs.stretch_id,
    },
    line("Date", ours, theirs, it => Cell { text: locale.date(it.date) }),
  ]

  var all = particulars.filter(it => it.differs)
  all.push(line("Level", ours, theirs, it => Cell { text: level_of(it, names) }))
  all.push(line("Role", ours, theirs, it => Cell { text: it.role.label }))
  if ours.trainee_id is not none or theirs.trainee_id is not none {
    all.push(Line {
      ..line("Trainee aboard", ours, theirs, it => trainee_of(it, names)),
      differs: ours.trainee_id != theirs.trainee_id,
    })
  }

  for stretch_id in Set.of([ours.stretch_id, theirs.stretch_id]) {
    for rapid_id, name in rapids_on(stretch_id, ours, names) {
      all.push(line(name, ours, theirs, it => passage_of(it, stretch_id, rapid_id)))
    }
  }

  all.push(line("Notes", ours, theirs, it => notes_of(it)))
  all
}

fn line(label: Str, our_trip: Trip, their_trip: Trip, cell_of: fn(Trip) -> Cell) -> Line {
  (ours, theirs) = (cell_of(our_trip), cell_of(their_trip))
  Line { label, ours, theirs, differs: ours != theirs }
}

fn level_of(trip: Trip, names: Logbook) -> Text {
  stretch = names.stretches.first_where(it => it.id == trip.stretch_id)
    else return levels.number_text(trip.level)
  stretch.unit.show(trip.level)
}

fn trainee_of(trip: Trip, names: Logbook) -> Cell {
  Cell { text: trip.trainee_id.map(id => names.guide_name(id)) else "Nobody" }
}

// Each rapid's name, by its id. Our trip may have a record at one that's gone, which choosing the
// file's version would lose.
fn rapids_on(stretch_id: Str, ours: Trip, names: Logbook) -> Map<Text, Text> {
  var rapids = Map<Text, Text>()
  if names.stretches.first_where(it => it.id == stretch_id) is some(stretch) {
    for rapid in stretch.rapids { rapids[rapid.id] = rapid.name }
  }

  for id, _ in ours.passages {
    if ours.stretch_id == stretch_id and ours.has_record_at(id) and not rapids.has(id) {
      rapids[id] = "A rapid that was removed"
    }
  }

  rapids
}

fn passage_of(trip: Trip, stretch_id: Str, rapid_id: Str) -> Cell {
  if trip.stretch_id != stretch_id { return Cell { text: "On another stretch" } }
  note = if trip.has_record_at(rapid_id) { trip.passages.get(rapid_id)?.note } else { none }
  Cell { text: trip.outcome_at(rapid_id).label, note: note else "" }
}

fn notes_of(trip: Trip) -> Cell {
  Cell { text: if trip.note.is_blank() { "None" } else { "" }, note: trip.note }
}
