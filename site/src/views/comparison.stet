// Our version of a trip beside the file's, with what differs marked.
import locale
import ../levels
import ../logbook { Trip }
import ./add_names { Names }

// Two guides or two stretches may have one name, so a cell that names one has its id too.
data Cell { text: Text, note: Text = "", id: Text? = none }
data Line { label: Text, ours: Cell, theirs: Cell }

fn Line.differs(self) -> Bool { @ours != @theirs }

pub view Comparison(ours: Trip, theirs: Trip, names: Names) {
  <table>
    <thead>
      <tr><th></th><th scope="col">"Ours"</th><th scope="col">"The file's"</th></tr>
    </thead>
    <tbody>
      for i, line in lines(ours, theirs, names) key i {
        <tr class.differs={line.differs()}>
          <th scope="row">
            <span class="label">{line.label}</span>
            if line.differs() { " "<span class="badge warning">"Differs"</span> }
          </th>
          for side, cell in [line.ours, line.theirs] key side {
            <td>
              {cell.text}
              if not cell.note.is_blank() { " "<p class="note">{cell.note}</p> }
            </td>
          }
        </tr>
      }
    </tbody>
  </table>
}

fn lines(ours: Trip, theirs: Trip, names: Names) -> List<Line> {
  // The question's heading has these, so they're repeated only if they differ.
  particulars = [
    line("Guide", ours, theirs, it => guide_cell(it.guide_id, names)),
    line("Stretch", ours, theirs, it => stretch_cell(it.stretch_id, names)),
    line("Date", ours, theirs, it => Cell { text: locale.date(it.date) }),
  ]

  var all = particulars.filter(it => it.differs())
  all.push(line("Level", ours, theirs, it => Cell { text: level_of(it, names) }))
  all.push(line("Role", ours, theirs, it => Cell { text: it.role.label }))
  if ours.trainee_id is not none or theirs.trainee_id is not none {
    all.push(line("Trainee aboard", ours, theirs, it => trainee_of(it, names)))
  }

  for stretch_id in Set.of([ours.stretch_id, theirs.stretch_id]) {
    for rapid_id, name in rapids_on(stretch_id, ours, names) {
      all.push(line(name, ours, theirs, it => passage_of(it, stretch_id, rapid_id)))
    }
  }

  all.push(line("Notes", ours, theirs, it => notes_of(it)))
  all
}

fn line(label: Str, ours: Trip, theirs: Trip, cell_of: fn(Trip) -> Cell) -> Line {
  Line { label, ours: cell_of(ours), theirs: cell_of(theirs) }
}

fn guide_cell(id: Text, names: Names) -> Cell { Cell { text: names.of_guide(id), id } }

fn stretch_cell(id: Text, names: Names) -> Cell { Cell { text: names.of_stretch(id), id } }

fn level_of(trip: Trip, names: Names) -> Text {
  stretch = names.stretches.get(trip.stretch_id) else return levels.number_text(trip.level)
  stretch.unit.show(trip.level)
}

fn trainee_of(trip: Trip, names: Names) -> Cell {
  trip.trainee_id.map(id => guide_cell(id, names)) else Cell { text: "Nobody" }
}

// Each rapid's name, by its id. Our trip may have a record at one that's gone, which choosing the
// file's version would lose.
fn rapids_on(stretch_id: Str, ours: Trip, names: Names) -> Map<Text, Text> {
  var rapids = Map<Text, Text>()
  if names.stretches.get(stretch_id) is some(stretch) {
    for rapid in stretch.rapids { rapids[rapid.id] = rapid.name }
  }

  for id, _ in ours.passages {
    if ours.stretch_id == stretch_id and ours.has_record_at(id) and not rapids.has(id) {
      rapids[id] = "A rapid that was removed"
    }
  }

  rapids
}

fn passage_of(trip: Trip, stretch_id: Str, rapid_id: Str) -> Cell {
  if trip.stretch_id != stretch_id { return Cell { text: "On another stretch" } }
  note = if trip.has_record_at(rapid_id) { trip.passages.get(rapid_id)?.note } else { none }
  Cell { text: trip.outcome_at(rapid_id).label, note: note else "" }
}

fn notes_of(trip: Trip) -> Cell {
  Cell { text: if trip.note.is_blank() { "None" } else { "" }, note: trip.note }
}
