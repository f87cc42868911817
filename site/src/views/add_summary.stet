// The top of a preview of adding: how many trips are in each group, and what would come in.
import ../adding { Group, Preview }
import ../day
import ../logbook { Logbook }
import ./add_names { names_after, new_names }

pub view Groups(preview: Preview) {
  // The focus starts here, or the dialog would open scrolled down to its first control.
  <ul class="list groups" tabindex="-1" autofocus>
    for group in Group.all {
      count = preview.verdicts.count(verdict => verdict.group() == group)
      if count == 0 { continue }
      <li>
        <div>
          <b>"{group.label}: {count.with_noun("trip", "trips")}"</b>
          <small>{group.fate}</small>
          for (words, times) in tally(details(group, preview)) key words {
            <p class="detail">
              <span>{words}</span>" "<span>{times.with_noun("trip", "trips")}</span>
            </p>
          }
        </div>
      </li>
    }
  </ul>
}

// What's said of each of a group's trips, if anything is.
fn details(group: Group, preview: Preview) -> List<Text> {
  if group == :misfit {
    return preview.verdicts.filter_map(it => if it is :misfit(reason) { reason } else { none })
  }

  if group != :new { return [] }
  unasked = preview.additions(Map())
  names = names_after(unasked, preview.here)
  unasked.trips.map(trip => names.of_trip(trip))
}

fn tally(texts: [Text]) -> List<(Text, Int)> {
  var counts = Map<Text, Int>()
  for text in texts { counts.get_or_insert(text, 0) += 1 }

  counts.map((text, count) => (text, count)).sorted()
}

pub view Incoming(additions: Logbook, here: Logbook) {
  live misdated = additions.trips.count(trip => trip.is_dated_after(day.today))
  live names = new_names(additions, here)

  if @misdated > 0 {
    <p class="alert warning">
      "{@misdated.with_noun("incoming trip is", "incoming trips are")} dated after today."
    </p>
  }

  if not @names.is_empty() {
    <div class="names">
      <h3>"New to this log"</h3>
      <p class="muted">"Check the spelling. A name that's spelled another way isn't matched."</p>
      <ul>
        for i, name in @names key i { <li>{name}</li> }
      </ul>
    </div>
  }
}
