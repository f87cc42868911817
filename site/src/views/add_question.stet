// What a preview of adding asks about one of the file's trips.
import locale
import ../adding { Answer, Group, Preview, Verdict }
import ../day
import ../logbook { Trip }
import ./add_names { Names, names_after, new_names }
import ./comparison { Comparison }

pub view Question(verdict: Verdict, preview: Preview, edit answers: Map<Text, Answer>) {
  match verdict {
    :repeat(theirs, ours) => <Card group={:repeat} theirs={theirs} ours={ours} preview={preview}>
      view ending(names) {
        if cost_of_same_run(theirs, ours, names) is some(words) {
          <p class="alert warning">{words}</p>
        }
        <Choices
          trip_id={theirs.id}
          leave_out="Same run"
          bring_in="Another run"
          chosen={@answers.get(theirs.id)}
          on.answer={@answers[theirs.id] = value}
        />
        <small class="muted">"The same run is left out for good. Another run is added."</small>
      }
    </Card>
    :changed(theirs, ours) => <Card
      group={:changed}
      theirs={theirs}
      ours={[ours]}
      preview={preview}
    >
      view ending(_) {
        <Choices
          trip_id={theirs.id}
          leave_out="Keep ours"
          bring_in="Use the file's"
          chosen={@answers.get(theirs.id) else :leave_out}
          on.answer={@answers[theirs.id] = value}
        />
      }
    </Card>
    else => {}
  }
}

// A trainee's own entry can't stand in for the trip that she rode on, since it isn't its guide's.
fn cost_of_same_run(theirs: Trip, ours: [Trip], names: Names) -> Text? {
  entry = try ours.first_where(it => theirs.trainee_id == it.guide_id)
  (guide, trainee) = (names.of_guide(theirs.guide_id), names.of_guide(entry.guide_id))
  has_own = ours.any(it => it.guide_id == theirs.guide_id)
  unless = if has_own { ", unless it's the one that she has here" } else { "" }
  "“Same run” would cost {guide} the trip{unless}. If {trainee}'s entry is that ride, "
    + "it's better to add this trip with “Another run”, and delete {trainee}'s entry in Trips."
}

// The file's trip beside each of ours, and what it would bring with it.
view Card(group: Group, theirs: Trip, ours: [Trip], preview: Preview, ending: view(Names)) {
  live records = preview.records_for([theirs])
  live names = names_after(@records, preview.here)
  live brought = new_names(@records, preview.here)

  heading = "{group.label}: {@names.of_trip(theirs)}, {locale.date(theirs.date)}"

  <div class="question" role="group" aria-label={heading}>
    <h3>
      {heading}
      if theirs.is_dated_after(day.today) { " "<span class="badge warning">"After today"</span> }
    </h3>
    for trip in ours {
      <Comparison ours={trip} theirs={theirs} names={@names}/>
    }
    if not @brought.is_empty() {
      <p class="brings">"The file's trip would bring new names. {@brought.join(". ")}."</p>
    }
    ending(@names)
  </div>
}

// `leave_out` and `bring_in` are the labels of those answers.
view Choices(trip_id: Str, leave_out: Str, bring_in: Str, chosen: Answer?, on.answer: Answer) {
  <div class="answers" role="radiogroup" aria-label="Your answer">
    for (choice, label) in [(Answer.leave_out, leave_out), (Answer.bring_in, bring_in)] key label {
      <label>
        <input
          type="radio"
          name="answer-{trip_id}"
          value={choice.name}
          checked={chosen == choice}
          on.change={on.answer(choice)}
        />
        {label}
      </label>
    }
  </div>
}
