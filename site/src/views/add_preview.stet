// What adding from a backup would do, shown before anything is saved.
import locale
import widgets/dialog
import ../adding { Answer, Group, Preview }
import ../day
import ../gauge
import ../logbook { Logbook, Trip }
import ../store
import ./add_names { Names, names_after, new_names }
import ./comparison { Comparison }
import ./form_dialog { FormDialog }

const title = "Add from a backup"

pub view AddPreview(preview: Preview, on.close) {
  if preview.verdicts.any(verdict => verdict.group() is :new | :repeat | :changed) {
    <AddForm preview={preview} on.close={on.close()}/>
  } else {
    <dialog.Dialog aria-label={title} on.close={on.close()}>
      <form on.submit={on.close()}>
        <h2>{title}</h2>
        <p>"There's nothing to add or decide."</p>
        <Groups preview={preview}/>
        <footer><button>"Close"</button></footer>
      </form>
    </dialog.Dialog>
  }
}

view AddForm(preview: Preview, on.close) {
  var answers = Map<Text, Answer>()
  live additions = preview.additions(@answers)
  live questions = questions_in(preview)

  fn add() {
    records = preview.finish(@answers) catch _ {
      waiting = @questions.first_where(it => it.is_repeat and not @answers.has(it.id)) else return
      Window.scroll_to_row("questions", waiting.id, 0.0)
      return
    }

    if store.add(records, preview.here) {
      // A stretch that was deleted here may have left a reading, perhaps in another unit.
      for stretch in records.stretches {
        if not preview.here.stretches.any(it => it.id == stretch.id) { gauge.forget(stretch.id) }
      }

      replaced = preview.count_replaced(@answers)
      added = records.trips.size - replaced
      store.announce("Added {added.with_noun("trip", "trips")} and replaced {replaced}.")
    }

    on.close()
  }

  <FormDialog
    title={title}
    accept="Add"
    check={() => { _ = preview.finish(@answers) }}
    is_changed={not @answers.is_empty()}
    is_wide={not @questions.is_empty()}
    on.submit={add()}
    on.close={on.close()}
  >
    <Groups preview={preview}/>
    <Incoming additions={@additions} here={preview.here}/>
    <div id="questions">
      for question in @questions row_height 420 {
        <QuestionCard
          question={question}
          preview={preview}
          answer={@answers.get(question.id)}
          on.answer={@answers[question.id] = value}
        />
      }
    </div>
  </FormDialog>
}

view Groups(preview: Preview) {
  // The focus starts here, or the dialog would open scrolled down to its first control.
  <ul class="list groups" tabindex="-1" autofocus>
    for group in Group.all {
      count = preview.verdicts.count(verdict => verdict.group() == group)
      if count == 0 { continue }
      <li>
        <div>
          <b>"{group.label}: {count.with_noun("trip", "trips")}"</b>
          <small>{group.fate}</small>
          for (words, times) in tally(details(group, preview)) key words {
            <p class="detail">
              <span>{words}</span>" "<span>{times.with_noun("trip", "trips")}</span>
            </p>
          }
        </div>
      </li>
    }
  </ul>
}

// What's said of each of a group's trips, if anything is.
fn details(group: Group, preview: Preview) -> List<Text> {
  if group == :misfit {
    return preview.verdicts.filter_map(it => if it is :misfit(reason) { reason } else { none })
  }

  if group != :new { return [] }
  unasked = preview.additions(Map())
  names = names_after(unasked, preview.here)
  unasked.trips.map(trip => names.of_trip(trip))
}

fn tally(texts: [Text]) -> List<(Text, Int)> {
  var counts = Map<Text, Int>()
  for text in texts { counts.get_or_insert(text, 0) += 1 }

  counts.map((text, count) => (text, count)).sorted()
}

view Incoming(additions: Logbook, here: Logbook) {
  live misdated = additions.trips.count(trip => trip.is_dated_after(day.today))
  live names = new_names(additions, here)

  if @misdated > 0 {
    <p class="alert warning">
      "{@misdated.with_noun("incoming trip is", "incoming trips are")} dated after today."
    </p>
  }

  if not @names.is_empty() {
    <div class="names">
      <h3>"New to this log"</h3>
      <p class="muted">"Check the spelling. A name that's spelled another way isn't matched."</p>
      <ul>
        for i, name in @names key i { <li>{name}</li> }
      </ul>
    </div>
  }
}

// A trip that the manager has a say in. Ours is its copy, or else the trips that it may repeat.
data Question { key id: Text, theirs: Trip, ours: List<Trip>, is_repeat: Bool }

// Those that have to be answered come first.
fn questions_in(preview: Preview) -> List<Question> {
  all = preview.verdicts.filter_map(verdict => match verdict {
    :repeat(theirs, ours) => Question { id: theirs.id, theirs, ours, is_repeat: true }
    :changed(theirs, ours) => Question { id: theirs.id, theirs, ours: [ours], is_repeat: false }
    else => none
  })

  all.sorted_by(question => not question.is_repeat)
}

// A trainee's own entry can't stand in for the trip that she rode on, since it isn't its guide's.
fn cost_of_same_run(question: Question, names: Names) -> Text? {
  if not question.is_repeat { return none }
  theirs = question.theirs
  entry = try question.ours.first_where(it => theirs.trainee_id == it.guide_id)
  (guide, trainee) = (names.of_guide(theirs.guide_id), names.of_guide(entry.guide_id))
  has_own = question.ours.any(it => it.guide_id == theirs.guide_id)
  unless = if has_own { ", unless it's the one that she has here" } else { "" }
  "“Same run” would cost {guide} the trip{unless}. If {trainee}'s entry is that ride, "
    + "it's better to add this trip with “Another run”, and delete {trainee}'s entry in Trips."
}

view QuestionCard(question: Question, preview: Preview, answer: Answer?, on.answer: Answer) {
  live records = preview.records_for([question.theirs])
  live names = names_after(@records, preview.here)
  live brought = new_names(@records, preview.here)

  theirs = question.theirs
  kind = if question.is_repeat { Group.repeat } else { Group.changed }
  heading = "{kind.label}: {@names.of_trip(theirs)}, {locale.date(theirs.date)}"
  (leave, bring) = if question.is_repeat {
    ("Same run", "Another run")
  } else {
    ("Keep ours", "Use the file's")
  }

  chosen = if question.is_repeat { answer } else { some(answer else :leave_out) }

  <div class="question" role="group" aria-label={heading}>
    <h3>
      {heading}
      if theirs.is_dated_after(day.today) { " "<span class="badge warning">"After today"</span> }
    </h3>
    for ours in question.ours {
      <Comparison ours={ours} theirs={theirs} names={@names}/>
    }
    if not @brought.is_empty() {
      <p class="brings">"The file's trip would bring new names. {@brought.join(". ")}."</p>
    }
    if cost_of_same_run(question, @names) is some(words) { <p class="alert warning">{words}</p> }
    <div class="answers" role="radiogroup" aria-label="Your answer">
      for (choice, label) in [(Answer.leave_out, leave), (Answer.bring_in, bring)] key label {
        <label>
          <input
            type="radio"
            name="answer-{question.id}"
            value={choice.name}
            checked={chosen == choice}
            on.change={on.answer(choice)}
          />
          {label}
        </label>
      }
    </div>
    if question.is_repeat {
      <small class="muted">"The same run is left out for good. Another run is added."</small>
    }
  </div>
}
