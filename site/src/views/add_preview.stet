// What adding from a backup would do, shown before anything is saved.
import widgets/dialog
import ../adding { Answer, Group, Preview }
import ../day
import ../gauge
import ../logbook { Logbook }
import ../store
import ./form_dialog { FormDialog }

const title = "Add from a backup"

pub view AddPreview(preview: Preview, on.close) {
  if preview.verdicts.any(verdict => verdict.group() is :new | :repeat | :changed) {
    <AddForm preview={preview} on.close={on.close()}/>
  } else {
    <dialog.Dialog aria-label={title} on.close={on.close()}>
      <form on.submit={on.close()}>
        <h2>{title}</h2>
        <p>"There's nothing to add or decide."</p>
        <Groups preview={preview}/>
        <footer><button>"Close"</button></footer>
      </form>
    </dialog.Dialog>
  }
}

view AddForm(preview: Preview, on.close) {
  var answers = Map<Text, Answer>()
  var was_refused = false
  live problem = if @was_refused { problem_with(preview, @answers) } else { "" }
  live additions = preview.additions(@answers)

  fn add() {
    @was_refused = true
    records = preview.finish(@answers) catch _ { return }
    if store.add(records, preview.here) {
      // A stretch that was deleted here may have left a reading, perhaps in another unit.
      for stretch in records.stretches {
        if not preview.here.stretches.any(it => it.id == stretch.id) { gauge.forget(stretch.id) }
      }

      replaced = preview.count_replaced(@answers)
      added = records.trips.size - replaced
      store.announce("Added {added.with_noun("trip", "trips")} and replaced {replaced}.")
    }

    on.close()
  }

  <FormDialog
    title={title}
    accept="Add"
    problem={@problem}
    is_changed={not @answers.is_empty()}
    on.submit={add()}
    on.close={on.close()}
  >
    <Groups preview={preview}/>
    <Incoming additions={@additions} here={preview.here}/>
  </FormDialog>
}

fn problem_with(preview: Preview, answers: Map<Text, Answer>) -> Text {
  _ = preview.finish(answers) catch e { return e.reason }
  ""
}

view Groups(preview: Preview) {
  <ul class="list groups">
    for group in Group.all {
      count = preview.verdicts.count(verdict => verdict.group() == group)
      if count == 0 { continue }
      <li>
        <div>
          <b>"{group.label}: {count.with_noun("trip", "trips")}"</b>
          <small>{group.fate}</small>
          for (words, times) in tally(details(group, preview)) key words {
            <p class="detail"><span>{words}</span>" "<span>{times.with_commas()}</span></p>
          }
        </div>
      </li>
    }
  </ul>
}

// What's said of each of a group's trips, if anything is.
fn details(group: Group, preview: Preview) -> List<Text> {
  if group == :misfit {
    return preview.verdicts.filter_map(it => if it is :misfit(reason) { reason } else { none })
  }

  if group != :new { return [] }
  unasked = preview.additions(Map())
  names = Logbook {
    stretches: preview.here.stretches + unasked.stretches,
    guides: preview.here.guides + unasked.guides,
    trips: [],
  }

  unasked.trips.map(trip => {
    stretch = names.stretches.first_where(it => it.id == trip.stretch_id)
      else panic("a trip that's placed has a stretch")
    "{names.guide_name(trip.guide_id)} on {stretch.name}"
  })
}

fn tally(texts: [Text]) -> List<(Text, Int)> {
  var counts = Map<Text, Int>()
  for text in texts { counts.get_or_insert(text, 0) += 1 }

  counts.map((text, count) => (text, count)).sorted()
}

view Incoming(additions: Logbook, here: Logbook) {
  live misdated = additions.trips.count(trip => trip.is_dated_after(day.today))
  live names = new_names(additions, here)

  if @misdated > 0 {
    <p class="alert warning">
      "{@misdated.with_noun("incoming trip is", "incoming trips are")} dated after today."
    </p>
  }

  if not @names.is_empty() {
    <div class="names">
      <h3>"New to this log"</h3>
      <p class="muted">"Check the spelling. A name that's spelled another way isn't matched."</p>
      <ul>
        for i, name in @names key i { <li>{name}</li> }
      </ul>
    </div>
  }
}

// The stretches, guides and rapids among these records that our log hasn't.
fn new_names(records: Logbook, here: Logbook) -> List<Text> {
  var names = records.guides.map(guide => "Guide: {guide.name}")
  for stretch in records.stretches {
    if here.stretches.first_where(it => it.id == stretch.id) is some(ours) {
      for rapid in stretch.rapids {
        if not ours.rapids.has(rapid) { names.push("Rapid: {rapid.name}, on {stretch.name}") }
      }
    } else {
      rapids = stretch.rapids.map(rapid => rapid.name).join(" → ")
      names.push("Stretch: {stretch.name}, in {stretch.unit.symbol}, with {rapids}")
    }
  }

  names
}
