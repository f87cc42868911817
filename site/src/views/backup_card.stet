// Saves the log to a file, brings it back from one, and adds another log's trips to it.
import browser
import icons { Icon }
import uploads
import widgets/toasts
import ../adding { Answer, Preview }
import ../backup
import ../day
import ../example/example
import ../gauge
import ../keeping
import ../logbook { Logbook }
import ../store
import ./add_preview { AddPreview }
import ./erasing

pub view BackupCard() {
  var opened: Preview? = none

  task look { await keeping.catch_up() }

  action begin_adding(file: File) {
    skip if running

    book = await read_backup(file) else return
    if refusal_to_add(book) is some(reason) {
      toasts.show(reason, kind: :error)
      return
    }

    _ = day.catch_up()
    @opened = adding.preview(store.book, book)
  }

  fn finish_adding(preview: Preview, answers: Map<Text, Answer>) {
    records = preview.finish(answers) catch _ { return }
    @opened = none
    if not store.add(records, preview.here) { return }

    // A stretch that was deleted here may have left a reading, perhaps in another unit.
    for stretch in records.stretches {
      if not preview.here.stretches.any(it => it.id == stretch.id) { gauge.forget(stretch.id) }
    }

    replaced = preview.count_replaced(answers)
    added = records.trips.size - replaced
    store.announce("Added {added.with_noun("trip", "trips")} and replaced {replaced}.")
  }

  <section class="card stack">
    <hgroup>
      <h2>"Backup"</h2>
      <p>
        "The log is kept in this browser and nowhere else. "
        "Download a copy now and then, or to move it to another device. "
        "Restoring replaces everything, and adding brings in another device's trips."
      </p>
    </hgroup>
    <div class="row">
      <button on.click={download()}><Icon name={icons.download}/>"Download a backup"</button>
      <uploads.FileButton
        accept=".json"
        multiple={false}
        disabled={store.is_unavailable}
        on.files={for file in value { restore(file) }}
      >
        <Icon name={icons.upload}/>"Restore a backup"
      </uploads.FileButton>
      <uploads.FileButton
        accept=".json"
        multiple={false}
        on.files={for file in value { begin_adding(file) }}
      >
        <Icon name={icons.file_plus}/>"Add from a backup"
      </uploads.FileButton>
    </div>
    <p class="muted" role="status">
      if keeping.has_agreed {
        "This browser has agreed to keep the log, unless you clear it yourself."
      } else {
        "This browser hasn't agreed to keep the log, and may clear it. Only a backup protects it."
      }
    </p>
  </section>
  if @opened is some(preview) {
    <AddPreview preview={preview} on.add={finish_adding(preview, value)} on.close={@opened = none}/>
  }
}

fn download() {
  // Such a file would be no use, and might take the place of a good one.
  if store.is_unavailable or store.book.stretches.is_empty() {
    toasts.show("There's no log here that can be backed up.", kind: :error)
    return
  }

  Files.download(File([backup.write(store.book)], "water-log-{day.today}.json"))
}

// If the file isn't a sound backup, this says why and returns none.
fn read_backup(file: File) -> Logbook? {
  text = await Files.read_text(file) else ""
  backup.parse(text) catch e {
    toasts.show(e.reason, kind: :error)
    return none
  }
}

fn refusal_to_add(file: Logbook) -> Str? {
  if store.is_unavailable {
    "The browser wouldn't open the saved log, so nothing can be added to it."
  } else if store.is_example {
    "Nothing can be added to the example. Start your own log, or restore a backup."
  } else if file.trips.any(example.is_made_up) {
    "That backup has the example's made-up trips, so it can't be added."
  } else {
    none
  }
}

action restore(file: File) {
  skip if running

  book = await read_backup(file) else return
  going = store.book.trips.size.with_noun("trip", "trips")
  detail = backup.describe(book, day.catch_up()) + " The log here has {going}, and will be erased."
  if not await erasing.confirm("Replace this log?", detail, "Replace") { return }

  store.restore(book)
  for stretch in book.stretches { gauge.forget(stretch.id) }

  store.announce("Restored {book.trips.size.with_noun("trip", "trips")}.")
}
