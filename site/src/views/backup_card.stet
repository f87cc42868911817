// Saves the log to a file, and brings it back from one.
import browser
import icons { Icon }
import uploads
import widgets/toasts
import ../backup
import ../day
import ../gauge
import ../keeping
import ../store
import ./erasing

pub view BackupCard() {
  task look { await keeping.catch_up() }

  <section class="card stack">
    <hgroup>
      <h2>"Backup"</h2>
      <p>
        "The log is kept in this browser and nowhere else. "
        "Download a copy now and then, or to move it to another device."
      </p>
    </hgroup>
    <div class="row">
      <button on.click={download()}><Icon name={icons.download}/>"Download a backup"</button>
      <uploads.FileButton
        accept=".json"
        multiple={false}
        disabled={store.is_unavailable}
        on.files={for file in value { restore(file) }}
      >
        <Icon name={icons.upload}/>"Restore a backup"
      </uploads.FileButton>
    </div>
    <p class="muted" role="status">
      if keeping.has_agreed {
        "This browser has agreed to keep the log, unless you clear it yourself."
      } else {
        "This browser hasn't agreed to keep the log, and may clear it. Only a backup protects it."
      }
    </p>
  </section>
}

fn download() {
  // Such a file would be no use, and might take the place of a good one.
  if store.is_unavailable or store.book.stretches.is_empty() {
    toasts.show("There's no log here that can be backed up.", kind: :error)
    return
  }

  Files.download(File([backup.write(store.book)], "water-log-{day.today}.json"))
}

action restore(file: File) {
  skip if running

  text = await Files.read_text(file) else ""
  book = backup.parse(text) catch e {
    toasts.show(e.reason, kind: :error)
    return
  }

  going = store.book.trips.size.with_noun("trip", "trips")
  detail = backup.describe(book, day.catch_up()) + " The log here has {going}, and will be erased."
  if not await erasing.confirm("Replace this log?", detail, "Replace") { return }

  store.restore(book)
  for stretch in book.stretches { gauge.forget(stretch.id) }

  store.announce("Restored {book.trips.size.with_noun("trip", "trips")}.")
}
