// The frame around every screen.
import icons { Icon }
import router
import widgets/dialog
import widgets/toasts
import widgets/tooltips
import ../logbook { Stretch }
import ../store
import ./notices { Notices }
import ./trip_form

pub view Layout(children: view()) {
  <div class="shell">
    <header>
      <a class="brand" href="/" aria-label="Water Log">
        <Icon name={icons.waves}/><span class="wide-only">"Water Log"</span>
      </a>
      <Sections/>
      if not store.is_loading and store.stretch is some(stretch) {
        <div class="row tools">
          <StretchPicker stretch={stretch}/>
          <button class="primary" on.click={trip_form.log_new(stretch)}>
            <Icon name={icons.plus}/>"Log a trip"
          </button>
        </div>
      }
    </header>
    <main class="flow">
      if store.is_loading {
        <p class="muted" role="status">"Opening the log…"</p>
      } else {
        <Notices/>
        children()
      }
    </main>
  </div>
  <trip_form.TripDialog/>
  <dialog.ConfirmDialog/>
  <toasts.ToastList/>
  <tooltips.Tooltips/>
}

view Sections() {
  fn mark(section: Str) -> Text? {
    if (router.segments().first() else "") == section { "page" } else { none }
  }

  <nav>
    <a href="/" aria-current={mark("")}><Icon class="glyph" name={icons.gauge}/>"Today"</a>
    <a href="/rapids" aria-current={mark("rapids")}>
      <Icon class="glyph" name={icons.mountain}/>"Rapids"
    </a>
    <a href="/guides" aria-current={mark("guides")}>
      <Icon class="glyph" name={icons.users}/>"Guides"
    </a>
    <a href="/trips" aria-current={mark("trips")}>
      <Icon class="glyph" name={icons.notebook_text}/>"Trips"
    </a>
    <a href="/setup" aria-current={mark("setup")}>
      <Icon class="glyph" name={icons.settings_2}/>"Setup"
    </a>
  </nav>
}

view StretchPicker(stretch: Stretch) {
  <select aria-label="Stretch" value={stretch.id} on.change={store.choose_stretch(value)}>
    for choice in store.book.stretches {
      <option value={choice.id}>{choice.name}</option>
    }
  </select>
}
