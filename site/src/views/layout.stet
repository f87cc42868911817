// The frame around every screen.
import icons { Icon }
import router
import widgets/tooltips
import ../store

pub view Layout(children: view()) {
  live section = router.segments().first() else ""

  <div class="shell">
    <header>
      <a class="brand" href="/">
        <Icon name={icons.waves}/><span class="wide-only">"Water Log"</span>
      </a>
      <nav>
        <a href="/" aria-current={if @section == "" { "page" }}>
          <Icon name={icons.gauge}/>"Today"
        </a>
      </nav>
      if not store.is_loading { <div class="row"><StretchPicker/></div> }
    </header>
    <main class="flow">
      if store.is_loading {
        <p class="muted" role="status">"Opening the log…"</p>
      } else {
        children()
      }
    </main>
  </div>
  <tooltips.Tooltips/>
}

view StretchPicker() {
  stretch = store.stretch else return

  <select aria-label="Stretch" value={stretch.id} on.change={store.choose_stretch(value)}>
    for choice in store.book.stretches {
      <option value={choice.id}>{choice.name}</option>
    }
  </select>
}
