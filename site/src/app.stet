import calls { CallError }
import ./views/guides_screen
import ./views/layout { Layout }
import ./views/rapid_screens
import ./views/setup_screen
import ./views/today_screen
import ./views/trips_screen

view NotFound(_: CallError) at else in Layout {
  <title>"Not found · Water Log"</title>
  <div class="empty">
    <h1>"There's no such page"</h1>
    <a href="/">"Go to today's water"</a>
  </div>
}
