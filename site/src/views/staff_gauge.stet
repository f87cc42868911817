// The staff gauge beside the map. It shows a level and the water that's similar to it, and can be
// dragged to try another level.
import ../levels { Level, number_text }
import ../logbook { Stretch }
import ../staff { Staff }

pub view StaffGauge(staff: Staff, stretch: Stretch, level: Level?, on.try_level: Level) {
  fn percent(fraction: F64) -> F64 { (fraction * 1000.0).round() / 10.0 }

  <div class="staff">
    if level is some(shown) {
      similar = stretch.similar_to(shown)
      height = percent(staff.height_of(shown))
      <div class="water" style.height="{height}%"></div>
      <div
        class="bracket"
        style.bottom="{percent(staff.height_of(similar.low))}%"
        style.top="{percent(1.0 - staff.height_of(similar.high))}%"
      ></div>
      <div class="handle" style.bottom="{height}%" aria-hidden="true">{number_text(shown)}</div>
    }

    <input
      type="range"
      aria-label="Try another level"
      aria-valuetext={level.map(it => stretch.unit.show(it)) else "No level"}
      min="0"
      max={staff.ticks()}
      value={level.map(it => staff.tick_of(it)) else 0}
      on.input={if staff.level_at(value) is some(tried) { on.try_level(tried) }}
    />
  </div>
}
