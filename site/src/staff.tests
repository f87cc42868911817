import ./logbook { Stretch }
import ./testing/fixtures { gorge, trip }

fn staff_for(levels: [Level], band_height: Amount) -> Staff {
  cut = bands.cut(levels.map(level => trip(level)), Stretch { ..gorge, band_height })
  Staff { bands: cut, band_height }
}

test "a long gap takes as much of the staff as any other band" {
  // The bands are under 2, 2 to 3, 3 to 7, 7 to 8, and 8 and up.
  staff = staff_for([2, 7], 1)
  expect staff.height_of(2) == 0.2 and staff.height_of(5) == 0.5 and staff.height_of(7.5) == 0.7
  expect staff.height_of(-40) == 0.0 and staff.height_of(40) == 1.0
  expect [0, 15, 25, 50].map(tick => staff.level_at(tick) else -1) == [1, 2.5, 5, 9]
}

test "each tick's level comes back to that tick, so the arrow keys never stick" {
  for band_height in [Amount.units(10), Amount.units(25), Amount.units(33), Amount.units(50_000)] {
    staff = staff_for([2, 7.3, 1900], band_height)
    for tick in 0..=staff.ticks() {
      expect staff.level_at(tick).map(level => staff.tick_of(level)) == tick
    }
  }
}
