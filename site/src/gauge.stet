// Each stretch's gauge reading. A reading is only good for the day that it was entered.
import json { Json }
import storage
import time { Date }
import ./day
import ./example/example
import ./levels { Level }
import ./store

pub data Reading { date: Date, level: Level? }

data Readings { by_stretch: Map<Text, Reading> }

Readings is Json

live saved = storage.slot("readings", Readings { by_stretch: Map<Text, Reading>() })
live stretch_id = store.stretch?.id else ""

// The last reading that was entered for the chosen stretch, on whatever day.
pub live latest: Reading? = @saved.value.by_stretch.get(@stretch_id)

pub live today: Level? = match @latest {
  some(reading) => if reading.date == day.today { reading.level } else { none }
  none => if store.is_example { example.reading(@stretch_id) } else { none }
}

pub fn record(level: Level?) {
  claim day.read_clock called

  id = @stretch_id
  reading = Reading { date: day.catch_up(), level }
  @saved.change(it => it.by_stretch[id] = copy reading)
}

pub fn forget(id: Str) {
  @saved.change(it => it.by_stretch.retain((other, _) => other != id))
}
