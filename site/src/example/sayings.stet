// What the example's guides wrote.
import ../levels { Level, Range }
import ../logbook { Outcome, Passage, Trip }

// It's about the whole day if it names no rapid.
pub data Saying { rapid_id: Text, outcome: Outcome, levels: Range, text: Text }

pub fn Saying.suits(self, trip: Trip) -> Bool {
  if not @levels.has(trip.level) { return false }
  if @rapid_id.is_empty() { return trip.note.is_empty() }
  trip.passages.get(@rapid_id) == Passage { outcome: @outcome }
}

fn day(low: Level, high: Level, text: Str) -> Saying { at("", :clean, low, high, text) }

fn at(rapid_id: Str, outcome: Outcome, low: Level, high: Level, text: Str) -> Saying {
  Saying { rapid_id, outcome, levels: Range { low, high }, text }
}

pub const all: List<Saying> = [
  day(2, 2.5, "Bony all day. Five to a boat at most, and allow an extra hour."),
  day(3, 3.9, "Friendly level. Every eddy is where it should be."),
  day(4, 4.8, "Starting to push. The lunch beach is about half its usual size."),
  day(5, 5.6, "Fast, with little slack between Maytag and the Needle. Keep the boats tight."),
  day(5.5, 6.3, "Lunch beach is under. We ate on the ledges below the Anvil."),
  day(5.8, 6.9, "Cold and brown, with some wood moving. Bring a safety kayak."),
  day(8, 9, "Guides only, no guests. Nine miles in seventy minutes, and hardly an eddy."),
  at(
    "doorbell",
    :clean,
    4.9,
    6.4,
    "Washed out, so there's no warm-up. Practice strokes in the put-in pool.",
  ),
  at("doorbell", :clean, 2, 3.9, "Good place for a swim drill."),
  at("garden", :pin, 2, 2.6, "Wrapped on the second tooth. It took a Z-drag and forty minutes."),
  at("garden", :pin, 2.4, 2.9, "The center slot has closed. Go far left from the top."),
  at("garden", :clean, 2, 2.9, "Left, left, then right of the flat rock. Slow is smooth."),
  at("garden", :clean, 5, 6.9, "All the rocks are covered. Just a wave train."),
  at(
    "slingshot",
    :swim,
    4,
    4.9,
    "The lateral off the right wall kicked out my bow paddler. Square up early.",
  ),
  at("slingshot", :clean, 5, 6.4, "The lateral softens above five feet. Straight down the tongue."),
  at(
    "maytag",
    :flip,
    5,
    5.9,
    "The hole reaches the left bank now. I was a boat's width short of the right tongue.",
  ),
  at(
    "maytag",
    :flip,
    6,
    6.9,
    "Surfed, then over. Everyone flushed, but it's a long swim. Set safety on the right.",
  ),
  at("maytag", :swim, 5, 6.4, "Clipped the corner and lost two. Both were in by the next eddy."),
  at(
    "maytag",
    :clean,
    5,
    6.4,
    "Start right of the dead pine and keep driving right. It feels too early, and it isn't.",
  ),
  at("maytag", :clean, 3, 4.6, "You can punch it anywhere at this level."),
  at("maytag", :clean, 8, 9, "The hole is gone. One huge, smooth wave."),
  at("needle", :pin, 2, 3.5, "Stuck in the slot. Let some air out of the floor first."),
  at("needle", :scrappy, 4.9, 6.4, "Boils at the exit spun us into the wall. Carry some speed."),
  at(
    "anvil",
    :portaged,
    4.9,
    6.4,
    "Didn't like the look of the cushion. The left trail takes twenty minutes.",
  ),
  at(
    "anvil",
    :flip,
    6,
    6.9,
    "The cushion collapses every few seconds, and we met it at the wrong one.",
  ),
  at(
    "anvil",
    :clean,
    4.9,
    5.9,
    "Scout from the left. The sneak opens once the marker rock is under.",
  ),
  at("anvil", :portaged, 8, 9, "Unrunnable. Take out early, since the usual eddy is gone."),
  at("haystacks", :swim, 6, 6.9, "The fourth wave is breaking. Get everyone low for it."),
  at("haystacks", :clean, 5, 5.9, "Best waves of the year. The guests are still talking about it."),
  at("last", :scrappy, 5, 6.9, "The take-out eddy is tiny. Be left before the bridge."),
  day(1900, 2600, "Good family level. Two hours with a swim stop."),
  day(500, 1000, "We walked the boats over both gravel bars."),
  at("mill", :pin, 500, 999, "Hung up on the old dam's footing. The only channel is hard right."),
  at("sisters", :swim, 2000, 2700, "The middle sister is much steeper than it looks from above."),
  at("sisters", :clean, 1900, 2700, "With small children, take the left shoulder of all three."),
  at("trestle", :clean, 1900, 2700, "There's a log on the second pier. Use the right span."),
  at("dog", :clean, 1500, 2400, "Good surf wave, with an easy eddy to go round again."),
]
