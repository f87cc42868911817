import random { Rng }

// What a reader sees of a name, mark by mark.
type Mark = a | accented_e | plain_e | hyphen | apostrophe | quote | gap
type Marks = List<Mark> where it.size <= 6

table ways_to_type(mark: Mark) -> List<Text> {
  :a          => ["a", "A"]
  :accented_e => ["é", "É", "e\u{301}", "E\u{200d}\u{301}"]
  :plain_e    => ["e", "E"]
  :hyphen     => ["-"]
  :apostrophe => ["'", "‘", "’", "‚", "‛", "\u{2bc}"]
  :quote      => ["\"", "“", "”", "„", "\u{201f}"]
  :gap        => [" ", "  ", "\t", "\u{a0}", "\u{2009}", "\u{202f}", "\u{3000}", " \u{200b} "]
}

const unseen: List<Text> = [
  "\u{200b}",
  "\u{200c}",
  "\u{200d}",
  "\u{200e}",
  "\u{2060}",
  "\u{feff}",
  "\u{ad}",
]

fn typed(marks: [Mark], edit rng: Rng) -> Text {
  var name = ""
  for mark in marks {
    ways = ways_to_type(mark)
    if rng.chance(0.2) { name += unseen[rng.below(unseen.size)] }
    name += ways[rng.below(ways.size)]
    if rng.chance(0.2) { name += unseen[rng.below(unseen.size)] }
  }

  name
}

// A gap shows only between two other marks, and two gaps look like one.
fn seen(marks: [Mark]) -> List<Mark> {
  var shown = List<Mark>()
  for mark in marks {
    if mark != :gap or (shown.last() else :gap) != :gap { shown.push(mark) }
  }

  if shown.last() == :gap { _ = shown.pop() }
  shown
}

test "two names are the same exactly when they look the same, however they were typed" (
  before: Marks,
  after: Marks,
  seed: u32,
) {
  var rng = random.new(seed)
  middles: List<List<Mark>> = Mark.all.map(mark => [mark].list()) + [List<Mark>()]
  for first in middles.map(middle => before + middle + after) {
    for second in middles.map(middle => before + middle + after) {
      expect is_same_name(typed(first, edit rng), typed(second, edit rng))
        == (seen(first) == seen(second))
    }
  }
}
