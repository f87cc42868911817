// The picture behind the banner. Its river rises and turns brown with the level, and fog comes down
// over water that's unknown. It says nothing that the banner's words don't.

const pines: List<(Int, Int)> = [(96, 112), (122, 104), (150, 108), (536, 44), (566, 30), (604, 22)]

// `height` is how far up the staff gauge the level is, from 0 to 1.
pub view Canyon(height: F64, is_unknown: Bool) {
  <svg
    class="canyon"
    class.fogged={is_unknown}
    style.--height="{height.round_to(3)}"
    viewBox="0 0 640 180"
    preserveAspectRatio="xMinYMax slice"
    aria-hidden="true"
  >
    <circle class="sun" cx="372" cy="48" r="24"/>
    <path
      class="far"
      d="M0 96 70 58l52 20 76-48 62 42 46-14 52 30 58-44 44 16 70-40 110 34V180H0Z"
    />
    <path class="mid" d="M0 120 84 88l70 8 62-22 58 44 52 26 48-6 50-48 62-20 154-12V180H0Z"/>
    for i, (x, y) in pines key i {
      <path class="near" d="M{x} {y - 24}l7 14h-3l7 13h-9v9h-4v-9h-9l7-13h-3Z"/>
    }

    <path class="near" d="M0 134 92 116l66-4 38 18 22 28 30 22H0Z"/>
    <path class="near" d="M640 20l-78 14-40 20-12 44-24 26-14 34-28 22H640Z"/>
    <path class="rock" d="M268 180l10-34 16-8 16 14 8 28ZM404 180l8-44 14-8 14 16 8 36Z"/>
    <g class="river">
      <path class="swell back" d={wave(-3)}/>
      <Raft/>
      <path class="swell" d={wave(3)}/>
    </g>
  </svg>
}

// It's two ripples longer than the picture, so that it can slide along and start over unseen.
fn wave(crest: Int) -> Text { "M-80 0q20 {-crest * 2} 40 0{"t40 0".repeat(19)}V200H-80Z" }

view Raft() {
  <g class="raft">
    for x in [334, 351, 368] {
      <path class="vest" d="M{x - 4} -8v-9a4 4 0 0 1 8 0v9Z"/>
      <circle class="helmet" cx={x} cy="-24" r="3.4"/>
    }

    <path class="tube" d="M322 -9q2 7 12 7h36q9 0 13 -9"/>
    <path class="paddle" d="M339 -17l-9 22M356 -17l-9 22M373 -17l-9 22"/>
  </g>
}
