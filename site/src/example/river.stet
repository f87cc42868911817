// The example's made-up river, its guides, and the water that they've had.
import ../levels { Amount, Level, Range, Unit }
import ../logbook { BandHeight, Grade, Guide, Outcome, Policy, Rapid, Role, Stretch }

// A rapid, with the levels at which it's at its worst, and what tends to happen then.
pub data Hazard { rapid: Rapid, worst: Range, mishap: Outcome, risk: F64 }

// A run of days over which the river rose or fell steadily. They're counted back from today.
pub data Spell { began: Int, ended: Int, from: Level, to: Level, crew: List<(Text, Role)> }

pub fn Spell.level_on(self, days_ago: Int) -> Level {
  exact = @from.units + (@to.units - @from.units) * (@began - days_ago) / max(@began - @ended, 1)
  step = if exact > 10_000 { 1000 } else { 10 }
  Amount.units(exact - exact % step)
}

pub data Reach {
  id: Text,
  name: Text,
  unit: Unit,
  band_height: BandHeight,
  policy: Policy,
  reading: Level,
  hazards: List<Hazard>,
  spells: List<Spell>,
}

pub fn Reach.stretch(self) -> Stretch {
  rapids = @hazards.map(hazard => hazard.rapid)
  Stretch { id: @id, name: @name, unit: @unit, band_height: @band_height, policy: @policy, rapids }
}

pub const guides: List<Guide> = [
  Guide { id: "marisol", name: "Marisol Vega" },
  Guide { id: "hana", name: "Hana Okafor" },
  Guide { id: "dev", name: "Dev Raman" },
  Guide { id: "june", name: "June Park" },
  Guide { id: "tomas", name: "Tomás Reyes" },
  Guide { id: "owen", name: "Owen Birch" },
  Guide { id: "walt", name: "Walt Jessen" },
  Guide { id: "priya", name: "Priya Nair" },
  Guide { id: "cal", name: "Cal Whitlock", is_active: false },
]

// Nobody runs the Anvil in a flood, and Dev stops running it sooner than the others do.
pub fn walks_round(rapid_id: Str, level: Level, guide_id: Str) -> Bool {
  rapid_id == "anvil" and (level >= 8 or (guide_id == "dev" and level >= 4.8))
}

fn hazard(
  id: Str,
  name: Str,
  grade: Grade,
  worst: (Level, Level),
  mishap: Outcome,
  risk: F64,
) -> Hazard {
  Hazard {
    rapid: Rapid { id, name, grade },
    worst: Range { low: worst.0, high: worst.1 },
    mishap,
    risk,
  }
}

// The first of the crew leads, and Tomás is the trainee.
fn spell(days_ago: (Int, Int), levels: (Level, Level), names: Str) -> Spell {
  var crew = List<(Text, Role)>()
  for name in names.words() {
    role: Role = if crew.is_empty() { :leader } else if name == "tomas" { :trainee } else { :guide }
    crew.push((name, role))
  }

  Spell { began: days_ago.0, ended: days_ago.1, from: levels.0, to: levels.1, crew }
}

pub const reaches: List<Reach> = [
  Reach {
    id: "gorge",
    name: "Tamarack Gorge",
    unit: :feet,
    band_height: 1,
    policy: Policy { below: 0.5, above: 1, recent_days: 45, trips_needed: 3 },
    reading: 5.4,
    hazards: [
      hazard("doorbell", "Doorbell", :two, (8, 9), :swim, 0.3),
      hazard("garden", "Rock Garden", :three, (2, 2.99), :pin, 0.36),
      hazard("slingshot", "Slingshot", :three, (4, 4.99), :swim, 0.2),
      hazard("maytag", "Maytag", :four, (5, 6.99), :flip, 0.42),
      hazard("needle", "The Needle", :three, (2, 3.99), :pin, 0.15),
      hazard("anvil", "The Anvil", :five, (6, 6.99), :flip, 0.5),
      hazard("haystacks", "Haystacks", :three, (6, 9), :swim, 0.33),
      hazard("last", "Last Call", :two, (8, 9), :swim, 0.15),
    ],
    spells: [
      spell((404, 386), (3.4, 6.9), "marisol owen hana cal"),
      spell((383, 380), (8.6, 8.1), "marisol hana"),
      spell((376, 343), (6.9, 4.3), "owen hana dev cal"),
      spell((340, 268), (4.2, 2.1), "walt june dev"),
      spell((92, 41), (2.2, 3.9), "walt owen"),
      spell((37, 22), (4.2, 6.5), "marisol hana tomas"),
      spell((19, 10), (6.1, 4.9), "hana dev marisol"),
      spell((7, 1), (4.4, 5.1), "marisol june dev"),
    ],
  },
  Reach {
    id: "valley",
    name: "Lower Valley",
    unit: :cubic_feet,
    band_height: 500,
    policy: Policy { below: 300, above: 600, recent_days: 60, trips_needed: 2 },
    reading: 2150,
    hazards: [
      hazard("mill", "Old Mill", :two, (500, 999), :pin, 0.35),
      hazard("sisters", "Three Sisters", :three, (2000, 2999), :swim, 0.35),
      hazard("trestle", "Trestle", :two, (2500, 3500), :pin, 0.2),
      hazard("dog", "Wet Dog", :three, (1500, 1999), :flip, 0.15),
    ],
    spells: [
      spell((384, 300), (2900, 600), "priya cal"),
      spell((86, 20), (700, 2400), "priya june"),
      spell((17, 2), (2600, 1900), "priya walt tomas"),
    ],
  },
]
