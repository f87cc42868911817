// Small figures that several screens share.
import ../evidence { Evidence }
import ../logbook { Grade, Outcome }

// The color only repeats what the count says, so it never appears without the count.
pub table Heat | label: Str {
  unknown      | "Unknown"
  unrun        | "Not run"
  calm         | "No trouble"
  rare         | "Under 1 in 10"
  uneasy       | "Under 1 in 4"
  rough        | "1 in 4 or more"
  severe       | "Half or more"
}

pub fn heat(found: Evidence) -> Heat {
  // Water that nobody has run is never given the shade of a clean record.
  claim (result == :unknown) == (found is :unknown)
  claim (result == :calm) == (found is :counted(clean) and clean.trouble == 0)

  match found {
    :unknown => :unknown
    :not_run => :unrun
    :counted(tally) if tally.trouble == 0 => :calm
    :counted(tally) if tally.trouble * 10 < tally.runs => :rare
    :counted(tally) if tally.trouble * 4 < tally.runs => :uneasy
    :counted(tally) if tally.trouble * 2 < tally.runs => :rough
    :counted(_) => :severe
  }
}

pub view GradeMark(grade: Grade) {
  <span class="grade"><span class="sr-only">"class "</span>{grade.numeral}</span>
}

pub view OutcomeTag(outcome: Outcome) {
  <span class="tag"><span class="swatch outcome-{outcome.name}"></span>{outcome.label}</span>
}

pub view OutcomeKey(outcomes: [Outcome]) {
  <p class="row key">
    for outcome in outcomes {
      <span data-tip={outcome.meaning}><OutcomeTag outcome={outcome}/></span>
    }
  </p>
}
