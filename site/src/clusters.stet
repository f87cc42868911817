// Finds the ranges of levels where a rapid's trouble gathers.
import ./bands
import ./evidence { Evidence, Tally }
import ./levels { Range }
import ./logbook { Rapid, Stretch, Trip }

pub data Cluster { rapid: Rapid, range: Range, tally: Tally }

// One mishap isn't a pattern, however few runs it's out of.
const least_trouble = 2

// A band is rough if at least a quarter of its runs had trouble.
fn is_rough(found: Evidence) -> Bool {
  found is :counted(tally) and tally.trouble * 4 >= tally.runs
}

// Rough bands that touch are joined. A band that's unknown isn't rough, so it's never bridged.
fn rough_ranges(trips: [Trip], stretch: Stretch, rapid: Rapid) -> List<Range> {
  var ranges = List<Range>()
  for band in bands.cut(trips, stretch) {
    if not is_rough(evidence.at_rapid(trips, stretch, rapid.id, band)) { continue }
    if edit ranges.last() is some(last) and bands.top(last) == band.low {
      last.high = band.high
    } else {
      ranges.push(band)
    }
  }

  ranges
}

// The rapid's clusters, from the lowest water up.
pub fn at_rapid(trips: [Trip], stretch: Stretch, rapid: Rapid) -> List<Cluster> {
  claim every cluster in result {
    evidence.at_rapid(trips, stretch, cluster.rapid.id, cluster.range) == :counted(cluster.tally)
  }

  var found = List<Cluster>()
  for range in rough_ranges(trips, stretch, rapid) {
    :counted(tally) = evidence.at_rapid(trips, stretch, rapid.id, range) else continue
    if tally.trouble >= least_trouble { found.push(Cluster { rapid, range, tally }) }
  }

  found
}

// All the stretch's clusters, with the most trouble first.
pub fn on_stretch(trips: [Trip], stretch: Stretch) -> List<Cluster> {
  claim every cluster in result {
    evidence.at_rapid(trips, stretch, cluster.rapid.id, cluster.range) == :counted(cluster.tally)
  }

  stretch.rapids
    .flat_map(rapid => at_rapid(trips, stretch, rapid))
    .sorted_by(cluster => -cluster.tally.trouble)
}
