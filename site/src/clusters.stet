// Finds the ranges of levels where a rapid's trouble gathers.
import ./bands
import ./evidence { Evidence, Tally }
import ./levels { Level, Range }
import ./logbook { Rapid, Stretch, Trip }

pub data Cluster { rapid: Rapid, range: Range, tally: Tally }

// One mishap isn't a pattern, however few runs it's out of.
const least_trouble = 2

// These say again what a cluster is, without the helpers that the code relies on.
spec fn has_trouble_often(band: Range, trips: [Trip], stretch: Stretch, rapid: Rapid) -> Bool {
  evidence.at_rapid(trips, stretch, rapid.id, band) is :counted(tally)
    and 4 * tally.trouble >= tally.runs
}

spec fn holds(range: Range, band: Range) -> Bool {
  range.low <= band.low and band.high <= range.high
}

spec fn touches(range: Range, band: Range) -> Bool {
  band.high.units + 1 == range.low.units or band.low.units == range.high.units + 1
}

// Whether a range is made of whole bands that are all rough, and has no rough band next to it.
spec fn is_rough_range(range: Range, trips: [Trip], stretch: Stretch, rapid: Rapid) -> Bool {
  all = bands.cut(trips, stretch)
  range.low <= range.high
    and all.any(band => band.low == range.low)
    and all.any(band => band.high == range.high)
    and all.all(band => not holds(range, band) or has_trouble_often(band, trips, stretch, rapid))
    and all.all(
      band => not touches(range, band) or not has_trouble_often(band, trips, stretch, rapid)
    )
}

spec fn is_cluster(cluster: Cluster, trips: [Trip], stretch: Stretch) -> Bool {
  is_rough_range(cluster.range, trips, stretch, cluster.rapid)
    and evidence.at_rapid(trips, stretch, cluster.rapid.id, cluster.range)
      == :counted(cluster.tally)
    and cluster.tally.trouble >= 2
}

// A band is rough if at least a quarter of its runs had trouble.
fn is_rough(found: Evidence) -> Bool {
  found is :counted(tally) and tally.trouble * 4 >= tally.runs
}

// Rough bands that touch are joined. A band that's unknown isn't rough, so it's never bridged.
fn rough_ranges(trips: [Trip], stretch: Stretch, rapid: Rapid) -> List<Range> {
  claim every range in result { is_rough_range(range, trips, stretch, rapid) }
  claim every range: Range {
    if is_rough_range(range, trips, stretch, rapid) { result.has(range) }
  }

  claim every band in bands.cut(trips, stretch) {
    if has_trouble_often(band, trips, stretch, rapid) { result.any(range => holds(range, band)) }
  }

  claim every later in 0..result.size {
    every earlier in 0..later { result[earlier].high < result[later].low }
  }

  all = bands.cut(trips, stretch)
  var ranges = List<Range>()
  for at, band in all {
    invariant every range in ranges {
      range.low <= range.high and at > 0 and range.high <= all[at - 1].high
    }

    invariant every range in ranges {
      all.any(it => it.low == range.low) and all.any(it => it.high == range.high)
    }

    invariant every range in ranges {
      every it in all {
        if holds(range, it) { has_trouble_often(it, trips, stretch, rapid) }
      }
    }

    invariant every range in ranges {
      every it in all[..at] {
        if touches(range, it) { not has_trouble_often(it, trips, stretch, rapid) }
      }
    }

    invariant every it in all[..at] {
      if has_trouble_often(it, trips, stretch, rapid) { ranges.any(range => holds(range, it)) }
    }

    invariant every later in 0..ranges.size {
      every earlier in 0..later { ranges[earlier].high < ranges[later].low }
    }

    if not is_rough(evidence.at_rapid(trips, stretch, rapid.id, band)) { continue }
    if edit ranges.last() is some(last) and bands.top(last) == band.low {
      last.high = band.high
    } else {
      ranges.push(band)
    }
  }

  prove every range: Range {
    if is_rough_range(range, trips, stretch, rapid) { ranges.has(range) }
  } by {
    is_among(range, ranges, trips, stretch, rapid)
  }

  ranges
}

// If some rough ranges hold every rough band between them, there are no others.
proof fn is_among(range: Range, ranges: [Range], trips: [Trip], stretch: Stretch, rapid: Rapid) {
  require is_rough_range(range, trips, stretch, rapid)
  require every other in ranges { is_rough_range(other, trips, stretch, rapid) }
  require every band in bands.cut(trips, stretch) {
    if has_trouble_often(band, trips, stretch, rapid) { ranges.any(other => holds(other, band)) }
  }

  claim ranges.has(range)

  all = bands.cut(trips, stretch)
  if all.first_where(band => band.low == range.low) is some(first) {
    if ranges.first_where(other => holds(other, first)) is some(other) {
      reaches_as_far(range, other, trips, stretch, rapid)
      reaches_as_far(other, range, trips, stretch, rapid)
    }
  }
}

// A rough range that stopped inside another would have a rough band next to it.
proof fn reaches_as_far(range: Range, other: Range, trips: [Trip], stretch: Stretch, rapid: Rapid) {
  require is_rough_range(range, trips, stretch, rapid), is_rough_range(other, trips, stretch, rapid)
  require range.low <= other.high, other.low <= range.high
  claim holds(range, other)

  all = bands.cut(trips, stretch)
  if all.find_where(band => band.low == range.low) is some(at) and other.low < range.low {
    prove touches(range, all[at - 1]) and holds(other, all[at - 1])
  }

  if all.find_where(band => band.high == range.high) is some(at) and range.high < other.high {
    prove touches(range, all[at + 1]) and holds(other, all[at + 1])
  }
}

// The rapid's clusters, from the lowest water up.
pub fn at_rapid(trips: [Trip], stretch: Stretch, rapid: Rapid) -> List<Cluster> {
  claim every cluster in result {
    cluster.rapid == rapid and is_cluster(cluster, trips, stretch)
  }

  claim every cluster: Cluster {
    if cluster.rapid == rapid and is_cluster(cluster, trips, stretch) { result.has(cluster) }
  }

  claim every later in 0..result.size {
    every earlier in 0..later { result[earlier].range.high < result[later].range.low }
  }

  // No cluster speaks for a level unless a trip was made less than a band's height from it.
  claim every cluster in result {
    every level: Level {
      if cluster.range.has(level) {
        any trip in trips {
          trip.stretch_id == stretch.id
            and (trip.level.units - level.units).abs() < stretch.band_height.units
        }
      }
    }
  }

  // A band that's bad enough by itself is never passed over, whatever lies around it.
  claim every band in bands.cut(trips, stretch) {
    if evidence.at_rapid(trips, stretch, rapid.id, band) is :counted(tally)
        and tally.trouble >= 2
        and 4 * tally.trouble >= tally.runs {
      result.any(cluster => holds(cluster.range, band))
    }
  }

  ranges = rough_ranges(trips, stretch, rapid)
  var found = List<Cluster>()
  for at, range in ranges {
    invariant every cluster in found {
      every later in ranges[at..] { cluster.range.high < later.low }
    }

    invariant every later in 0..found.size {
      every earlier in 0..later { found[earlier].range.high < found[later].range.low }
    }

    invariant every done in ranges[..at] {
      if evidence.at_rapid(trips, stretch, rapid.id, done) is :counted(tally)
          and tally.trouble >= 2 {
        found.has(Cluster { rapid, range: done, tally })
      }
    }

    :counted(tally) = evidence.at_rapid(trips, stretch, rapid.id, range) else continue
    if tally.trouble >= least_trouble { found.push(Cluster { rapid, range, tally }) }
  }

  // A cluster never cuts a band in two, so each of its levels is in a band that has trips.
  prove every cluster in found {
    every band in bands.cut(trips, stretch) {
      holds(cluster.range, band) or band.high < cluster.range.low or cluster.range.high < band.low
    }
  }

  // Joining a band to its neighbors loses none of its trouble.
  prove every range in ranges {
    every band in bands.cut(trips, stretch) {
      if holds(range, band)
          and evidence.at_rapid(trips, stretch, rapid.id, band) is :counted(part) {
        evidence.at_rapid(trips, stretch, rapid.id, range) is :counted(whole)
          and whole.trouble >= part.trouble
      }
    }
  }

  found
}

// All the stretch's clusters, with the most trouble first.
pub fn on_stretch(trips: [Trip], stretch: Stretch) -> List<Cluster> {
  claim every cluster in result {
    stretch.rapids.has(cluster.rapid) and is_cluster(cluster, trips, stretch)
  }

  claim every cluster: Cluster {
    if stretch.rapids.has(cluster.rapid) and is_cluster(cluster, trips, stretch) {
      result.has(cluster)
    }
  }

  claim every i in 1..result.size { result[i - 1].tally.trouble >= result[i].tally.trouble }

  stretch.rapids
    .flat_map(rapid => at_rapid(trips, stretch, rapid))
    .sorted_by(cluster => -cluster.tally.trouble)
}
