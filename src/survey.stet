// Joins each grab's release to its sample, and combines the replicates at each station.
import ./earth { Position }
import ./motion
import ./release { Landing, Placement, Release }
import ./sieve { Sample }

// A grab that was only sieved has no station, and one that was only released has no sample.
pub data Grab { station: Text?, placement: Placement, sample: Sample? }

// Returns the grabs by name: first those that were released, and then those that were only sieved.
pub fn place_grabs(
  releases: Map<Text, Release>,
  samples: Map<Text, Sample>,
  log: motion.Log,
  max_gap: Duration,
) -> Map<Text, Grab> {
  claim every name: Text {
    result.has(name) == (releases.has(name) or samples.has(name))
  }

  claim every name, grab in result {
    if grab.placement is :placed(_) {
      releases.get(name) is some(release) and release.has_motion(log, max_gap)
    }
  }

  claim every name, release in releases {
    result.get(name) is some(grab) and identical(grab.placement, release.place(log, max_gap))
  }

  // A grab keeps its own station and sample, and never gets another's.
  claim every name, grab in result { identical(grab.sample, samples.get(name)) }
  claim every name, grab in result {
    if releases.get(name) is some(release) {
      grab.station == release.station
    } else {
      grab.station is none and grab.placement is :unplaced(:no_release)
    }
  }

  var grabs = Map<Text, Grab>()
  for name, release in releases {
    placement = release.place(log, max_gap)
    grabs[name] = Grab { station: release.station, placement, sample: samples.get(name) }
  }

  for name, sample in samples {
    if not releases.has(name) {
      grabs[name] = Grab { station: none, placement: :unplaced(:no_release), sample }
    }
  }

  grabs
}

pub data Site { position: Position, depth: F64 }

pub data Station {
  name: Text,
  released: Int,  // How many grabs were released here.
  combined: Int,  // How many of them were placed and held sediment, and so make up the sample.
  sample: Sample,
  site: Site?,  // This is none if no grab was placed.
}

pub data StationTooHeavy { name: Text }

// Returns the stations in the order of their first grabs.
pub fn stations(grabs: Map<Text, Grab>) -> List<Station> {
  var by_station = Map<Text, List<Grab>>()
  for _, grab in grabs {
    if grab.station is some(name) { by_station.get_or_insert(name, []).push(grab) }
  }

  by_station.map((name, replicates) => combine_replicates(name, replicates))
}

fn combine_replicates(name: Str, replicates: [Grab]) -> Station {
  var landings = List<Landing>(), sampled_landings = List<Landing>(), samples = List<Sample>()
  for grab in replicates {
    :placed(landing) = grab.placement else continue
    landings.push(landing)
    if grab.sample is some(sample) and sample.total() > 0 {
      sampled_landings.push(landing)
      samples.push(sample)
    }
  }

  Station {
    name,
    released: replicates.size,
    combined: samples.size,
    sample: sieve.combine(samples) catch sieve.TooHeavy(_) { fail StationTooHeavy { name } },
    // A grab that came up empty mustn't pull the station away from where its sediment was found.
    site: mean_site(if samples.is_empty() { landings } else { sampled_landings }),
  }
}

fn mean_site(landings: [Landing]) -> Site? {
  if landings.is_empty() { return none }

  Site {
    position: earth.center(landings.map(landing => landing.position)),
    depth: landings.sum(landing => landing.depth) / F64(landings.size),
  }
}
