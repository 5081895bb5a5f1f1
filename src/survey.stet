// Joins each grab's release to its sample, and combines the replicates at each station.
import ./earth { Position }
import ./motion
import ./release { Landing, Placement, Release }
import ./sieve { Sample }

// A grab that was only sieved has no station, and one that was only released has no sample.
pub data Grab { station: Text?, placement: Placement, sample: Sample? }

// Returns the grabs by name: first those that were released, and then those that were only sieved.
pub fn place_grabs(
  releases: Map<Text, Release>,
  samples: Map<Text, Sample>,
  log: motion.Log,
  max_gap: Duration,
) -> Map<Text, Grab> {
  claim every name: Text {
    result.has(name) == (releases.has(name) or samples.has(name))
  }

  claim every name, grab in result {
    if grab.placement is :placed(_) {
      releases.get(name) is some(release) and release.has_motion(log, max_gap)
    }
  }

  claim every name, release in releases {
    result.get(name) is some(grab) and identical(grab.placement, release.place(log, max_gap))
  }

  // A grab keeps its own station and sample, and never gets another's.
  claim every name, grab in result { identical(grab.sample, samples.get(name)) }
  claim every name, grab in result {
    if releases.get(name) is some(release) {
      grab.station == release.station
    } else {
      grab.station is none and grab.placement is :unplaced(:no_release)
    }
  }

  var grabs = Map<Text, Grab>()
  for name, release in releases {
    // The prover can find this by itself, but only by a long search.
    invariant every done, earlier in releases {
      _rest.has(done)
        or (grabs.get(done) is some(grab)
          and identical(grab.placement, earlier.place(log, max_gap)))
    }

    placement = release.place(log, max_gap)
    grabs[name] = Grab { station: release.station, placement, sample: samples.get(name) }
  }

  for name, sample in samples {
    if not releases.has(name) {
      grabs[name] = Grab { station: none, placement: :unplaced(:no_release), sample }
    }
  }

  grabs
}

pub data Site {
  position: Position,
  depth: F64,
  is_scattered: Bool,  // A grab that counts toward the position landed far from it.
}

const max_scatter_meters = 100.0
pub const scattered_note = "a grab landed over 100 m away"

pub data Station {
  name: Text,
  released: Int,  // How many grabs were released here.
  combined: Int,  // How many of them were placed and held sediment, and so make up the sample.
  sample: Sample,
  site: Site?,    // This is none if no grab was placed.
  is_bare: Bool,  // Every grab, placed or not, was sieved and came up empty.
}

pub data StationTooHeavy { name: Text }

// What a grab adds to its station in one size class.
pub spec fn Grab.placed_weight(self, class: Int) -> Int {
  if @placement is :placed(_) and @sample is some(sample) and 0 <= class < sieve.max_classes {
    sample.weight(class)
  } else {
    0
  }
}

// What a grab adds to its station in all.
pub spec fn Grab.placed_total(self) -> Int {
  if @placement is :placed(_) and @sample is some(sample) {
    sample.weight_of_first(sieve.max_classes)
  } else {
    0
  }
}

pub spec fn grabs_at(grabs: [Grab], station: Str) -> [Grab] {
  grabs.filter(grab => grab.station == station)
}

// Whether the station has all the sediment of the replicates that were placed, and no other.
pub spec fn Station.adds_up(self, replicates: [Grab]) -> Bool {
  @sample.weight_of_first(sieve.max_classes) == replicates.sum(grab => grab.placed_total())
    and every class in 0..sieve.max_classes {
      @sample.weight(class) == replicates.sum(grab => grab.placed_weight(class))
    }
}

// Whether the station counts these replicates rightly, and is on the map just if one was placed.
pub spec fn Station.counts(self, replicates: [Grab]) -> Bool {
  @released == replicates.size
    and @combined == replicates.count(grab => grab.placed_total() > 0)
    and (@site is not none) == any grab in replicates { grab.placement is :placed(_) }
}

// The billion grams are written out again, so that a slip in the code's limit can't go unnoticed.
pub spec fn is_too_heavy(replicates: [Grab]) -> Bool {
  any class in 0..sieve.max_classes {
    replicates.sum(grab => grab.placed_weight(class)) > 1_000_000_000 * 1_000_000
  }
}

// Returns the stations in the order of their first grabs.
pub fn stations(grabs: Map<Text, Grab>) -> List<Station> {
  claim if succeeds {
    every station in result { station.adds_up(grabs_at(grabs.values(), station.name)) }
  }

  claim if succeeds {
    every station in result { station.counts(grabs_at(grabs.values(), station.name)) }
  }

  // Each station that a grab names is there once, and there's no other.
  claim if succeeds {
    every _, grab in grabs {
      if grab.station is some(name) {
        any station in result { station.name == name }
      }
    }
  }

  claim if succeeds {
    every station in result { station.released > 0 }
  }

  claim if succeeds {
    every j in 0..result.size {
      every i in 0..j { result[i].name != result[j].name }
    }
  }

  // Only a sum that can't be held exactly is refused.
  claim if fails {
    any name: Text { is_too_heavy(grabs_at(grabs.values(), name)) }
  }

  group_by_station(grabs).map((name, replicates) => combine_replicates(name, replicates))
}

fn group_by_station(grabs: Map<Text, Grab>) -> Map<Text, List<Grab>> {
  claim every name, replicates in result {
    replicates.size > 0 and identical(replicates, grabs_at(grabs.values(), name))
  }

  claim every _, grab in grabs {
    if grab.station is some(name) { result.has(name) }
  }

  var groups = Map<Text, List<Grab>>()
  spec var done = 0
  for _, grab in grabs {
    invariant 0 <= done <= grabs.size and identical(_rest.entry_list(), grabs.entry_list()[done..])
    invariant every name, replicates in groups {
      replicates.size > 0 and identical(replicates, grabs_at(grabs.values()[..done], name))
    }

    invariant every earlier in grabs.values()[..done] {
      if earlier.station is some(name) { groups.has(name) }
    }

    spec done += 1
    if grab.station is some(name) { groups.get_or_insert(name, []).push(grab) }
  }

  groups
}

fn combine_replicates(name: Str, replicates: [Grab]) -> Station {
  claim if succeeds { result.name == name }
  claim if succeeds { result.adds_up(replicates) }
  claim if succeeds { result.counts(replicates) }
  claim if fails { is_too_heavy(replicates) }

  var landings = List<Landing>(), sampled_landings = List<Landing>(), samples = List<Sample>()
  for done, grab in replicates {
    invariant samples.sum(sample => sample.total())
      == replicates[..done].sum(each => each.placed_total())
    invariant every class in 0..sieve.max_classes {
      samples.sum(sample => sample.weight(class))
        == replicates[..done].sum(each => each.placed_weight(class))
    }

    invariant sampled_landings.size == samples.size <= landings.size
    invariant (landings.size > 0) == any each in replicates[..done] { each.placement is :placed(_) }

    :placed(landing) = grab.placement else continue
    landings.push(landing)
    if grab.sample is some(sample) and sample.total() > 0 {
      sampled_landings.push(landing)
      samples.push(sample)
    }
  }

  Station {
    name,
    released: replicates.size,
    combined: samples.size,
    sample: sieve.combine(samples) catch sieve.TooHeavy(_) { fail StationTooHeavy { name } },
    // A grab that came up empty mustn't pull the station away from where its sediment was found.
    site: mean_site(if samples.is_empty() { landings } else { sampled_landings }),
    is_bare: replicates.all(grab => grab.sample?.total() == 0),
  }
}

fn mean_site(landings: [Landing]) -> Site? {
  if landings.is_empty() { return none }

  position = earth.center(landings.map(landing => landing.position))
  Site {
    position,
    depth: landings.sum(landing => landing.depth) / F64(landings.size),
    is_scattered: landings.any(
      landing => landing.position.meters_to(position) > max_scatter_meters
    ),
  }
}
