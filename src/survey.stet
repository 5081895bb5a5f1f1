// Joins each grab's release to its sample, and combines the replicates at each station.
import ./earth { Position }
import ./grain
import ./motion
import ./plan { Check, Plan, Standing, Target }
import ./release { Landing, Placement, Release }
import ./sieve { Sample }

// All that the table and the map are made from.
pub type Survey {
  pub readonly grabs: Map<Text, Grab>,
  pub readonly stations: List<Station>,
  pub readonly stack: grain.Stack,
  pub readonly has_plan: Bool,
}

pub fn Survey.new(
  releases: Map<Text, Release>,
  sieving: grain.Sieving,
  log: motion.Log,
  max_gap: Duration,
  plan: Plan?,
) -> Survey {
  grabs = place_grabs(releases, sieving.samples, log, max_gap, plan)
  found = stations(grabs, plan)
  Survey { grabs, stations: found, stack: sieving.stack, has_plan: plan is not none }
}

pub fn Survey.count_placed(self) -> Int { @grabs.count((_, grab) => grab.placement is :placed(_)) }

// Says how many of the planned stations are complete.
pub fn Survey.progress(self) -> Text {
  complete = @stations.count(station => station.standing is some(:complete))
  planned = @stations.count(station => station.target is not none)
  "{complete.with_commas()} of {planned.with_noun("planned station")} complete"
}

pub data Grab {
  station: Text?,  // This is none if it was only sieved.
  placement: Placement,
  sample: Sample?,  // This is none if it was only released.
  check: Check?,    // This is none if it wasn't placed, or there's no plan.
}

pub fn Grab.is_off_target(self) -> Bool { @check is some(Check { verdict: :off_target, .. }) }

pub spec fn Grab.is_checked_by(self, plan: Plan?) -> Bool {
  if plan is some(planned) and @placement is :placed(landing) {
    @station is some(name)
      and @check is some(check)
      and check.is_right(planned, name, landing.position)
  } else {
    @check is none
  }
}

// Returns the grabs by name: first those that were released, and then those that were only sieved.
fn place_grabs(
  releases: Map<Text, Release>,
  samples: Map<Text, Sample>,
  log: motion.Log,
  max_gap: Duration,
  plan: Plan?,
) -> Map<Text, Grab> {
  claim every name: Text {
    result.has(name) == (releases.has(name) or samples.has(name))
  }

  claim every name, grab in result {
    if grab.placement is :placed(_) {
      releases.get(name) is some(release) and release.has_motion(log, max_gap)
    }
  }

  claim every name, release in releases {
    result.get(name) is some(grab) and identical(grab.placement, release.place(log, max_gap))
  }

  // A grab keeps its own station and sample, and never gets another's.
  claim every name, grab in result { identical(grab.sample, samples.get(name)) }
  claim every name, grab in result {
    if releases.get(name) is some(release) {
      grab.station == release.station
    } else {
      grab.station is none and grab.placement is :unplaced(:no_release)
    }
  }

  // With a plan, each placed grab is judged by its own landing and its own station's target.
  claim every _, grab in result { grab.is_checked_by(plan) }

  var grabs = Map<Text, Grab>()
  for name, release in releases {
    // The prover can find this by itself, but only by a long search.
    invariant every done, earlier in releases {
      _rest.has(done)
        or (grabs.get(done) is some(grab)
          and identical(grab.placement, earlier.place(log, max_gap)))
    }

    placement = release.place(log, max_gap)
    check = if plan is some(planned) and placement is :placed(landing) {
      planned.check(release.station, landing.position)
    } else {
      none
    }

    grabs[name] = Grab { station: release.station, placement, sample: samples.get(name), check }
  }

  for name, sample in samples {
    if not releases.has(name) {
      grabs[name] = Grab { station: none, placement: :unplaced(:no_release), sample, check: none }
    }
  }

  grabs
}

pub data Site {
  position: Position,
  depth: F64,
  is_scattered: Bool,  // A grab that counts toward the position landed far from it.
}

const max_scatter_meters = 100.0
pub const scattered_note = "a grab landed over 100 m away"

pub data Station {
  name: Text,
  released: Int,    // How many grabs were released here.
  placed: Int,      // How many of them were placed, on target or not.
  off_target: Int,  // How many of them landed off target.
  combined: Int,    // How many of them count and held sediment, and so make up the sample.
  sample: Sample,
  site: Site?,          // This is none if no grab counts.
  is_bare: Bool,        // Every grab, whether or not it counts, was sieved and came up empty.
  target: Target?,      // This is none if it's unplanned, or there's no plan.
  standing: Standing?,  // This is none if there's no plan.
}

// Why a station has no site.
pub fn Station.unplaced_note(self) -> Str {
  if @released == 0 { return "no grab was released" }
  if @placed == 0 { "no grab was placed" } else { "no grab landed on target" }
}

pub data StationTooHeavy { name: Text }

// Whether a grab counts toward its station.
pub spec fn Grab.is_counted(self) -> Bool {
  @placement is :placed(_) and not (@check is some(check) and check.verdict == :off_target)
}

// What a grab adds to its station in one size class.
pub spec fn Grab.added_weight(self, class: Int) -> Int {
  if @is_counted() and @sample is some(sample) and 0 <= class < sieve.max_classes {
    sample.weight(class)
  } else {
    0
  }
}

// What a grab adds to its station in all.
pub spec fn Grab.added_total(self) -> Int {
  if @is_counted() and @sample is some(sample) {
    sample.weight_of_first(sieve.max_classes)
  } else {
    0
  }
}

pub spec fn grabs_at(grabs: [Grab], station: Str) -> [Grab] {
  grabs.filter(grab => grab.station == station)
}

// Whether the station has all the sediment of the replicates that count, and no other.
pub spec fn Station.adds_up(self, replicates: [Grab]) -> Bool {
  @sample.weight_of_first(sieve.max_classes) == replicates.sum(grab => grab.added_total())
    and every class in 0..sieve.max_classes {
      @sample.weight(class) == replicates.sum(grab => grab.added_weight(class))
    }
}

// Whether the station counts these replicates rightly, and has a position just if one counts.
pub spec fn Station.counts(self, replicates: [Grab]) -> Bool {
  @released == replicates.size
    and @off_target == replicates.count(grab => grab.check?.verdict == :off_target)
    and @combined == replicates.count(grab => grab.added_total() > 0)
    and (@site is not none) == any grab in replicates { grab.is_counted() }
}

pub spec fn landings_of(grabs: [Grab]) -> [Landing] {
  grabs.filter_map(grab => if grab.placement is :placed(landing) { landing } else { none })
}

// The landings that give a station its position and depth. None of them is off target.
pub spec fn site_landings(replicates: [Grab]) -> [Landing] {
  sampled = landings_of(replicates.filter(grab => grab.added_total() > 0))
  if sampled.size > 0 { sampled } else { landings_of(replicates.filter(grab => grab.is_counted())) }
}

// Whether the station has its own target, and a standing that's true of the grabs that it combined.
pub spec fn Station.is_checked_by(self, plan: Plan?) -> Bool {
  planned = plan else return @target is none and @standing is none
  identical(@target, planned.targets.get(@name)) and match @standing {
    some(:complete) => @target is some(target) and @combined >= target.replicates
    some(:short(missing)) =>
      @target is some(target) and missing > 0 and @combined + missing == target.replicates
    some(:unplanned) => @target is none
    none => false
  }
}

// The billion grams are written out again, so that a slip in the code's limit can't go unnoticed.
pub spec fn is_too_heavy(replicates: [Grab]) -> Bool {
  any class in 0..sieve.max_classes {
    replicates.sum(grab => grab.added_weight(class)) > 1_000_000_000 * 1_000_000
  }
}

// Returns the stations in the order of their first grabs, and then the plan's others in its order.
fn stations(grabs: Map<Text, Grab>, plan: Plan?) -> List<Station> {
  claim if succeeds {
    every station in result { station.adds_up(grabs_at(grabs.values(), station.name)) }
  }

  claim if succeeds {
    every station in result { station.counts(grabs_at(grabs.values(), station.name)) }
  }

  claim if succeeds {
    every station in result {
      identical(station.site, mean_site(site_landings(grabs_at(grabs.values(), station.name))))
    }
  }

  claim if succeeds {
    every station in result { station.is_checked_by(plan) }
  }

  // Each station that a grab or the plan names is there once, and there's no other.
  claim if succeeds {
    every _, grab in grabs {
      if grab.station is some(name) {
        any station in result { station.name == name }
      }
    }
  }

  claim if succeeds and plan is some(planned) {
    every name, _ in planned.targets {
      any station in result { station.name == name }
    }
  }

  claim if succeeds {
    every station in result { station.released > 0 or station.target is not none }
  }

  claim if succeeds {
    every j in 0..result.size {
      every i in 0..j { result[i].name != result[j].name }
    }
  }

  // Only a sum that can't be held exactly is refused.
  claim if fails {
    any name: Text { is_too_heavy(grabs_at(grabs.values(), name)) }
  }

  group_with_planned(grabs, plan)
    .map((name, replicates) => combine_replicates(name, replicates, plan))
}

// Adds an empty group for each planned station that has no release.
fn group_with_planned(grabs: Map<Text, Grab>, plan: Plan?) -> Map<Text, List<Grab>> {
  claim every name, replicates in result {
    identical(replicates, grabs_at(grabs.values(), name))
      and (replicates.size > 0 or (plan is some(planned) and planned.targets.has(name)))
  }

  claim every _, grab in grabs {
    if grab.station is some(name) { result.has(name) }
  }

  claim if plan is some(planned) {
    every name, _ in planned.targets { result.has(name) }
  }

  var groups = group_by_station(grabs)
  planned = plan else return groups
  for name, _ in planned.targets {
    if not groups.has(name) { groups[name] = [] }
  }

  groups
}

fn group_by_station(grabs: Map<Text, Grab>) -> Map<Text, List<Grab>> {
  claim every name, replicates in result {
    replicates.size > 0 and identical(replicates, grabs_at(grabs.values(), name))
  }

  claim every _, grab in grabs {
    if grab.station is some(name) { result.has(name) }
  }

  var groups = Map<Text, List<Grab>>()
  spec var done = 0
  for _, grab in grabs {
    invariant 0 <= done <= grabs.size and identical(_rest.entry_list(), grabs.entry_list()[done..])
    invariant every name, replicates in groups {
      replicates.size > 0 and identical(replicates, grabs_at(grabs.values()[..done], name))
    }

    invariant every earlier in grabs.values()[..done] {
      if earlier.station is some(name) { groups.has(name) }
    }

    spec done += 1
    if grab.station is some(name) { groups.get_or_insert(name, []).push(grab) }
  }

  groups
}

fn combine_replicates(name: Str, replicates: [Grab], plan: Plan?) -> Station {
  claim if succeeds { result.name == name }
  claim if succeeds { result.adds_up(replicates) }
  claim if succeeds { result.counts(replicates) }
  claim if succeeds { identical(result.site, mean_site(site_landings(replicates))) }
  claim if succeeds { result.is_checked_by(plan) }
  claim if fails { is_too_heavy(replicates) }

  var landings = List<Landing>(), sampled_landings = List<Landing>(), samples = List<Sample>()
  for done, grab in replicates {
    invariant samples.sum(sample => sample.total())
      == replicates[..done].sum(each => each.added_total())
    invariant every class in 0..sieve.max_classes {
      samples.sum(sample => sample.weight(class))
        == replicates[..done].sum(each => each.added_weight(class))
    }

    invariant identical(landings, landings_of(replicates[..done].filter(each => each.is_counted())))
    invariant identical(
      sampled_landings,
      landings_of(replicates[..done].filter(each => each.added_total() > 0)),
    )
    invariant sampled_landings.size == samples.size <= landings.size
    invariant (landings.size > 0) == any each in replicates[..done] { each.is_counted() }

    :placed(landing) = grab.placement else continue
    if grab.is_off_target() { continue }

    landings.push(landing)
    if grab.sample is some(sample) and sample.total() > 0 {
      sampled_landings.push(landing)
      samples.push(sample)
    }
  }

  Station {
    name,
    released: replicates.size,
    placed: replicates.count(grab => grab.placement is :placed(_)),
    off_target: replicates.count(grab => grab.is_off_target()),
    combined: samples.size,
    sample: sieve.combine(samples) catch sieve.TooHeavy(_) { fail StationTooHeavy { name } },
    // A grab that came up empty mustn't pull the station away from where its sediment was found.
    site: mean_site(if samples.is_empty() { landings } else { sampled_landings }),
    is_bare: replicates.all(grab => grab.sample?.total() == 0),
    target: plan?.targets.get(name),
    standing: plan?.standing(name, samples.size),
  }
}

fn mean_site(landings: [Landing]) -> Site? {
  if landings.is_empty() { return none }

  position = earth.center(landings.map(landing => landing.position))
  Site {
    position,
    depth: landings.sum(landing => landing.depth) / F64(landings.size),
    is_scattered: landings.any(
      landing => landing.position.meters_to(position) > max_scatter_meters
    ),
  }
}
