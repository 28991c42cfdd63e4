// Combines the crew's visits into one count for each product.
import ./books { Revision }
import ./names { Sku, Zone }
import ./scanner { Reading, Visit }
import ./zone_plan { ZonePlan, lists_each_once }

// The latest reading of a product in one zone, and the reading that it replaced, if it's a recount.
pub data ZoneCount {
  zone: Zone,
  reading: Reading,
  replaced: Reading?,
  is_stray: Bool,  // whether the plan puts the product in other zones only
} where (replaced?.until else reading.until) <= reading.until

fn ZoneCount.revision(self) -> Revision? {
  if @replaced is not none {
    return Revision { zone: @zone, recounted_at: @reading.until }
  }

  if @is_stray { Revision { zone: @zone, recounted_at: none } } else { none }
}

// Only `Tally.count_of` makes one, so a product that has a Count has all its zones in.
pub type Count { pub readonly sku: Sku, pub readonly zones: List<ZoneCount> } where zones.size > 0

// What a run with fewer files could lack, and still have a count of the product.
pub fn Count.revisions(self) -> List<Revision> {
  claim every counted in @zones {
    if counted.replaced is not none or counted.is_stray {
      any revision in result { is_revision_of(counted, revision) }
    }
  }

  claim every revision in result {
    any counted in @zones { is_revision_of(counted, revision) }
  }

  @zones.filter_map(zone => zone.revision())
}

// The units in all the product's zones, and the time from the first of those readings to the last.
pub fn Count.total(self) -> Reading {
  claim result.units == @zones.sum(zone => zone.reading.units)
  claim @zones.all(zone => result.from <= zone.reading.from and zone.reading.until <= result.until)
  claim @zones.any(zone => zone.reading.from == result.from)
  claim @zones.any(zone => zone.reading.until == result.until)

  sum_of(@zones.map(zone => zone.reading))
}

// The same for the readings that those replaced, or none unless every zone has been recounted.
pub fn Count.replaced_total(self) -> Reading? {
  claim (result is not none) == @zones.all(zone => zone.replaced is not none)
  claim if result is some(earlier) { earlier.until <= @total().until }
  claim if result is some(earlier) {
    earlier.units == @zones.sum(zone => zone.replaced?.units else 0)
  }

  claim if result is some(earlier) {
    @zones.all(zone => zone.replaced is some(reading) and reading.until <= earlier.until)
      and @zones.any(zone => zone.replaced?.until == earlier.until)
  }

  replaced = @zones.filter_map(zone => zone.replaced)
  if replaced.size == @zones.size { sum_of(replaced) } else { none }
}

fn sum_of(readings: [Reading]) -> Reading {
  require readings.size > 0

  Reading {
    units: readings.sum(reading => reading.units),
    from: readings.map(reading => reading.from).min() else panic("there's a reading"),
    until: readings.map(reading => reading.until).max() else panic("there's a reading"),
  }
}

pub type Tally {
  plan: ZonePlan,
  visits: ProofOnly<List<Visit>>,  // The claims judge a count by what the scanners recorded.
  unclosed: ProofOnly<List<Visit>>,
  first_counts: Map<Zone, Visit>,
  recounts: Map<(Zone, Sku), List<Reading>>,
  being_counted: Set<Sku>,
  // Where each product is planned to be, and anywhere else that it was found.
  zones_by_sku: Map<Sku, List<Zone>>,
  pub readonly missing_zones: List<Zone>,
}
  claim lists_each_once(@zones_by_sku) and has_only_places(@zones_by_sku, @plan, @visits)
  claim has_every_placing(@zones_by_sku, @plan)
  claim every visit in @visits { has_scans(@zones_by_sku, visit) }
  claim lists_first_counts(@first_counts, @visits)
  claim has_only_recounts(@recounts, @visits) and is_oldest_first(@recounts)
  claim every visit in @visits { has_recounts(@recounts, visit) }
  claim every sku: Sku {
    @being_counted.has(sku) == is_being_counted(sku, @visits, @unclosed)
  }
  claim every zone in @plan.zones { @first_counts.has(zone) or @missing_zones.has(zone) }
  claim every zone in @missing_zones { @plan.zones.has(zone) and not @first_counts.has(zone) }

pub type Conflict =
  | unplanned_zone(Zone)
  | two_first_counts(Zone)
  | early_recount(Zone, Moment)
  | tied_recounts(Zone, Sku, Moment)

pub Conflict is Shown {
  fn text(self) -> LogLine {
    match self {
      :unplanned_zone(zone) => "zone {zone} isn't in the plan"
      :two_first_counts(zone) => "zone {zone} has two different first counts"
      :early_recount(zone, at) => "zone {zone} was recounted at {at}, before its first count closed"
      :tied_recounts(zone, sku, at) => "{sku} has two different recounts in zone {zone} at {at}"
    }
  }
}

// The visits may be in any order, and one that's there twice counts once. Those that are
// `unclosed` give no readings, but still show where a product is.
pub fn combine(plan: ZonePlan, visits: [Visit], unclosed: [Visit]) -> Tally {
  claim if succeeds {
    identical(result.plan, plan)
      and identical(result.visits, visits)
      and identical(result.unclosed, unclosed)
  }

  zones_by_sku = places_in(plan, visits)
  first_counts = first_counts_in(visits)
  recounts = recounts_in(visits, first_counts)
  missing_zones = plan.zones.keys().filter(zone => not first_counts.has(zone))
  Tally {
    plan,
    visits: proof_only(visits),
    unclosed: proof_only(unclosed),
    first_counts,
    recounts,
    being_counted: skus_being_counted(unclosed, first_counts),
    zones_by_sku,
    missing_zones,
  }
}

fn skus_being_counted(unclosed: [Visit], first_counts: Map<Zone, Visit>) -> Set<Sku> {
  claim every sku: Sku {
    result.has(sku)
      == any visit in unclosed { visit.readings.has(sku) and not first_counts.has(visit.zone) }
  }

  var skus = Set<Sku>()
  for visit in unclosed {
    if not first_counts.has(visit.zone) { skus.extend(visit.readings.keys()) }
  }

  skus
}

fn places_in(plan: ZonePlan, visits: [Visit]) -> Map<Sku, List<Zone>> {
  claim if succeeds { lists_each_once(result) }
  claim if succeeds { has_only_places(result, plan, visits) }
  claim if succeeds { has_every_placing(result, plan) }
  claim if succeeds {
    every visit in visits { has_scans(result, visit) }
  }

  var zones_by_sku = copy plan.zones_by_sku
  for index, visit in visits {
    invariant has_every_placing(zones_by_sku, plan)
    invariant every done in visits[..index] { has_scans(zones_by_sku, done) }

    if not plan.zones.has(visit.zone) { fail Conflict.unplanned_zone(visit.zone) }
    for sku, _ in visit.readings {
      invariant has_every_placing(zones_by_sku, plan)
      invariant every done in visits[..index] { has_scans(zones_by_sku, done) }
      invariant every scanned, _ in visit.readings {
        _rest.has(scanned) or (zones_by_sku.get(scanned) is some(zones) and zones.has(visit.zone))
      }

      zones_by_sku.get_or_insert(sku, []).push_unique(visit.zone)
    }
  }

  zones_by_sku
}

fn first_counts_in(visits: [Visit]) -> Map<Zone, Visit> {
  claim if succeeds { lists_first_counts(result, visits) }

  var first_counts = Map<Zone, Visit>()
  for visit in visits {
    if visit.is_recount { continue }
    if first_counts.get(visit.zone) is some(other) and other != visit {
      fail Conflict.two_first_counts(visit.zone)
    }

    first_counts[visit.zone] = visit
  }

  first_counts
}

fn recounts_in(visits: [Visit], first_counts: Map<Zone, Visit>) -> Map<(Zone, Sku), List<Reading>> {
  claim if succeeds { has_only_recounts(result, visits) }
  claim if succeeds { is_oldest_first(result) }
  claim if succeeds {
    every visit in visits { has_recounts(result, visit) }
  }

  var recounts = Map<(Zone, Sku), List<Reading>>()
  for index, visit in visits {
    invariant every done in visits[..index] { has_recounts(recounts, done) }

    if not visit.is_recount { continue }

    // This is a wrong clock, or a file from an earlier stocktake.
    if first_counts.get(visit.zone) is some(first) and visit.opened < first.closed {
      fail Conflict.early_recount(visit.zone, visit.opened)
    }

    for sku, reading in visit.readings {
      invariant every done in visits[..index] { has_recounts(recounts, done) }
      invariant every scanned, found in visit.readings {
        _rest.has(scanned) or (recounts.get((visit.zone, scanned)) is some(all) and all.has(found))
      }

      edit readings = recounts.get_or_insert((visit.zone, sku), [])
      if readings.any(other => other.until == reading.until and other != reading) {
        fail Conflict.tied_recounts(visit.zone, sku, reading.until)
      }

      add_in_order(edit readings, reading)
    }
  }

  recounts
}

fn add_in_order(edit readings: List<Reading>, reading: Reading) {
  proved require is_in_order(readings)
  proved require every other in readings { other.until != reading.until or other == reading }

  claim is_in_order(readings)
  claim readings.has(reading) and every other in old readings { readings.has(other) }
  claim every other in readings { other == reading or (old readings).has(other) }

  readings.push_unique(reading)
  readings.sort_by(each => each.until)
}

// Every product that's in the plan or was scanned, in order.
pub fn Tally.skus(self) -> List<Sku> {
  claim result.all_distinct(sku => sku)
  claim every sku, _ in @plan.zones_by_sku { result.has(sku) }
  claim every visit in @visits {
    every sku, _ in visit.readings { result.has(sku) }
  }

  @zones_by_sku.keys().sorted()
}

// Returns none until all the product's zones are in.
pub fn Tally.count_of(self, sku: Sku) -> Count? {
  claim (result is not none)
    == (is_ready(sku, @plan, @visits) and not is_being_counted(sku, @visits, @unclosed))

  // The count has each of the product's zones once, and no others.
  claim if result is some(count) {
    count.sku == sku and count.zones.all_distinct(counted => counted.zone) and every zone: Zone {
      count.zones.any(counted => counted.zone == zone) == is_place(zone, sku, @plan, @visits)
    }
  }

  // Each zone has its latest reading, and the one before that.
  claim if result is some(count) {
    every counted in count.zones { is_latest(counted, sku, @visits) }
  }

  claim if result is some(count) {
    every counted in count.zones {
      counted.is_stray == is_outside_plan(counted.zone, sku, @plan)
    }
  }

  if @being_counted.has(sku) { return none }

  // A product that the plan doesn't place might turn up in any zone.
  if not @plan.zones_by_sku.has(sku) and not @missing_zones.is_empty() { return none }

  var zones = List<ZoneCount>()
  places = try @zones_by_sku.get(sku)
  for index, zone in places {
    invariant zones.size == index
    invariant every at in 0..index {
      zones[at].zone == places[at] and @first_counts.has(places[at])
    }

    first = try @first_counts.get(zone)
    zones.push(@zone_count(first, sku))
  }

  Count { sku, zones }
}

fn Tally.zone_count(self, first: Visit, sku: Sku) -> ZoneCount {
  proved require not first.is_recount and any visit in @visits { identical(visit, first) }

  claim result.zone == first.zone and is_latest(result, sku, @visits)
  claim result.is_stray == is_outside_plan(first.zone, sku, @plan)

  // If the product wasn't scanned, its shelf was empty at some time during the visit.
  first_reading = first.readings.get(sku)
    else Reading { units: 0, from: first.opened, until: first.closed }
  zone = first.zone
  recounts: [Reading] = @recounts.get((zone, sku)) else []
  prove is_in_order(recounts)
  prove is_first_count(first_reading, zone, sku, @visits)
  prove every reading in recounts { is_recount(reading, zone, sku, @visits) }
  prove every visit in @visits {
    if recount_in(visit, zone, sku) is some(reading) { recounts.has(reading) }
  }

  is_stray = @plan.zones_by_sku.get(sku) is some(planned) and not planned.has(zone)
  match recounts {
    [] => ZoneCount { zone, reading: first_reading, replaced: none, is_stray }
    [only] => ZoneCount { zone, reading: only, replaced: first_reading, is_stray }
    [.., before, latest] => ZoneCount { zone, reading: latest, replaced: before, is_stray }
  }
}

// ## The rules

spec fn is_in(zone: Zone, visits: [Visit]) -> Bool {
  any visit in visits { visit.zone == zone and not visit.is_recount }
}

// Whether the product is planned to be in this zone, or was scanned there.
spec fn is_place(zone: Zone, sku: Sku, plan: ZonePlan, visits: [Visit]) -> Bool {
  (plan.zones_by_sku.get(sku) is some(planned) and planned.has(zone))
    or any visit in visits { visit.zone == zone and visit.readings.has(sku) }
}

spec fn is_outside_plan(zone: Zone, sku: Sku, plan: ZonePlan) -> Bool {
  plan.zones_by_sku.get(sku) is some(planned) and every place in planned { place != zone }
}

spec fn is_revision_of(counted: ZoneCount, revision: Revision) -> Bool {
  revision.zone == counted.zone and match revision.recounted_at {
    some(at) => counted.replaced is not none and at == counted.reading.until
    none => counted.replaced is none and counted.is_stray
  }
}

// Whether all the product's zones are in. One that the plan doesn't place needs every zone.
spec fn is_ready(sku: Sku, plan: ZonePlan, visits: [Visit]) -> Bool {
  (every visit in visits {
    if visit.readings.has(sku) { is_in(visit.zone, visits) }
  })
    and match plan.zones_by_sku.get(sku) {
      some(planned) => every zone in planned { is_in(zone, visits) }
      none => (any visit in visits { visit.readings.has(sku) })
        and every zone in plan.zones { is_in(zone, visits) }
    }
}

// Whether a visit that's still open has found the product in a zone that isn't in.
spec fn is_being_counted(sku: Sku, visits: [Visit], unclosed: [Visit]) -> Bool {
  any visit in unclosed { visit.readings.has(sku) and not is_in(visit.zone, visits) }
}

// A zone's reading is its latest recount, or else its first count. It replaced the one just before.
spec fn is_latest(counted: ZoneCount, sku: Sku, visits: [Visit]) -> Bool {
  zone = counted.zone
  replaced = counted.replaced
    else return is_first_count(counted.reading, zone, sku, visits)
      and every visit in visits { recount_in(visit, zone, sku) is none }

  follows_first_count = is_first_count(replaced, zone, sku, visits) and every visit in visits {
    if recount_in(visit, zone, sku) is some(other) { other == counted.reading }
  }

  follows_recount = is_recount(replaced, zone, sku, visits)
    and replaced.until < counted.reading.until
    and every visit in visits {
      if recount_in(visit, zone, sku) is some(other) {
        other == counted.reading or other == replaced or other.until < replaced.until
      }
    }

  is_recount(counted.reading, zone, sku, visits) and (follows_first_count or follows_recount)
}

spec fn is_first_count(reading: Reading, zone: Zone, sku: Sku, visits: [Visit]) -> Bool {
  any visit in visits {
    visit.zone == zone and not visit.is_recount and match visit.readings.get(sku) {
      some(scanned) => reading == scanned
      none => reading.units == 0 and reading.from == visit.opened and reading.until == visit.closed
    }
  }
}

spec fn is_recount(reading: Reading, zone: Zone, sku: Sku, visits: [Visit]) -> Bool {
  any visit in visits { recount_in(visit, zone, sku) == some(reading) }
}

spec fn recount_in(visit: Visit, zone: Zone, sku: Sku) -> Reading? {
  if visit.is_recount and visit.zone == zone { visit.readings.get(sku) } else { none }
}

// ## What a Tally's fields hold

spec fn has_only_places(
  zones_by_sku: Map<Sku, List<Zone>>,
  plan: ZonePlan,
  visits: [Visit],
) -> Bool {
  every sku, zones in zones_by_sku {
    every zone in zones { is_place(zone, sku, plan, visits) }
  }
}

spec fn has_every_placing(zones_by_sku: Map<Sku, List<Zone>>, plan: ZonePlan) -> Bool {
  every sku, planned in plan.zones_by_sku {
    zones_by_sku.get(sku) is some(zones) and every zone in planned { zones.has(zone) }
  }
}

spec fn has_scans(zones_by_sku: Map<Sku, List<Zone>>, visit: Visit) -> Bool {
  every sku, _ in visit.readings {
    zones_by_sku.get(sku) is some(zones) and zones.has(visit.zone)
  }
}

spec fn lists_first_counts(first_counts: Map<Zone, Visit>, visits: [Visit]) -> Bool {
  (every zone, first in first_counts {
    first.zone == zone and not first.is_recount and any visit in visits { identical(visit, first) }
  }) and every visit in visits { visit.is_recount or first_counts.has(visit.zone) }
}

spec fn has_only_recounts(recounts: Map<(Zone, Sku), List<Reading>>, visits: [Visit]) -> Bool {
  every key, readings in recounts {
    every reading in readings { is_recount(reading, key.0, key.1, visits) }
  }
}

spec fn has_recounts(recounts: Map<(Zone, Sku), List<Reading>>, visit: Visit) -> Bool {
  not visit.is_recount or every sku, reading in visit.readings {
    recounts.get((visit.zone, sku)) is some(readings) and readings.has(reading)
  }
}

spec fn is_oldest_first(recounts: Map<(Zone, Sku), List<Reading>>) -> Bool {
  every _, readings in recounts { is_in_order(readings) }
}

spec fn is_in_order(readings: [Reading]) -> Bool {
  every j in 0..readings.size {
    every i in 0..j { readings[i].until < readings[j].until }
  }
}
