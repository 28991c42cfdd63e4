// Combines the crew's visits into one count for each product.
import ./names { Sku, Zone }
import ./scanner { Reading, Visit }
import ./zone_plan { ZonePlan }

// The latest reading of a product in one zone, and the reading that it replaced, if it's a recount.
pub data ZoneCount { zone: Zone, reading: Reading, replaced: Reading? }
  where (replaced?.until else reading.until) <= reading.until

// Only `Tally.count_of` makes one, so a product that has a Count has all its zones in.
pub type Count {
  pub readonly sku: Sku,
  pub readonly zones: List<ZoneCount>,
  // A run with fewer files may have had another count: before a recount, or before some of the
  // product was found outside its planned zones.
  pub readonly is_revised: Bool,
} where zones.size > 0

// The units in all the product's zones, and the time from the first of those readings to the last.
pub fn Count.total(self) -> Reading {
  claim result.units == @zones.sum(zone => zone.reading.units)
  claim @zones.all(zone => result.from <= zone.reading.from and zone.reading.until <= result.until)
  claim @zones.any(zone => zone.reading.from == result.from)
  claim @zones.any(zone => zone.reading.until == result.until)

  sum_of(@zones.map(zone => zone.reading))
}

// The same for the readings that those replaced, or none unless every zone has been recounted.
pub fn Count.replaced_total(self) -> Reading? {
  claim if result is some(earlier) { earlier.until <= @total().until }

  replaced = @zones.filter_map(zone => zone.replaced)
  if replaced.size == @zones.size { sum_of(replaced) } else { none }
}

fn sum_of(readings: [Reading]) -> Reading {
  require readings.size > 0

  Reading {
    units: readings.sum(reading => reading.units),
    from: readings.map(reading => reading.from).min() else panic("there's a reading"),
    until: readings.map(reading => reading.until).max() else panic("there's a reading"),
  }
}

pub type Tally {
  plan: ZonePlan,
  first_counts: Map<Zone, Visit>,
  recounts: Map<(Zone, Sku), List<Reading>>,  // Each list is oldest first.
  // Where each product is planned to be, and anywhere else that it was found.
  zones_by_sku: Map<Sku, List<Zone>>,
  pub readonly missing_zones: List<Zone>,
}
  claim has_every_placing(@zones_by_sku, @plan)
  claim every zone in @plan.zones { @first_counts.has(zone) or @missing_zones.has(zone) }

spec fn has_every_placing(zones_by_sku: Map<Sku, List<Zone>>, plan: ZonePlan) -> Bool {
  every sku, planned in plan.zones_by_sku {
    zones_by_sku.get(sku) is some(zones) and every zone in planned { zones.has(zone) }
  }
}

spec fn is_in(zone: Zone, visits: [Visit]) -> Bool {
  any visit in visits { visit.zone == zone and not visit.is_recount }
}

pub type Conflict =
  | unplanned_zone(Zone)
  | two_first_counts(Zone)
  | early_recount(Zone, Moment)
  | tied_recounts(Zone, Sku, Moment)

pub Conflict is Shown {
  fn text(self) -> LogLine {
    match self {
      :unplanned_zone(zone) => "zone {zone} isn't in the plan"
      :two_first_counts(zone) => "zone {zone} has two different first counts"
      :early_recount(zone, at) => "zone {zone} was recounted at {at}, before its first count closed"
      :tied_recounts(zone, sku, at) => "{sku} has two different recounts in zone {zone} at {at}"
    }
  }
}

// The visits may be in any order, and one that's there twice counts once.
pub fn combine(plan: ZonePlan, visits: [Visit]) -> Tally {
  claim if succeeds {
    identical(result.plan, plan) and every zone, _ in result.first_counts { is_in(zone, visits) }
  }

  var zones_by_sku = copy plan.zones_by_sku
  for visit in visits {
    if not plan.zones.has(visit.zone) { fail Conflict.unplanned_zone(visit.zone) }
    for sku, _ in visit.readings { zones_by_sku.get_or_insert(sku, []).push_unique(visit.zone) }
  }

  first_counts = first_counts_in(visits)
  recounts = recounts_in(visits, first_counts)
  missing_zones = plan.zones.keys().filter(zone => not first_counts.has(zone))
  Tally { plan, first_counts, recounts, zones_by_sku, missing_zones }
}

fn first_counts_in(visits: [Visit]) -> Map<Zone, Visit> {
  claim if succeeds {
    every zone, _ in result { is_in(zone, visits) }
  }

  var first_counts = Map<Zone, Visit>()
  for visit in visits {
    if visit.is_recount { continue }
    if first_counts.get(visit.zone) is some(other) and other != visit {
      fail Conflict.two_first_counts(visit.zone)
    }

    first_counts[visit.zone] = visit
  }

  first_counts
}

fn recounts_in(visits: [Visit], first_counts: Map<Zone, Visit>) -> Map<(Zone, Sku), List<Reading>> {
  var recounts = Map<(Zone, Sku), List<Reading>>()
  for visit in visits {
    if not visit.is_recount { continue }

    // This is a wrong clock, or a file from an earlier stocktake.
    if first_counts.get(visit.zone) is some(first) and visit.opened < first.closed {
      fail Conflict.early_recount(visit.zone, visit.opened)
    }

    for sku, reading in visit.readings {
      edit readings = recounts.get_or_insert((visit.zone, sku), [])
      if readings.any(other => other.until == reading.until and other != reading) {
        fail Conflict.tied_recounts(visit.zone, sku, reading.until)
      }

      readings.push_unique(reading)
      readings.sort_by(each => each.until)
    }
  }

  recounts
}

// Every product that's in the plan or was scanned, in order.
pub fn Tally.skus(self) -> List<Sku> { @zones_by_sku.keys().sorted() }

// Returns none until all the product's zones are in.
pub fn Tally.count_of(self, sku: Sku) -> Count? {
  claim if result is some(count) {
    count.sku == sku and match @plan.zones_by_sku.get(sku) {
      some(planned) => every zone in planned { @first_counts.has(zone) }
      none => every zone in @plan.zones { @first_counts.has(zone) }
    }
  }

  // A product that the plan doesn't place might turn up in any zone.
  if not @plan.zones_by_sku.has(sku) and not @missing_zones.is_empty() { return none }

  var zones = List<ZoneCount>()
  for zone in try @zones_by_sku.get(sku) {
    first = try @first_counts.get(zone)
    zones.push(zone_count(first, sku, @recounts.get((zone, sku)) else []))
  }

  has_strays = @plan.zones_by_sku.get(sku) is some(planned) and zones.size > planned.size
  Count { sku, zones, is_revised: has_strays or zones.any(zone => zone.replaced is not none) }
}

fn zone_count(first: Visit, sku: Sku, recounts: [Reading]) -> ZoneCount {
  // If the product wasn't scanned, its shelf was empty at some time during the visit.
  first_reading = first.readings.get(sku)
    else Reading { units: 0, from: first.opened, until: first.closed }
  zone = first.zone
  match recounts {
    [] => ZoneCount { zone, reading: first_reading, replaced: none }
    [only] => ZoneCount { zone, reading: only, replaced: first_reading }
    [.., before, latest] => ZoneCount { zone, reading: latest, replaced: before }
  }
}
