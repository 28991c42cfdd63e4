// The zone plan says which zones the shop is divided into, and where each product is kept.
import csv
import ./names { Sku, Zone }

pub type ZonePlan { pub readonly zones: Set<Zone>, pub readonly zones_by_sku: Map<Sku, List<Zone>> }
  claim lists_each_once(@zones_by_sku)

// A zone that was listed twice would have its units counted twice.
pub spec fn lists_each_once(zones_by_sku: Map<Sku, List<Zone>>) -> Bool {
  every _, zones in zones_by_sku { zones.size > 0 and zones.all_distinct(zone => zone) }
}

// A row with no product just names a zone that has to be counted.
data Row is csv.Csv { zone: Zone, sku: Sku? }

pub fn parse(text: Str) -> ZonePlan {
  var zones = Set<Zone>(), zones_by_sku = Map<Sku, List<Zone>>()
  for row in csv.decode<Row>(text, ',', csv.RecordOptions { trim_cells: true }) {
    zones.add(row.zone)
    if row.sku is some(sku) { zones_by_sku.get_or_insert(sku, []).push_unique(row.zone) }
  }

  ZonePlan { zones, zones_by_sku }
}
