// The zone plan says which zones the shop is divided into, and where each product is kept.
import csv
import ./names { Sku, Zone }

pub data ZonePlan { zones: Set<Zone>, zones_by_sku: Map<Sku, List<Zone>> }

// A row with no product just names a zone that has to be counted.
data Row is csv.Csv { zone: Zone, sku: Sku? }

pub fn parse(text: Str) -> ZonePlan {
  var plan = ZonePlan { zones: Set(), zones_by_sku: Map() }
  for row in csv.decode<Row>(text, ',', csv.RecordOptions { trim_cells: true }) {
    plan.zones.add(row.zone)
    if row.sku is some(sku) {
      plan.zones_by_sku.get_or_insert(sku, []).push_unique(row.zone)
    }
  }

  plan
}
