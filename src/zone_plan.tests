test "a product may be kept in several zones, and a zone may be empty" {
  plan = parse("zone,sku\naisle,beans\nback, beans\naisle,rice\naisle,beans\ntills,\n")
  expect plan.zones.keys() == ["aisle", "back", "tills"]
  expect plan.zones_by_sku.keys() == ["beans", "rice"]
  expect plan.zones_by_sku["beans"] == ["aisle", "back"]
  expect plan.zones_by_sku["rice"] == ["aisle"]
}

test "a row needs a zone with a printable name" {
  row = each(",beans", "a\u{1b}b,beans")
  expect parse("zone,sku\n{row}\n") fails csv.RecordError { column: "zone", line: 2, .. }
}
