import ./helpers { at, tally_of }

const aisle: List<Text> = [
  "09:00 count aisle",
  "09:01 scan aisle beans 12",
  "09:02 scan aisle rice 5",
  "09:05 close aisle",
]

const back: List<Text> = ["11:00 count back", "11:01 scan back rice 20", "11:05 close back"]
const tills: List<Text> = ["12:00 count tills", "12:01 scan tills beans 1", "12:05 close tills"]

fn recount(clock: Str, zone: Str, scan: Str) -> List<Text> {
  ["{clock} recount {zone}", "{clock} scan {zone} {scan}", "{clock} close {zone}"]
}

fn combined(rows: [Text]) -> Tally { tally_of(rows.map(row => row[..])) }

// The product's units in each of its zones, or none if it's waiting for one.
fn units(rows: [Text], sku: Sku) -> List<Int>? {
  (try combined(rows).count_of(sku)).zones.map(zone => zone.reading.units)
}

test "a product waits for its own zones, and no others" {
  expect units(aisle, "beans") == [12]
  expect units(aisle, "rice") is none
  expect units(aisle + back[..2], "rice") is none
  expect units(aisle + back, "rice") == [5, 20]
  expect combined(aisle).missing_zones == ["back", "tills"]
}

test "a recount doesn't bring a zone in" {
  expect units(aisle + recount("14:00", "back", "rice 20"), "rice") is none
}

test "a product that wasn't scanned in its zone has none there, over the whole visit" {
  count =
    combined(["09:00 count aisle", "09:05 close aisle"]).count_of("beans") else panic("it's in")
  expect count.zones[0].reading == Reading { units: 0, from: at("09:00"), until: at("09:05") }
}

test "stock that's found outside its planned zones is added" {
  expect units(aisle + tills, "beans") == [12, 1]
}

test "a product that isn't in the plan waits for every zone" {
  stray: List<Text> = ["12:00 count tills", "12:01 scan tills gum 7", "12:05 close tills"]
  expect units(aisle + stray, "gum") is none
  expect units(aisle + stray + back, "gum") == [7]
  expect combined(aisle + stray).skus() == ["beans", "gum", "rice"]
}

test "a recount replaces just the products that it scans, in its own zone" {
  rows = aisle + back + recount("14:00", "aisle", "rice 0")
  expect units(rows, "rice") == [0, 20]
  expect units(rows, "beans") == [12]
}

test "the latest recount wins, in whatever order the files come" {
  earlier = recount("14:00", "aisle", "beans 13")
  later = recount("15:00", "aisle", "beans 14")
  rows = each(aisle + earlier + later, later + earlier + aisle, later + aisle + earlier + later)
  count = combined(rows).count_of("beans") else panic("it's in")
  expect count.zones[0].reading.units == 14 and count.zones[0].replaced?.units == 13
}

test "a file that's uploaded twice counts once" {
  expect units(aisle + back + aisle, "rice") == [5, 20]
}

test "visits that contradict the plan or each other are refused" {
  expect combined(recount("14:00", "Aisle", "beans 1")) fails Conflict.unplanned_zone("Aisle")
  expect combined(
    aisle + ["10:00 count aisle", "10:05 close aisle"]
  ) fails Conflict.two_first_counts("aisle")
  expect combined(aisle + recount("09:04", "aisle", "beans 1")) fails Conflict.early_recount(
    "aisle",
    at("09:04"),
  )
  expect combined(
    recount("14:00", "aisle", "beans 1") + recount("14:00", "aisle", "beans 2")
  ) fails Conflict.tied_recounts("aisle", "beans", at("14:00"))
}

test "two first counts of a zone are refused if they differ in just a quantity" {
  edited = aisle.map(row => row.replace("beans 12", "beans 13"))
  expect combined(aisle + edited) fails Conflict.two_first_counts("aisle")
}

test "a recount may begin as its zone's first count closes, and no sooner" {
  expect units(aisle + recount("09:05", "aisle", "beans 1"), "beans") == [1]

  overlapping: List<Text> = ["09:04 recount aisle", "09:06 scan aisle beans 1", "09:07 close aisle"]
  expect combined(overlapping + aisle) fails Conflict.early_recount("aisle", at("09:04"))
}
