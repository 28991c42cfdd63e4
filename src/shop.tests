import ./books { PastAdjustment }
import ./helpers { tally_of }

const measure = Measure {
  discrepancy: -1,
  applied: -3,
  adjustments: 2,
  is_confirmed: false,
  is_unposted_revision: false,
}

// A later release has to give the same ids, or a request from this one could land beside its own.
test "an adjustment's id names its stocktake, its product and its number" {
  counted = tally_of(["09:00 count aisle", "09:05 close aisle"])
  count = counted.count_of("beans") else panic("its zone is in")
  expect Adjustment.new("2027-01", count, measure).id == "2027-01/beans/3"
}

// A later release has to read the revisions that this one left in the books.
test "an adjustment names the zones where the product was recounted, or found outside the plan" {
  counted = tally_of([
    "09:00 count aisle",
    "09:05 close aisle",
    "10:00 count tills",
    "10:01 scan tills beans 3",
    "10:05 close tills",
    "14:00 recount aisle",
    "14:01 scan aisle beans 12",
    "14:05 close aisle",
  ])
  count = counted.count_of("beans") else panic("its zones are in")
  expect json.encode(Adjustment.new("2027-01", count, measure)).ends_with(
    `"revisions":[{"zone":"aisle","recounted_at":"2027-02-28T14:01:00.000Z"},{"zone":"tills"}]}`
  )
}

test adjustment_id {
  "a/b", "c", 1    => "a%2Fb/c/1"
  "a", "b/c", 1    => "a/b%2Fc/1"
  "a", "b%2Fc", 10 => "a/b%252Fc/10"
}

test "in either reply, null means the same as a field that's left out" {
  field = each("reason", "stocktake", "counted_at", "revisions", "unknown")
  null = ",\"{field}\":null}"

  receipt = `{"id":"a/b/1","status":"` + each(Verdict.all).name + `"`
  expect json.decode<Receipt>(receipt + null) == json.decode<Receipt>(receipt + "}")

  past = `{"at":"2027-02-28T09:00:00Z","units":1`
  expect json.decode<PastAdjustment>(past + null) == json.decode<PastAdjustment>(past + "}")
}
