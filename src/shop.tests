import ./helpers { tally_of }

// A later release has to give the same ids, or a request from this one could land beside its own.
test "an adjustment's id names its stocktake, its product and its number" {
  counted = tally_of(["09:00 count aisle", "09:05 close aisle"])
  count = counted.count_of("beans") else panic("its zone is in")
  measure = Measure {
    discrepancy: -1,
    applied: -3,
    adjustments: 2,
    is_confirmed: false,
    is_unposted_revision: false,
  }

  expect Adjustment.new("2027-01", count, measure).id == "2027-01/beans/3"
}

test adjustment_id {
  "a/b", "c", 1    => "a%2Fb/c/1"
  "a", "b/c", 1    => "a/b%2Fc/1"
  "a", "b%2Fc", 10 => "a/b%252Fc/10"
}
