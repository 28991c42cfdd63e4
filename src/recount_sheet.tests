import ./helpers { tally_of }
import ./reconcile { Measure }

test "a discrepancy is large from the threshold on, over or short" {
  (discrepancy, is_large) = each((-10, true), (-9, false), (0, false), (9, false), (10, true))
  measure = Measure {
    discrepancy,
    applied: each(0, -10),
    adjustments: 0,
    is_confirmed: false,
    is_unposted_revision: false,
  }

  expect (reason_to_recount(:measured(measure), 10) is not none) == is_large
}

test "the sheet is in order of zone, and a spreadsheet won't run or change a sku" {
  counted = tally_of([
    "09:00 count aisle",
    "09:05 close aisle",
    "09:10 count back",
    "09:15 close back",
    "09:20 count tills",
    "09:21 scan tills =1+1 1",
    "09:21 scan tills 007 1",
    "09:25 close tills",
  ])
  outcomes = counted.skus().map(sku => Outcome {
    count: counted.count_of(sku) else panic("every zone is in"),
    finding: :unsure(:sold_during_count),
  })

  rows: List<Text> = [
    "\u{feff}zone,sku,reason",
    "aisle,beans,sold during the count",
    "aisle,rice,sold during the count",
    "back,rice,sold during the count",
    `"tills","'007","sold during the count"`,
    `"tills","'=1+1","sold during the count"`,
  ]
  expect text(outcomes, 10) == rows.join("\r\n") + "\r\n"
}
