import ./books { Units }
import ./helpers { at, tally_of }

const policy = Policy { stocktake: "spring", margin: 0s }

fn with_margin(margin: Duration) -> Policy { Policy { ..policy, margin } }

// The crew finds 25 of rice: 5 at 09:02 and 20 at 11:01.
const first_counts: List<Text> = [
  "09:00 count aisle",
  "09:02 scan aisle rice 5",
  "09:05 close aisle",
  "11:00 count back",
  "11:01 scan back rice 20",
  "11:05 close back",
]

// Both zones are counted again, at 14:00 and 14:10.
fn recounts(aisle: Int, back: Int) -> List<Text> {
  [
    "14:00 recount aisle",
    "14:00 scan aisle rice {aisle}",
    "14:00 close aisle",
    "14:10 recount back",
    "14:10 scan back rice {back}",
    "14:10 close back",
  ]
}

fn rice(more_rows: [Text] = []) -> Count {
  rows = first_counts + more_rows
  tally_of(rows.map(row => row[..])).count_of("rice") else panic("its zones are in")
}

fn opening(on_hand: Units) -> Books {
  Books { on_hand, complete_until: at("18:00"), sales: [], deliveries: [], adjustments: [] }
}

fn Books.sell(take self, clock: Str, units: Units) -> Books {
  Books { ..self, on_hand: @on_hand - units, sales: @sales + [Movement { at: at(clock), units }] }
}

fn Books.deliver(take self, clock: Str, units: Units) -> Books {
  deliveries = @deliveries + [Movement { at: at(clock), units }]
  Books { ..self, on_hand: @on_hand + units, deliveries }
}

fn Books.adjust(take self, clock: Str, units: Units, stocktake: Text?, counted: Str) -> Books {
  past = PastAdjustment {
    at: at(clock),
    units,
    stocktake,
    counted_at: at(counted),
    revisions: none,
  }

  Books { ..self, on_hand: @on_hand + units, adjustments: @adjustments + [past] }
}

fn measure(count: Count, books: Books) -> Measure {
  :measured(found) = assess(count, books, policy) else panic("it wasn't measured")
  found
}

test "sales and deliveries on either side of the count aren't a discrepancy" {
  books = opening(30).sell("15:00", 4).sell("08:00", 2).deliver("12:00", 50).sell("16:00", -1)
  expect measure(rice(), books).discrepancy == -3
  expect measure(rice(), books).due() == -3
}

test "a sale or a delivery from the first scan to the last leaves the count in doubt" {
  clock = each("09:02", "10:00", "11:01")
  expect assess(rice(), opening(28).sell(clock, 1), policy) == :unsure(:sold_during_count)
  expect assess(rice(), opening(28).deliver(clock, 1), policy) == :unsure(:delivered_during_count)
}

test "a sale and a delivery that cancel out still leave it in doubt" {
  books = opening(25).sell("10:00", 6).deliver("10:30", 6)
  expect assess(rice(), books, policy) == :unsure(:sold_during_count)
}

test "a margin widens the time of doubt on both sides" {
  books = opening(28).sell(each("09:00", "11:03"), 1)
  expect assess(rice(), books, with_margin(1m)) is :measured(_)
  expect assess(rice(), books, with_margin(2m)) == :unsure(:sold_during_count)
}

test "the margin holds for deliveries too" {
  books = opening(28).deliver(each("09:00", "11:03"), 6)
  expect assess(rice(), books, with_margin(1m)) is :measured(_)
  expect assess(rice(), books, with_margin(2m)) == :unsure(:delivered_during_count)
}

test "a count waits until the shop's records have passed it" {
  expect assess(rice(), Books { ..opening(28), complete_until: at("11:01") }, policy) == :too_early
  expect measure(rice(), Books { ..opening(28), complete_until: at("11:02") }).due() == -3
}

test "it waits for them to pass the margin too, since a sale there would hold it" {
  books = Books { ..opening(28), complete_until: at("11:03") }
  expect assess(rice(), books, with_margin(1m)) is :measured(_)
  expect assess(rice(), books, with_margin(2m)) == :too_early
}

test "a recount is due the difference from what was applied" {
  books = opening(28).adjust("12:00", -3, "spring", "11:01").sell("13:00", 2).sell("15:00", 1)
  expect measure(rice(), books).due() == 0

  recounted = measure(rice(recounts(5, 20)), books)
  expect recounted.discrepancy == -1 and recounted.applied == -3 and recounted.due() == 2
}

test "a recount that's left out of the files isn't undone" {
  books = opening(28).adjust("12:00", -3, "spring", "11:01").adjust("15:00", 2, "spring", "14:10")
  expect assess(rice(), books, policy) == :outdated
}

test "someone else's adjustment since the count leaves it in doubt until it's recounted" {
  stocktake: Text? = each(none, some("autumn"))
  books = opening(28).adjust("12:00", -3, stocktake, "11:30")
  expect assess(rice(), books, policy) == :unsure(:adjusted_by_others)
  expect measure(rice(recounts(5, 19)), books).due() == -1
}

test "someone else's adjustment holds a product from its first scan on, less the margin" {
  (clock, margin, is_held) = each(
    ("09:01", 0s, false),
    ("09:02", 0s, true),
    ("10:00", 0s, true),
    ("09:00", 1m, false),
    ("09:00", 2m, true),
  )
  finding = assess(rice(), opening(28).adjust(clock, -3, "autumn", "08:00"), with_margin(margin))
  if is_held {
    expect finding == :unsure(:adjusted_by_others)
  } else {
    expect finding is :measured(found) and found.applied == 0 and found.due() == 0
  }
}

test "a recount confirms the count before it if sales and deliveries explain the difference" {
  books = opening(60).sell("12:00", 3).deliver("13:00", 10).sell("15:00", 1)
  expect not measure(rice(), books).is_confirmed
  expect measure(rice(recounts(2, 30)), books).is_confirmed
  expect not measure(rice(recounts(5, 20)), books).is_confirmed
}

test "a recount of just one zone confirms nothing" {
  expect not measure(rice(recounts(5, 20)[..3]), opening(60)).is_confirmed
}
