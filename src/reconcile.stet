// Compares a product's count with the shop's books, as they stood when it was counted.
import ./books { Books, Movement, PastAdjustment }
import ./names { Name }
import ./scanner { Reading }
import ./tally { Count }

pub data Policy {
  stocktake: Name,
  // A sale or a delivery this close to a count may have been on either side of it.
  margin: Duration,
} where margin >= 0s

pub type Finding =
  | measured(Measure)
  | unsure(Doubt)
  | too_early  // The shop may not have recorded all that was sold before the count.
  | outdated   // The product has been adjusted from a later count than this one.

// Why a count can't be compared with the books.
pub type Doubt = sold_during_count | delivered_during_count | adjusted_by_others

pub data Measure {
  discrepancy: Int,  // the count, less what the books held then apart from `applied`
  applied: Int,      // the sum of this stocktake's adjustments so far
  adjustments: Int,  // how many of those there are
}

pub fn Measure.due(self) -> Int { @discrepancy - @applied }

pub fn assess(count: Count, books: Books, policy: Policy) -> Finding {
  total = count.total()
  ours = books.adjustments.filter(past => past.stocktake == policy.stocktake)
  if ours.any(past => past.counted_at is some(at) and at > total.until) { return :outdated }
  if books.complete_until <= total.until + policy.margin { return :too_early }
  if doubt_about(total, books, policy) is some(doubt) { return :unsure(doubt) }

  applied = ours.sum(past => past.units)
  book_at_count = books.on_hand - applied - change_after(total.until, books)
  :measured(Measure { discrepancy: total.units - book_at_count, applied, adjustments: ours.size })
}

fn doubt_about(total: Reading, books: Books, policy: Policy) -> Doubt? {
  // The books don't say which zone goods left or entered, so they may or may not have been counted.
  if any_during(books.sales, total, policy.margin) { return :sold_during_count }
  if any_during(books.deliveries, total, policy.margin) { return :delivered_during_count }

  // Someone may have corrected the same discrepancy, or one that came later.
  if books.adjustments.any(past => is_foreign_since(past, total.from - policy.margin, policy)) {
    return :adjusted_by_others
  }

  none
}

fn any_during(movements: [Movement], total: Reading, margin: Duration) -> Bool {
  movements.any(movement => total.from - margin <= movement.at <= total.until + margin)
}

fn is_foreign_since(past: PastAdjustment, since: Moment, policy: Policy) -> Bool {
  past.stocktake != policy.stocktake and past.at >= since
}

// How much sales and deliveries have changed the stock since this time.
fn change_after(time: Moment, books: Books) -> Int {
  units_after(time, books.deliveries) - units_after(time, books.sales)
}

fn units_after(time: Moment, movements: [Movement]) -> Int {
  movements.filter(movement => movement.at > time).sum(movement => movement.units)
}
