// Compares a product's count with the shop's books, as they stood when it was counted.
import ./books { Books, Movement, PastAdjustment, Revision }
import ./names { Name }
import ./scanner { Reading }
import ./tally { Count }

pub data Policy {
  stocktake: Name,
  // A sale or a delivery this close to a count may have been on either side of it.
  margin: Duration,
} where margin >= 0s

pub type Finding =
  | measured(Measure)
  | unsure(Doubt)
  | too_early  // The shop may not have recorded all that was sold before the count.
  | not_in_books
  | outdated  // The product has been adjusted from a scan that this count doesn't know of.

// Why a count can't be compared with the books.
pub table Doubt          | message: Str {
  sold_during_count      | "sold during the count"
  delivered_during_count | "delivered during the count"
  adjusted_by_others     | "adjusted by someone else since the count"
}

pub data Measure {
  discrepancy: Int,            // the count, less what the books held then apart from `applied`
  applied: Int,                // the sum of this stocktake's adjustments so far
  adjustments: Int,            // how many of those there are
  is_confirmed: Bool,          // whether a recount of every zone agrees with the count before it
  is_unposted_revision: Bool,  // whether it has a recount or a find that the shop hasn't heard of
}

pub fn Measure.due(self) -> Int { @discrepancy - @applied }

// A revised count is posted even if its difference is 0. That uses up the next adjustment's id, so
// an adjustment from the earlier count can't land afterward, if its request is still on its way.
pub fn Measure.is_settled(self) -> Bool { @due() == 0 and not @is_unposted_revision }

pub fn Measure.after_landing(self) -> Measure {
  claim result.is_settled() and result.discrepancy == @discrepancy

  Measure {
    ..self,
    applied: @discrepancy,
    adjustments: @adjustments + 1,
    is_unposted_revision: false,
  }
}

// `assess` needs the shop's records from this time on.
pub fn history_needed(count: Count, policy: Policy) -> Moment {
  from = count.total().from
  min(from, count.replaced_total()?.from else from) - policy.margin
}

pub fn assess(count: Count, books: Books, policy: Policy) -> Finding {
  // Once what's due has landed, the books hold what was counted, less each later sale and plus each
  // later delivery, once.
  claim if result is :measured(measure) {
    books.on_hand + measure.due()
      == count.zones.sum(zone => zone.reading.units)
        - books.sales.filter(sale => sale.at > count.total().until).sum(sale => sale.units)
        + books.deliveries.filter(load => load.at > count.total().until).sum(load => load.units)
  }

  // Nothing is measured unless it's certain which sales and deliveries the crew saw.
  claim if result is :measured(_) {
    count.zones.all(zone => zone.reading.until < books.complete_until)
      and books.sales.all(sale => is_clear_of(count, sale))
      and books.deliveries.all(load => is_clear_of(count, load))
  }

  // A product is measured, held or kept waiting exactly when the rules say so, margin included.
  claim (result is :outdated) == has_later_count(count, books, policy)
  claim (result is :too_early)
    == (not has_later_count(count, books, policy)
      and not is_over(count, policy, books.complete_until))
  claim (result is :unsure(_))
    == (is_comparable(count, books, policy) and not is_undisturbed(count, books, policy))
  claim (result is :measured(_))
    == (is_comparable(count, books, policy) and is_undisturbed(count, books, policy))
  claim (result is :unsure(:sold_during_count))
    == (is_comparable(count, books, policy) and any_near(books.sales, count, policy))

  // What was already applied is this stocktake's adjustments, and nobody else's.
  claim if result is :measured(measure) {
    spec own = books.adjustments.filter(past => past.stocktake == policy.stocktake)
    measure.applied == own.sum(past => past.units) and measure.adjustments == own.size
  }

  // A run isn't done with a product until the books have each of its recounts and finds. That uses
  // up the id of any request that was made without one, and is still on its way.
  claim if result is :measured(measure) and keeps_revisions(books, policy) {
    measure.is_settled()
      == (measure.discrepancy == measure.applied
        and every revision in count.revisions() { is_on_record(revision, books, policy) })
  }

  // A recount confirms the count before it if what was sold and delivered between them explains it.
  claim if result is :measured(measure) {
    measure.is_confirmed
      == (count.replaced_total() is some(earlier)
        and count.total().units
          == earlier.units
            - units_between(earlier.until, count.total().until, books.sales)
            + units_between(earlier.until, count.total().until, books.deliveries))
  }

  total = count.total()
  ours = books.adjustments.filter(past => past.stocktake == policy.stocktake)
  if ours.any(past => is_ahead_of(count, past)) { return :outdated }
  if books.complete_until <= total.until + policy.margin { return :too_early }
  if doubt_about(total, books, policy) is some(doubt) { return :unsure(doubt) }

  applied = ours.sum(past => past.units)
  book_at_count = books.on_hand - applied - change_after(total.until, books)
  :measured(Measure {
    discrepancy: total.units - book_at_count,
    applied,
    adjustments: ours.size,
    is_confirmed: count.replaced_total() is some(earlier) and agree(earlier, total, books),
    is_unposted_revision: count.revisions().any(each => not is_posted(each, total, ours)),
  })
}

// To post the count over such an adjustment would undo a scan that's missing from this run's files.
fn is_ahead_of(count: Count, past: PastAdjustment) -> Bool {
  (past.counted_at is some(at) and at > count.total().until)
    or (past.revisions is some(revisions) and not revisions.all(each => has_reached(count, each)))
}

// This doesn't ask whether a find is still a stray, since its zone may have been added to the plan.
fn has_reached(count: Count, revision: Revision) -> Bool {
  count.zones.any(
    counted => counted.zone == revision.zone and match revision.recounted_at {
      some(at) => counted.replaced is not none and counted.reading.until >= at
      none => true
    }
  )
}

fn is_posted(revision: Revision, total: Reading, ours: [PastAdjustment]) -> Bool {
  ours.any(past => match past.revisions {
    some(revisions) => revisions.has(revision)
    none => past.counted_at == total.until
  })
}

// Two counts agree if what was sold and delivered between them explains their difference.
fn agree(earlier: Reading, later: Reading, books: Books) -> Bool {
  claim if earlier.until <= later.until {
    result
      == (later.units
        == earlier.units
          - units_between(earlier.until, later.until, books.sales)
          + units_between(earlier.until, later.until, books.deliveries))
  } by {
    units_split(earlier.until, later.until, books.sales)
    units_split(earlier.until, later.until, books.deliveries)
  }

  earlier.units + change_after(earlier.until, books)
    == later.units + change_after(later.until, books)
}

fn doubt_about(total: Reading, books: Books, policy: Policy) -> Doubt? {
  // The books don't say which zone goods left or entered, so they may or may not have been counted.
  if any_during(books.sales, total, policy.margin) { return :sold_during_count }
  if any_during(books.deliveries, total, policy.margin) { return :delivered_during_count }

  // Someone may have corrected the same discrepancy, or one that came later.
  if books.adjustments.any(past => is_foreign_since(past, total.from - policy.margin, policy)) {
    return :adjusted_by_others
  }

  none
}

fn any_during(movements: [Movement], total: Reading, margin: Duration) -> Bool {
  movements.any(movement => total.from - margin <= movement.at <= total.until + margin)
}

fn is_foreign_since(past: PastAdjustment, since: Moment, policy: Policy) -> Bool {
  past.stocktake != policy.stocktake and past.at >= since
}

// How much sales and deliveries have changed the stock since this time.
fn change_after(time: Moment, books: Books) -> Int {
  units_after(time, books.deliveries) - units_after(time, books.sales)
}

fn units_after(time: Moment, movements: [Movement]) -> Int {
  movements.filter(movement => movement.at > time).sum(movement => movement.units)
}

// ## The rules

spec fn is_clear_of(count: Count, movement: Movement) -> Bool {
  count.zones.all(zone => movement.at < zone.reading.from)
    or count.zones.all(zone => movement.at > zone.reading.until)
}

// Whether this time is no earlier than the product's first reading, less the margin.
spec fn has_begun(count: Count, policy: Policy, time: Moment) -> Bool {
  any zone in count.zones { zone.reading.from - policy.margin <= time }
}

// Whether this time is later than the product's last reading, plus the margin.
spec fn is_over(count: Count, policy: Policy, time: Moment) -> Bool {
  every zone in count.zones { zone.reading.until + policy.margin < time }
}

spec fn any_near(movements: [Movement], count: Count, policy: Policy) -> Bool {
  any movement in movements {
    has_begun(count, policy, movement.at) and not is_over(count, policy, movement.at)
  }
}

spec fn units_between(after: Moment, until: Moment, movements: [Movement]) -> Int {
  movements.sum(movement => if after < movement.at <= until { movement.units } else { 0 })
}

spec fn has_later_count(count: Count, books: Books, policy: Policy) -> Bool {
  any past in books.adjustments {
    past.stocktake == policy.stocktake
      and ((past.counted_at is some(at) and every zone in count.zones { zone.reading.until < at })
        or (past.revisions is some(all) and any revision in all { lacks(count, revision) }))
  }
}

// Whether the count is without the revision's zone, or has it from before that recount.
spec fn lacks(count: Count, revision: Revision) -> Bool {
  every counted in count.zones {
    if counted.zone == revision.zone {
      revision.recounted_at is some(at) and (counted.replaced is none or counted.reading.until < at)
    }
  }
}

spec fn keeps_revisions(books: Books, policy: Policy) -> Bool {
  every past in books.adjustments {
    past.stocktake != policy.stocktake or past.revisions is not none
  }
}

spec fn is_on_record(revision: Revision, books: Books, policy: Policy) -> Bool {
  any past in books.adjustments {
    past.stocktake == policy.stocktake and past.revisions is some(all) and all.has(revision)
  }
}

spec fn is_comparable(count: Count, books: Books, policy: Policy) -> Bool {
  not has_later_count(count, books, policy) and is_over(count, policy, books.complete_until)
}

spec fn is_undisturbed(count: Count, books: Books, policy: Policy) -> Bool {
  not any_near(books.sales, count, policy)
    and not any_near(books.deliveries, count, policy)
    and every past in books.adjustments {
      past.stocktake == policy.stocktake or not has_begun(count, policy, past.at)
    }
}

// `after` is `before` with one more adjustment: what this measure said was due.
spec fn has_landed(
  measure: Measure,
  count: Count,
  policy: Policy,
  before: Books,
  after: Books,
) -> Bool {
  after.adjustments.last() is some(landed)
    and after.adjustments == before.adjustments + [landed]
    and landed.units == measure.discrepancy - measure.applied
    and landed.stocktake == policy.stocktake
    and landed.counted_at == count.total().until
    and landed.revisions == some(count.revisions())
    and after.on_hand == before.on_hand + landed.units
    and after.complete_until == before.complete_until
    and after.sales == before.sales
    and after.deliveries == before.deliveries
}

// `reply` is what README.md's API promises for a query from `since`, if `whole` is all that the
// shop has ever recorded. It may have any of the older entries, or none.
spec fn is_reply_since(since: Moment, policy: Policy, whole: Books, reply: Books) -> Bool {
  reply.on_hand == whole.on_hand
    and reply.complete_until == whole.complete_until
    and movements_since(since, reply.sales) == movements_since(since, whole.sales)
    and movements_since(since, reply.deliveries) == movements_since(since, whole.deliveries)
    and reply.adjustments.filter(past => past.at >= since or past.stocktake == policy.stocktake)
      == whole.adjustments.filter(past => past.at >= since or past.stocktake == policy.stocktake)
}

spec fn movements_since(since: Moment, movements: [Movement]) -> [Movement] {
  movements.filter(movement => movement.at >= since)
}

// The history that's asked for gives the same finding as the shop's whole history. So the other
// claims here are about the shop's real books, and not just the part that it sent.
pub proof fn history_is_enough(
  count: Count,
  policy: Policy,
  since: Moment,
  whole: Books,
  reply: Books,
) {
  require since <= history_needed(count, policy) and is_reply_since(since, policy, whole, reply)

  claim assess(count, reply, policy) == assess(count, whole, policy)

  spec total = count.total()
  prove since <= total.from - policy.margin and total.from <= total.until
  prove if count.replaced_total() is some(earlier) { since <= earlier.until }
  older_movements_are_ignored(since, reply.sales, whole.sales, total.until)
  older_movements_are_ignored(since, reply.deliveries, whole.deliveries, total.until)
  if count.replaced_total() is some(earlier) {
    older_movements_are_ignored(since, reply.sales, whole.sales, earlier.until)
    older_movements_are_ignored(since, reply.deliveries, whole.deliveries, earlier.until)
  }

  own_adjustments_are_kept(since, policy, reply.adjustments)
  own_adjustments_are_kept(since, policy, whole.adjustments)
  prove any_during(reply.sales, total, policy.margin)
    == any_during(whole.sales, total, policy.margin)
  prove any_during(reply.deliveries, total, policy.margin)
    == any_during(whole.deliveries, total, policy.margin)
  prove doubt_about(total, reply, policy) == doubt_about(total, whole, policy)
}

proof fn units_split(after: Moment, until: Moment, movements: [Movement]) {
  require after <= until

  claim movements.filter(movement => movement.at > after).sum(movement => movement.units)
    == units_between(after, until, movements)
      + movements.filter(movement => movement.at > until).sum(movement => movement.units)
}

proof fn older_movements_are_ignored(since: Moment, a: [Movement], b: [Movement], time: Moment) {
  require since <= time and movements_since(since, a) == movements_since(since, b)

  claim a.filter(movement => movement.at > time) == b.filter(movement => movement.at > time)
}

proof fn own_adjustments_are_kept(since: Moment, policy: Policy, all: [PastAdjustment]) {
  claim all
      .filter(past => past.at >= since or past.stocktake == policy.stocktake)
      .filter(past => past.stocktake == policy.stocktake)
    == all.filter(past => past.stocktake == policy.stocktake)
}

// It makes no difference how much is sold between counting and uploading.
pub proof fn later_sale_changes_nothing(
  count: Count,
  policy: Policy,
  before: Books,
  after: Books,
  sale: Movement,
) {
  require sale.at > count.total().until + policy.margin
  require after.sales == before.sales + [sale] and after.on_hand == before.on_hand - sale.units
  require after.complete_until == before.complete_until
  require after.deliveries == before.deliveries and after.adjustments == before.adjustments

  claim assess(count, after, policy) == assess(count, before, policy)

  // The sale comes after both the count and the one that it replaced.
  prove change_after(count.total().until, after)
    == change_after(count.total().until, before) - sale.units
  prove if count.replaced_total() is some(earlier) {
    change_after(earlier.until, after) == change_after(earlier.until, before) - sale.units
  }
}

pub proof fn nothing_is_due_twice(count: Count, policy: Policy, before: Books, after: Books) {
  require assess(count, before, policy) is :measured(first)
    and has_landed(first, count, policy, before, after)

  claim assess(count, after, policy) is :measured(again) and again.due() == 0 and again.is_settled()

  // The adjustment that landed doesn't put its own count out of date.
  prove every revision in count.revisions() { not lacks(count, revision) }
  prove not has_later_count(count, before, policy)
  prove not has_later_count(count, after, policy)
}

// A recount leaves the books where they would be if the first count had never been posted.
pub proof fn recount_posts_the_difference(
  count: Count,
  recount: Count,
  policy: Policy,
  before: Books,
  after: Books,
) {
  claim if assess(count, before, policy) is :measured(first)
      and has_landed(first, count, policy, before, after)
      and assess(recount, before, policy) is :measured(alone)
      and every earlier in count.zones {
        any later in recount.zones {
          later.zone == earlier.zone
            and later.reading.until >= earlier.reading.until
            and (later.replaced is not none or earlier.replaced is none)
        }
      } {
    assess(recount, after, policy) is :measured(second)
      and second.due() == alone.due() - first.due()
  }
}

// Once a count has landed, none can be posted that lacks one of its recounts or finds.
pub proof fn recount_is_never_undone(
  count: Count,
  other: Count,
  policy: Policy,
  before: Books,
  after: Books,
) {
  claim if assess(count, before, policy) is :measured(first)
      and has_landed(first, count, policy, before, after)
      and assess(other, after, policy) is :measured(_) {
    every posted in count.zones {
      if posted.replaced is not none {
        any counted in other.zones {
          counted.zone == posted.zone
            and counted.replaced is not none
            and counted.reading.until >= posted.reading.until
        }
      } else if posted.is_stray {
        any counted in other.zones { counted.zone == posted.zone }
      }
    }
  }
}
