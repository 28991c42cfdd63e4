// What the shop's books say about one product.
import json { Json }

// This range, with the limit on the size of the shop's replies, keeps every sum inside an Int.
pub type Units = Int where -1_000_000_000_000 <= it <= 1_000_000_000_000

// A sale or a delivery. A return is a sale of negative units.
pub data Movement is Json { at: Moment, units: Units }

// A zone where the product was recounted, or else was found though the plan doesn't put it there.
pub data Revision is Json { zone: Text, recounted_at: Moment? }

// A correction to the books, with no goods moving. One that this program posted names its
// stocktake, and the last scan and the revisions that it was based on.
pub data PastAdjustment is Json {
  at: Moment,
  units: Units,
  stocktake: Text?,
  counted_at: Moment?,
  revisions: List<Revision>?,  // none if it was posted without them, or the shop doesn't keep them
}

// `on_hand` already includes everything in the lists.
pub data Books is Json {
  on_hand: Units,
  // Every sale and delivery from before this time has been recorded. A till may be behind.
  complete_until: Moment,
  sales: List<Movement>,
  deliveries: List<Movement>,
  adjustments: List<PastAdjustment>,
}
