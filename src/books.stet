// What the shop's books say about one product.
import json { Json }

// This range, with the limit on the size of the shop's replies, keeps every sum inside an Int.
pub type Units = Int where -1_000_000_000_000 <= it <= 1_000_000_000_000

// A sale or a delivery. A return is a sale of negative units.
pub data Movement is Json { at: Moment, units: Units }

// A correction to the books, with no goods moving. One that this program posted names its
// stocktake, and the time of the last scan that it was based on.
pub data PastAdjustment is Json { at: Moment, units: Units, stocktake: Text?, counted_at: Moment? }

// `on_hand` already includes everything in the lists.
pub data Books is Json {
  on_hand: Units,
  // Every sale and delivery from before this time has been recorded. A till may be behind.
  complete_until: Moment,
  sales: List<Movement>,
  deliveries: List<Movement>,
  adjustments: List<PastAdjustment>,
}
