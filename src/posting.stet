// Brings the shop's books into line with the counts, a batch of products at a time.
import ./reconcile { Finding, Policy }
import ./shop { Shop }
import ./tally { Count }

pub type BatchSize = Int where it >= 1

// How one product stands.
pub data Outcome { count: Count, finding: Finding }

// Compares each count with the shop's books, and changes nothing.
pub fn survey(shop: Shop, counts: [Count], policy: Policy, batch_size: BatchSize) -> List<Outcome> {
  var outcomes = List<Outcome>()
  for batch in counts.chunks(batch_size) {
    for index, finding in read_findings(shop, batch, policy) {
      outcomes.push(Outcome { count: batch[index], finding })
    }
  }

  outcomes
}

fn read_findings(shop: Shop, counts: [Count], policy: Policy) -> List<Finding> {
  since = counts.map(count => reconcile.history_needed(count, policy)).min() else return []
  books_by_sku = shop.read_books(policy.stocktake, since, counts.map(count => count.sku))
  counts.map(count => match books_by_sku.get(count.sku) {
    some(books) => reconcile.assess(count, books, policy)
    none => Finding.not_in_books
  })
}
