// Brings the shop's books into line with the counts, a batch of products at a time.
import backoff
import error
import ./reconcile { Finding, Measure, Policy }
import ./shop { Adjustment, Shop }
import ./tally { Count }

const max_attempts = 5

pub type BatchSize = Int where it >= 1

// How one product stands.
pub data Outcome {
  count: Count,
  finding: Finding,
  progress: Progress = :unsent,
  posted: Int = 0,  // the units that landed during this run
}

pub type Progress = unsent | sent | rejected(reason: Text)

pub fn Outcome.is_due(self) -> Bool {
  @finding is :measured(measure) and not measure.is_settled() and @progress is not :rejected(_)
}

fn Outcome.measure(self) -> Measure {
  :measured(measure) = @finding else panic("only a measured product is posted")
  measure
}

fn Outcome.update(edit self, finding: Finding) {
  if finding is :measured(measure) { @posted += measure.applied - @measure().applied }
  @finding = finding
}

// Compares each count with the shop's books, and changes nothing.
pub fn survey(shop: Shop, counts: [Count], policy: Policy, batch_size: BatchSize) -> List<Outcome> {
  var outcomes = List<Outcome>()
  for batch in counts.chunks(batch_size) {
    for index, finding in read_findings(shop, batch, policy) {
      outcomes.push(Outcome { count: batch[index], finding })
    }
  }

  outcomes
}

fn read_findings(shop: Shop, counts: [Count], policy: Policy) -> List<Finding> {
  // The shop is asked for enough of each product's history: see `reconcile.history_is_enough`.
  claim before Shop.read_books(_, stocktake, since, skus) {
    stocktake == policy.stocktake and every count in counts {
      skus.has(count.sku) and since <= reconcile.history_needed(count, policy)
    }
  }

  // Each count is compared with its own product's books.
  claim if succeeds { result.size == counts.size }
  claim if succeeds and counts.size > 0 {
    any Shop.read_books(_, _, _, _) returned reply {
      every index, count in counts {
        match reply.get(count.sku) {
          some(books) => result[index] == reconcile.assess(count, books, policy)
          none => result[index] is :not_in_books
        }
      }
    }
  }

  since = counts.map(count => reconcile.history_needed(count, policy)).min() else return []
  books_by_sku = shop.read_books(policy.stocktake, since, counts.map(count => count.sku))
  counts.map(count => match books_by_sku.get(count.sku) {
    some(books) => reconcile.assess(count, books, policy)
    none => Finding.not_in_books
  })
}

// Posts what's due. This fails if the shop stops answering, and `outcomes` then shows how far it
// got.
pub fn post_all(shop: Shop, edit outcomes: [Outcome], policy: Policy, batch_size: BatchSize) {
  var due = List<Size>()
  for index, outcome in outcomes {
    if outcome.is_due() { due.push(index) }
  }

  for batch in due.chunks(batch_size) { post_batch(shop, edit outcomes, batch, policy) }
}

// Here and below, a batch is a list of positions in `outcomes`.
fn post_batch(shop: Shop, edit outcomes: [Outcome], batch: [Size], policy: Policy) {
  // The books are read again before each resend, once a slow request has had time to land.
  claim before send(_, _, _, _) { send.calls.size == reread.calls.size }
  claim before reread(_, _, _, _) { backoff.Backoff.wait.calls.size > reread.calls.size }

  // What's resent is still due: it hasn't been seen to land, and wasn't rejected.
  claim before send(_, known, sent, _) {
    send never called or every index in sent { index < known.size and known[index].is_due() }
  }

  var open = copy batch, retries = backoff.Backoff.new(max_attempts, first_delay: 1s)
  loop {
    var failure: error.Error? = none
    send(shop, edit outcomes, open, policy) catch e {
      if is_final(e) { fail e }
      failure = e
    }

    open.retain(index => outcomes[index].is_due())
    if open.is_empty() { return }

    // One with no receipt may have landed all the same, so the books decide what's sent again.
    may_retry = retries.wait()
    reread(shop, edit outcomes, open, policy)
    open.retain(index => outcomes[index].is_due())
    if open.is_empty() { return }

    if not may_retry {
      // A few products that keep failing don't hold up the other batches, but a broken shop does.
      if failure is some(e) { fail e }
      return
    }
  }
}

// The shop refused the whole request, as it would again, perhaps because the token can't write.
fn is_final(e: error.Error) -> Bool { e.had_no_effect() and not backoff.is_retryable(e) }

fn send(shop: Shop, edit outcomes: [Outcome], batch: [Size], policy: Policy) {
  // Each product's adjustment is made from its own count, and from what's due for it.
  claim before Shop.post(_, sent) {
    sent.size == batch.size and every position, index in batch {
      index < (old outcomes).size
        and (old outcomes)[index].finding is :measured(measure)
        and sent[position] == Adjustment.new(policy.stocktake, (old outcomes)[index].count, measure)
    }
  }

  var adjustments = List<Adjustment>()
  for index in batch {
    edit outcome = outcomes[index]
    outcome.progress = :sent
    adjustments.push(Adjustment.new(policy.stocktake, outcome.count, outcome.measure()))
  }

  receipts = shop.post(adjustments)
  for position, index in batch {
    receipt = receipts.get(adjustments[position].id) else continue
    edit outcome = outcomes[index]
    match receipt.status {
      :applied => outcome.update(:measured(outcome.measure().after_landing()))
      :rejected => outcome.progress = :rejected(receipt.reason else "")
      :duplicate | :retry => {}
    }
  }
}

fn reread(shop: Shop, edit outcomes: [Outcome], batch: [Size], policy: Policy) {
  findings = read_findings(shop, batch.map(index => outcomes[index].count), policy)
  for position, index in batch { outcomes[index].update(findings[position]) }
}
