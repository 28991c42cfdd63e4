// A shop that follows the API in README.md. It shares no types with the program's client.
import json { Json }
import server/scenarios { FakeResponse, PeerRequest, Peers }
import ./helpers { at }

data Revised is Json { zone: Text, recounted_at: Moment? }

data Entry is Json {
  at: Moment,
  units: Int,
  stocktake: Text? = none,
  counted_at: Moment? = none,
  revisions: List<Revised>? = none,
}

data Ledger is Json {
  on_hand: Int,
  complete_until: Moment,
  sales: List<Entry> = [],
  deliveries: List<Entry> = [],
  adjustments: List<Entry> = [],
}

data Query is Json { stocktake: Text, since: Moment, skus: List<Text> }

data Item is Json {
  id: Text,
  sku: Text,
  units: Int,
  stocktake: Text,
  counted_at: Moment,
  revisions: List<Revised>,
}

data Posting is Json { adjustments: List<Item> }
data Result is Json { id: Text, status: Text, reason: Text? = none }

// What goes wrong with one product's adjustment.
pub type Mishap =
  | busy
  | rejected
  | no_receipt             // It lands, and is left out of the reply.
  | crash                  // The request ends in a 500 before it lands.
  | overtaken(units: Int)  // An earlier run's adjustment with the same id lands just before it.
  | corrected(units: Int)  // The shop is busy, and its staff adjust the product meanwhile.

pub shared type FakeShop {
  ledgers: Map<Text, Ledger> = Map(),
  landed_ids: Set<Text> = Set(),
  mishaps: Map<Text, List<Mishap>> = Map(),
  refusals: Map<Text, List<Int>> = Map(),
  // The skus in each query, as in "beans, rice".
  pub readonly queries: List<Text> = [],
  // Each request to adjust, as in "beans -3, rice 1".
  pub readonly postings: List<Text> = [],
  // The ids that were sent again after they had landed.
  pub readonly repeats: List<Text> = [],
}

pub fn FakeShop.new() -> FakeShop { FakeShop {} }

pub fn FakeShop.stock(edit self, sku: Str, on_hand: Int) {
  @ledgers[sku] = Ledger { on_hand, complete_until: at("23:00") }
}

pub fn FakeShop.sell(edit self, sku: Str, time: Moment, units: Int) {
  @ledgers[sku].on_hand -= units
  @ledgers[sku].sales.push(Entry { at: time, units })
}

pub fn FakeShop.deliver(edit self, sku: Str, time: Moment, units: Int) {
  @ledgers[sku].on_hand += units
  @ledgers[sku].deliveries.push(Entry { at: time, units })
}

pub fn FakeShop.set_complete_until(edit self, sku: Str, time: Moment) {
  @ledgers[sku].complete_until = time
}

// These befall the product's next adjustments, one each.
pub fn FakeShop.plan_mishaps(edit self, sku: Str, mishaps: [Mishap]) {
  @mishaps[sku] = mishaps.reversed()
}

// The next requests to /stock/NAME get this status, and do nothing.
pub fn FakeShop.plan_refusals(edit self, name: Str, status: Int, times: Size) {
  @refusals[name] = List.filled(times, status)
}

// This leaves the product's books as a shop that doesn't keep revisions would have them.
pub fn FakeShop.forget_revisions(edit self, sku: Str) {
  for edit entry in @ledgers[sku].adjustments { entry.revisions = none }
}

pub fn FakeShop.on_hand(self, sku: Str) -> Int { @ledgers[sku].on_hand }

pub fn FakeShop.adjustments(self, sku: Str) -> List<Int> {
  @ledgers[sku].adjustments.map(entry => entry.units)
}

pub FakeShop is Peers {
  fn respond(edit self, request: PeerRequest) -> FakeResponse {
    if request.header("authorization") != "Bearer placeholder-token" {
      return FakeResponse { status: 401 }
    }

    if request.route is [_, "stock", name]
        and @refusals.get_or_insert(name, []).pop() is some(status) {
      return FakeResponse { status }
    }

    match request.route {
      ["POST", "stock", "query"] => {
        @answer_query(json.try_decode<Query>(request.body) else panic("a query is well formed"))
      }
      ["POST", "stock", "adjustments"] => {
        posting = json.try_decode<Posting>(request.body) else panic("a posting is well formed")
        @answer_posting(posting.adjustments, request.at)
      }
      else => FakeResponse { status: 404 }
    }
  }
}

fn FakeShop.answer_query(edit self, query: Query) -> FakeResponse {
  @queries.push(query.skus.join(", "))
  var products = Map<Text, Ledger>()
  for sku in query.skus {
    var ledger = copy @ledgers.get(sku) else continue
    ledger.sales.retain(entry => entry.at >= query.since)
    ledger.deliveries.retain(entry => entry.at >= query.since)
    ledger.adjustments.retain(
      entry => entry.at >= query.since or entry.stocktake == query.stocktake
    )
    products[sku] = ledger
  }

  FakeResponse { body: json.object().put("products", products).finish() }
}

fn FakeShop.answer_posting(edit self, items: [Item], now: Moment) -> FakeResponse {
  @postings.push(items.map(item => "{item.sku} {item.units}").join(", "))
  @repeats.append(items.map(item => item.id).filter(id => @landed_ids.has(id)))
  var results = List<Result>()
  for item in items {
    id = item.id
    mishap = @mishaps.get_or_insert(item.sku, []).pop()
    match mishap {
      none => results.push(Result { id, status: @apply(item, now) })
      some(:busy) => results.push(Result { id, status: "retry" })
      some(:rejected) => results.push(Result { id, status: "rejected", reason: "it's delisted" })
      some(:no_receipt) => _ = @apply(item, now)
      some(:crash) => return FakeResponse { status: 500 }
      some(:corrected(units)) => {
        @ledgers[item.sku].on_hand += units
        @ledgers[item.sku].adjustments.push(Entry { at: now, units })
        results.push(Result { id, status: "retry" })
      }
      some(:overtaken(units)) => {
        _ = @apply(Item { ..item, units }, now)
        results.push(Result { id, status: @apply(item, now) })
      }
    }
  }

  FakeResponse { body: json.object().put("results", results.reversed()).finish() }
}

fn FakeShop.apply(edit self, item: Item, now: Moment) -> Text {
  if @landed_ids.has(item.id) { return "duplicate" }

  @landed_ids.add(item.id)
  edit ledger = @ledgers[item.sku]
  ledger.on_hand += item.units
  ledger.adjustments.push(Entry {
    at: now,
    units: item.units,
    stocktake: item.stocktake,
    counted_at: item.counted_at,
    revisions: item.revisions,
  })

  "applied"
}
