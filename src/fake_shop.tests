// A shop that follows the API in README.md. It shares no types with the program's client.
import json { Json }
import server/scenarios { FakeResponse, PeerRequest, Peers }
import ./helpers { at }

data Entry is Json { at: Moment, units: Int, stocktake: Text? = none, counted_at: Moment? = none }

data Ledger is Json {
  on_hand: Int,
  complete_until: Moment,
  sales: List<Entry> = [],
  deliveries: List<Entry> = [],
  adjustments: List<Entry> = [],
}

data Query is Json { stocktake: Text, since: Moment, skus: List<Text> }

pub shared type FakeShop { ledgers: Map<Text, Ledger> = Map() }

pub fn FakeShop.new() -> FakeShop { FakeShop {} }

pub fn FakeShop.stock(edit self, sku: Str, on_hand: Int) {
  @ledgers[sku] = Ledger { on_hand, complete_until: at("23:00") }
}

pub fn FakeShop.sell(edit self, sku: Str, time: Moment, units: Int) {
  @ledgers[sku].on_hand -= units
  @ledgers[sku].sales.push(Entry { at: time, units })
}

pub fn FakeShop.deliver(edit self, sku: Str, time: Moment, units: Int) {
  @ledgers[sku].on_hand += units
  @ledgers[sku].deliveries.push(Entry { at: time, units })
}

pub fn FakeShop.set_complete_until(edit self, sku: Str, time: Moment) {
  @ledgers[sku].complete_until = time
}

pub FakeShop is Peers {
  fn respond(edit self, request: PeerRequest) -> FakeResponse {
    if request.header("authorization") != "Bearer placeholder-token" {
      return FakeResponse { status: 401 }
    }

    match request.route {
      ["POST", "stock", "query"] => {
        @answer_query(json.try_decode<Query>(request.body) else panic("a query is well formed"))
      }
      else => FakeResponse { status: 404 }
    }
  }
}

fn FakeShop.answer_query(self, query: Query) -> FakeResponse {
  var products = Map<Text, Ledger>()
  for sku in query.skus {
    var ledger = copy @ledgers.get(sku) else continue
    ledger.sales.retain(entry => entry.at >= query.since)
    ledger.deliveries.retain(entry => entry.at >= query.since)
    ledger.adjustments.retain(
      entry => entry.at >= query.since or entry.stocktake == query.stocktake
    )
    products[sku] = ledger
  }

  FakeResponse { body: json.object().put("products", products).finish() }
}
