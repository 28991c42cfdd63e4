// The shop's HTTP API, which README.md describes.
import json { Json }
import web
import ./books { Books, Revision }
import ./names { Name, Sku }
import ./reconcile { Measure }
import ./tally { Count }

// This is also what keeps the sums of `books.Units` from overflowing.
const max_reply_bytes = 256 << 20

pub type Shop { api: web.Client }

pub fn configured() -> Shop {
  api = web.from_env(url: "SHOP_URL", bearer: "SHOP_TOKEN")
  retry = web.Retry { statuses: [429, 500, 502, 503, 504], first_delay: 1s }
  Shop { api: web.Client { ..api, timeout: 30s, retry } }
}

data Query is Json { stocktake: Name, since: Moment, skus: List<Sku> }
data QueryReply is Json { products: Map<Text, Books> }

// The result leaves out the products that the shop doesn't know.
pub fn Shop.read_books(self, stocktake: Name, since: Moment, skus: [Sku]) -> Map<Text, Books> {
  body = json.encode(Query { stocktake, since, skus })
  call = web.Request {
    method: "POST",
    body: :json(body),
    effect: :reads,
    max_body: max_reply_bytes,
  }

  @api.request("/stock/query", call).parse_json<QueryReply>().products
}

pub type Adjustment {
  pub readonly id: Text,
  sku: Sku,
  units: Int,
  stocktake: Name,
  counted_at: Moment,
  revisions: List<Revision>,
}

Adjustment is Json

pub fn Adjustment.new(stocktake: Name, count: Count, measure: Measure) -> Adjustment {
  claim result.sku == count.sku and result.units == measure.discrepancy - measure.applied
  claim result.stocktake == stocktake and result.counted_at == count.total().until
  claim result.revisions == count.revisions()
  claim result.id == adjustment_id(stocktake, count.sku, measure.adjustments + 1)

  Adjustment {
    id: adjustment_id(stocktake, count.sku, measure.adjustments + 1),
    sku: count.sku,
    units: measure.due(),
    stocktake,
    counted_at: count.total().until,
    revisions: count.revisions(),
  }
}

// The id numbers the product's adjustments within the stocktake, and the shop applies each id once.
// So of all the adjustments that were worked out from the same `applied`, whether by a resend, by a
// later run or by another computer, only one can land. That's why the units aren't part of the id.
fn adjustment_id(stocktake: Name, sku: Sku, number: Int) -> Text {
  "{stocktake.percent_encode()}/{sku.percent_encode()}/{number}"
}

// The shop never takes an adjustment for a duplicate of another stocktake's, another product's or
// the one before it, whatever is in their names.
pub proof fn ids_never_clash(a: (Name, Sku, Int), b: (Name, Sku, Int)) {
  claim (adjustment_id(a.0, a.1, a.2) == adjustment_id(b.0, b.1, b.2)) == (a == b)
}

pub type Verdict =
  | applied
  | duplicate  // An adjustment with this id has already landed, though its units may differ.
  | retry
  | rejected

pub data Receipt is Json { id: Text, status: Verdict, reason: Text? }

data Posting is Json { adjustments: List<Adjustment> }
data PostingReply is Json { results: List<Receipt> }

// Returns the receipts by id. If this fails, any of the adjustments may have landed. The client
// only sends them again by itself if the shop says that it did nothing, as with a 429.
pub fn Shop.post(self, adjustments: [Adjustment]) -> Map<Text, Receipt> {
  body = json.encode(Posting { adjustments })
  call = web.Request { method: "POST", body: :json(body), max_body: max_reply_bytes }
  reply = @api.request("/stock/adjustments", call).parse_json<PostingReply>()
  Map.of(reply.results, receipt => (receipt.id, receipt))
}
