// The shop's HTTP API, which README.md describes.
import json { Json }
import web
import ./books { Books }
import ./names { Name, Sku }

// This is also what keeps the sums of `books.Units` from overflowing.
const max_reply_bytes = 256 << 20

pub type Shop { api: web.Client }

pub fn configured() -> Shop {
  api = web.from_env(url: "SHOP_URL", bearer: "SHOP_TOKEN")
  retry = web.Retry { statuses: [429, 500, 502, 503, 504], first_delay: 1s }
  Shop { api: web.Client { ..api, timeout: 30s, retry } }
}

data Query is Json { stocktake: Name, since: Moment, skus: List<Sku> }
data QueryReply is Json { products: Map<Text, Books> }

// The result leaves out the products that the shop doesn't know.
pub fn Shop.read_books(self, stocktake: Name, since: Moment, skus: [Sku]) -> Map<Text, Books> {
  body = json.encode(Query { stocktake, since, skus })
  call = web.Request {
    method: "POST",
    body: :json(body),
    effect: :reads,
    max_body: max_reply_bytes,
  }

  @api.request("/stock/query", call).parse_json<QueryReply>().products
}
