"""A stand-in shop, with the API that README.md describes. It keeps its books in memory."""
import http.server
import json
import sys
from datetime import datetime, timezone


def now():
    return datetime.now(timezone.utc).isoformat()


def moment(text):
    return datetime.fromisoformat(text.replace("Z", "+00:00"))


def product(on_hand, sales=(), deliveries=()):
    return {
        "on_hand": on_hand,
        "sales": [{"at": at, "units": units} for at, units in sales],
        "deliveries": [{"at": at, "units": units} for at, units in deliveries],
        "adjustments": [],
    }


class Shop(http.server.HTTPServer):
    def __init__(self, port, products):
        super().__init__(("127.0.0.1", port), Handler)
        self.products = products
        self.landed_ids = set()

    def query(self, stocktake, since, skus):
        start = moment(since)

        def wanted(entries):
            return [e for e in entries if moment(e["at"]) >= start or e.get("stocktake") == stocktake]

        def books(stock):
            lists = {name: wanted(stock[name]) for name in ["sales", "deliveries", "adjustments"]}
            return {"on_hand": stock["on_hand"], "complete_until": now(), **lists}

        return {"products": {sku: books(self.products[sku]) for sku in skus if sku in self.products}}

    def adjust(self, adjustments):
        return {"results": [{"id": each["id"], "status": self.apply(each)} for each in adjustments]}

    def apply(self, adjustment):
        if adjustment["id"] in self.landed_ids:
            return "duplicate"
        self.landed_ids.add(adjustment["id"])
        stock = self.products[adjustment["sku"]]
        stock["on_hand"] += adjustment["units"]
        stock["adjustments"].append({**adjustment, "at": now()})
        return "applied"


class Handler(http.server.BaseHTTPRequestHandler):
    def do_POST(self):
        route = {"/stock/query": self.server.query, "/stock/adjustments": self.server.adjust}[self.path]
        reply = route(**json.loads(self.rfile.read(int(self.headers["Content-Length"]))))
        if reply is None:  # The tests use this to lose a reply.
            return
        body = json.dumps(reply).encode()
        self.send_response(200)
        self.send_header("Content-Type", "application/json")
        self.send_header("Content-Length", str(len(body)))
        self.end_headers()
        self.wfile.write(body)

    def log_message(self, *_):
        pass


def sample_products():
    return {
        "beans": product(11, sales=[("2027-01-04T12:30:00Z", 4)]),
        "coffee": product(38, sales=[("2027-01-04T13:10:00Z", 2)]),
        "rice": product(24, sales=[("2027-01-04T10:15:00Z", 2)]),
        "tea": product(78, deliveries=[("2027-01-04T14:00:00Z", 48)]),
    }


if __name__ == "__main__":
    Shop(int(sys.argv[1]), sample_products()).serve_forever()
