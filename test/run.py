#!/usr/bin/env python3
# Runs the built program against the stand-in shop, over a real socket: first README.md's example,
# and then a very large shop that loses a reply and turns some adjustments away.
import contextlib
import os
import pathlib
import subprocess
import sys
import threading
import time

example = pathlib.Path(__file__).resolve().parent.parent / "example"
sys.dont_write_bytecode = True
sys.path.insert(0, str(example))
import shop

port = int(os.environ["PORT"])


@contextlib.contextmanager
def serving(server):
    threading.Thread(target=server.serve_forever, daemon=True).start()
    with server:
        yield server
        server.shutdown()


def stocktake(plan, *files):
    settings = {"SHOP_URL": f"http://127.0.0.1:{port}", "SHOP_TOKEN": "placeholder-token"}
    command = [os.environ["PROGRAM"], "--name", "2027-01", "--plan", plan, "--sheet", "sheet.csv", *files]
    run = subprocess.run(command, env={**os.environ, **settings}, stdout=subprocess.PIPE, text=True, check=True)
    return run.stdout.splitlines()


def sheet_rows():
    return pathlib.Path("sheet.csv").read_text().splitlines()[1:]


def test_example():
    with serving(shop.Shop(port, shop.sample_products())) as server:
        files = [example / name for name in ["plan.csv", "scanner-1.csv", "scanner-2.csv"]]
        assert stocktake(*files) == [
            "beans: discrepancy -3, posted -3",
            "coffee: discrepancy -36, posted -36",
            "rice: held for a recount: sold during the count",
            "4 products, 2 adjusted, 1 already right, 1 held for a recount",
        ]
        assert sheet_rows() == [
            "aisle-1,coffee,large discrepancy",
            "aisle-1,rice,sold during the count",
            "back-room,rice,sold during the count",
        ]
        assert stocktake(*files, example / "recounts.csv") == [
            "coffee: discrepancy -1, already applied -36, posted +35",
            "rice: discrepancy -1, posted -1",
            "4 products, 2 adjusted, 2 already right",
        ]
        assert sheet_rows() == []
        on_hand = {sku: stock["on_hand"] for sku, stock in server.products.items()}
        assert on_hand == {"beans": 8, "coffee": 37, "rice": 23, "tea": 78}, on_hand


class TroubledShop(shop.Shop):
    """Turns away the end of its third posting, and loses its reply to the sixth."""

    postings = 0

    def adjust(self, adjustments):
        self.postings += 1
        assert not any(each["id"] in self.landed_ids for each in adjustments), "one that landed was resent"
        room = 50 if self.postings == 3 else len(adjustments)
        reply = super().adjust(adjustments[:room])
        reply["results"] += [{"id": each["id"], "status": "retry"} for each in adjustments[room:]]
        return None if self.postings == 6 else reply


def test_large_shop(product_count=100_000, zone_count=2_000, scanner_count=20):
    # Each product has 10 units in each of two zones, is 1 to 7 short, and sells 3 after the count.
    skus = [f"sku-{n}" for n in range(product_count)]
    sales = [(f"2027-01-04T{hour}:00:00Z", 1) for hour in [12, 13, 14]]
    products = {sku: shop.product(17 + 1 + n % 7, sales) for n, sku in enumerate(skus)}
    zones = [skus[n % (zone_count // 2)::zone_count // 2] for n in range(zone_count)]

    with open("plan.csv", "w") as plan:
        plan.write("zone,sku\n")
        plan.writelines(f"z{n},{sku}\n" for n, zone in enumerate(zones) for sku in zone)

    files = [f"scanner-{n}.csv" for n in range(scanner_count)]
    for first, name in enumerate(files):
        with open(name, "w") as file:
            file.write("at,action,zone,sku,quantity\n")
            for n in range(first, zone_count, scanner_count):
                at = f"2027-01-04T09:{n // 60:02}:{n % 60:02}Z"
                file.write(f"{at},count,z{n},,\n")
                file.writelines(f"{at},scan,z{n},{sku},10\n" for sku in zones[n])
                file.write(f"{at},close,z{n},,\n")

    with serving(TroubledShop(port, products)):
        started = time.monotonic()
        totals = stocktake("plan.csv", *files)[-1]
        assert totals == f"{product_count:,} products, {product_count:,} adjusted", totals
        print(f"{product_count} products took {time.monotonic() - started:.1f} s")

    assert all(stock["on_hand"] == 17 and len(stock["adjustments"]) == 1 for stock in products.values())


test_example()
test_large_shop()
