// These tests run the real main against a fake shop, on the morning after the count.
import server/scenarios {
  Behavior, CommandResult, Peers, checkpoint, peer_address, run_command, set_peer,
  set_peer_behavior, write_file,
}
import ./fake_shop { FakeShop }
import ./helpers { at, plan_file, scanner_file }

with scenarios
with Peers = FakeShop.new()

// The shop's books open with 15 of beans and 24 of rice. The crew finds 12 and 25.
fn with_shop(story: fn()) {
  variables: [Str] = ["SHOP_URL={peer_address("shop")}", "SHOP_TOKEN=placeholder-token"]
  scenarios.run(main, autostart: false, settings: variables, () => {
    Peers.stock("beans", 15)
    Peers.stock("rice", 24)
    write_file("plan.csv", plan_file)
    write_file("a.csv", scanner_file([
      "09:00 count aisle",
      "09:01 scan aisle beans 12",
      "09:02 scan aisle rice 5",
      "09:05 close aisle",
    ]))
    write_file("b.csv", scanner_file([
      "10:50 count tills",
      "10:55 close tills",
      "11:00 count back",
      "11:01 scan back rice 20",
      "11:05 close back",
    ]))
    story()
  })
}

fn stocktake(arguments: Str) -> CommandResult {
  run_command("--name spring --plan plan.csv {arguments}")
}

test "sales and deliveries since the count are allowed for" {
  with_shop(() => {
    Peers.sell("beans", at("10:00"), 4)
    Peers.deliver("rice", at("13:00"), 48)
    expect stocktake("a.csv b.csv --batch {each(1, 200)}") == CommandResult {
      stdout: "beans: discrepancy -3, due -3\nrice: discrepancy +1, due +1\n2 products, 2 due\n",
    }
  })
}

test "a product waits for a zone that's missing or isn't closed" {
  with_shop(() => {
    write_file("b.csv", scanner_file(["11:00 count back", "11:01 scan back rice 20"]))
    run = stocktake("a.csv b.csv")
    expect run.exit_code == 0
    expect run.stderr == "stocktake: b.csv: zone back isn't closed, so that visit is left out\n"
    expect run.stdout == """
      beans: discrepancy -3, due -3
      Zones not in yet: back, tills
      2 products, 1 due, 1 waiting for a zone

      """
  })
}

test "the report says why a product couldn't be measured" {
  with_shop(() => {
    write_file("plan.csv", plan_file + "tills,gum\n")
    Peers.set_complete_until("beans", at("09:00"))
    Peers.sell("rice", at("10:00"), 1)
    run = stocktake("a.csv b.csv")
    expect run.exit_code == 1
    expect run.stdout == """
      beans: waiting for the shop's records to reach 2027-02-28T09:01:00.000Z
      gum: failed: the shop doesn't know this product
      rice: held for a recount: sold during the count
      3 products, 1 held for a recount, 1 waiting for the shop, 1 failed

      """
  })
}

test "bad input is refused before the shop is called" {
  with_shop(() => {
    write_file("stray.csv", scanner_file(["09:00 scan aisle beans 1"]))
    write_file("again.csv", scanner_file(["10:00 count aisle", "10:05 close aisle"]))
    (file, message) = each(
      ("gone.csv", `"gone.csv": no such file or folder`),
      ("stray.csv", "stray.csv: line 2: this zone isn't open"),
      ("again.csv", "zone aisle has two different first counts"),
    )
    since = checkpoint()
    expect stocktake("a.csv {file}")
      == CommandResult { exit_code: 2, stderr: "stocktake: {message}\n" }
    expect since.outgoing_calls("POST").is_empty()
  })
}

test "books that can't be read, or are incomplete, end the run" {
  with_shop(() => {
    no_sales = `{"products":{"beans":{"on_hand":3,"complete_until":"2027-03-01T00:00:00Z"}}}`
    set_peer_behavior(
      "shop",
      each(
        Behavior { response: :status(503) },
        Behavior { response: :status(401) },
        Behavior { body: "<html>" },
        Behavior { body: no_sales },
      ),
    )
    run = stocktake("a.csv b.csv")
    expect run.exit_code == 3 and run.stdout == "" and run.stderr.contains("nothing was posted")
  })
}
