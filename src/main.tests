// These tests run the real main against a fake shop, on the morning after the count.
import tasks
import server/scenarios {
  Behavior, CommandResult, Peers, checkpoint, peer_address, read_file, read_file_bytes, run_command,
  set_peer, set_peer_behavior, wait, write_file,
}
import ./fake_shop { FakeShop, Mishap }
import ./helpers { at, plan_file, scanner_file }

with scenarios
with Peers = FakeShop.new()

// The shop's books open with 15 of beans and 24 of rice. The crew finds 12 and 25.
fn with_shop(story: fn()) {
  variables: [Str] = ["SHOP_URL={peer_address("shop")}", "SHOP_TOKEN=placeholder-token"]
  scenarios.run(main, autostart: false, settings: variables, () => {
    Peers.stock("beans", 15)
    Peers.stock("rice", 24)
    write_file("plan.csv", plan_file)
    write_file("a.csv", scanner_file([
      "09:00 count aisle",
      "09:01 scan aisle beans 12",
      "09:02 scan aisle rice 5",
      "09:05 close aisle",
    ]))
    write_file("b.csv", scanner_file([
      "10:50 count tills",
      "10:55 close tills",
      "11:00 count back",
      "11:01 scan back rice 20",
      "11:05 close back",
    ]))
    story()
  })
}

fn stocktake(arguments: Str) -> CommandResult {
  run_command("--name spring --plan plan.csv --sheet sheet.csv {arguments}")
}

test "sales and deliveries since the count are allowed for" {
  with_shop(() => {
    Peers.sell("beans", at("10:00"), 4)
    Peers.deliver("rice", at("13:00"), 48)
    expect stocktake("a.csv b.csv --batch {each(1, 200)}") == CommandResult {
      stdout: "beans: discrepancy -3, posted -3\nrice: discrepancy +1, posted +1\n"
        + "2 products, 2 adjusted\n",
    }

    expect Peers.on_hand("beans") == 12 - 4 and Peers.on_hand("rice") == 25 + 48
  })
}

test "a product waits for a zone that's missing or isn't closed" {
  with_shop(() => {
    write_file("b.csv", scanner_file(["11:00 count back", "11:01 scan back rice 20"]))
    run = stocktake("a.csv b.csv")
    expect run.exit_code == 0
    expect run.stderr == "stocktake: b.csv: zone back isn't closed, so that visit is left out\n"
    expect run.stdout == """
      beans: discrepancy -3, posted -3
      Zones not in yet: back, tills
      2 products, 1 adjusted, 1 waiting for a zone

      """
    expect Peers.postings == ["beans -3"]
  })
}

test "a product that's found in a zone that isn't closed waits for it, whatever the plan says" {
  with_shop(() => {
    write_file("c.csv", scanner_file(["09:03 count tills", "09:04 scan tills beans 3"]))
    run = stocktake("a.csv c.csv")
    expect run.exit_code == 0 and Peers.postings.is_empty()
    expect run.stdout == "Zones not in yet: back, tills\n2 products, 2 waiting for a zone\n"
  })
}

// How much of a visit has been uploaded, and whether beans are among its scans.
type Uploaded = nothing | open(has_beans: Bool) | closed(has_beans: Bool)

test "however much is uploaded, a product is adjusted exactly when all its zones are in" (
  counts: [Uploaded; 3],
  recounts: [Uploaded; 3],
  is_planned: Bool,
) {
  with_shop(() => {
    write_file("plan.csv", "zone,sku\nz0,{if is_planned { "beans" } else { "" }}\nz1,\nz2,\n")
    var files = "", found_in = Set<Int>()
    for (clock, action, visits) in [("09:00", "count", counts), ("14:00", "recount", recounts)] {
      for n, uploaded in visits {
        var rows = List<Text>()
        if uploaded is not :nothing { rows.push("{clock} {action} z{n}") }
        if uploaded is :open(true) | :closed(true) {
          rows.push("{clock} scan z{n} beans 1")
          found_in.add(n)
        }

        if uploaded is :closed(_) { rows.push("{clock} close z{n}") }
        write_file("{action}{n}.csv", scanner_file(rows.map(row => row[..])))
        files.add(" {action}{n}.csv")
      }
    }

    is_known = is_planned or counts.has(:closed(true)) or recounts.has(:closed(true))
    are_all_in = every n in 0..3 {
      if n == 0 or found_in.has(n) or not is_planned { counts[n] is :closed(_) }
    }

    expect stocktake(files).exit_code == 0
    expect Peers.postings.size == if is_known and are_all_in { 1 } else { 0 }
  })
}

test "the report says why a product couldn't be measured" {
  with_shop(() => {
    write_file("plan.csv", plan_file + "tills,gum\n")
    Peers.set_complete_until("beans", at("09:00"))
    Peers.sell("rice", at("10:00"), 1)
    run = stocktake("a.csv b.csv")
    expect run.exit_code == 1
    expect run.stdout == """
      beans: waiting for the shop's records to reach 2027-02-28T09:01:00.000Z
      gum: failed: the shop doesn't know this product
      rice: held for a recount: sold during the count
      3 products, 1 held for a recount, 1 waiting for the shop, 1 failed

      """
    expect Peers.postings.is_empty()
  })
}

test "a product that waits for the shop's records doesn't fail the run" {
  with_shop(() => {
    Peers.set_complete_until("beans", at("09:00"))
    expect stocktake("a.csv b.csv").exit_code == 0 and Peers.postings == ["rice 1"]
  })
}

test "by default there's no margin, 9 units aren't large, and a batch is 200 products" {
  with_shop(() => {
    var plan = copy plan_file
    for n in 0..199 {
      plan.add("aisle,p{n}\n")
      Peers.stock("p{n}", 0)
    }

    write_file("plan.csv", plan)
    Peers.stock("beans", 21)
    Peers.sell("beans", at("09:01") + 1us, 1)
    expect stocktake("a.csv b.csv").exit_code == 0
    expect Peers.adjustments("beans") == [-9] and sheet_rows().is_empty()
    expect Peers.queries.map(skus => skus.split(',').count()) == [200, 1]
  })
}

test "bad input is refused before the shop is called" {
  with_shop(() => {
    write_file("stray.csv", scanner_file(["09:00 scan aisle beans 1"]))
    write_file("again.csv", scanner_file(["10:00 count aisle", "10:05 close aisle"]))
    write_file("attic.csv", scanner_file(["10:00 count attic", "10:05 close attic"]))
    write_recount("early.csv", "09:03", 1)
    (file, message) = each(
      ("attic.csv", "zone attic isn't in the plan"),
      (
        "early.csv",
        "zone aisle was recounted at 2027-02-28T09:03:00.000Z, before its first count closed",
      ),
      ("gone.csv", `"gone.csv": no such file or folder`),
      ("stray.csv", "stray.csv: line 2: this zone isn't open"),
      ("again.csv", "zone aisle has two different first counts"),
    )
    since = checkpoint()
    expect stocktake("a.csv {file}")
      == CommandResult { exit_code: 2, stderr: "stocktake: {message}\n" }
    expect since.outgoing_calls("POST").is_empty()
  })
}

test "an upload that's empty, or isn't a scanner's file at all, is refused" {
  with_shop(() => {
    write_file("c.csv", each("", "Upload failed\n", "\u{0}\u{0}\u{0}\u{0}"))
    run = stocktake("a.csv c.csv")
    expect run.exit_code == 2 and run.stderr.starts_with("stocktake: c.csv: line 1: ")
    expect Peers.postings.is_empty()
  })
}

test "a bad plan or option is refused before the shop is called" {
  with_shop(() => {
    option = each("", "--margin=-1s", "--batch 0", "--large 0")
    if option == "" { write_file("plan.csv", "zone,sku\n,beans\n") }
    since = checkpoint()
    expect stocktake("a.csv {option}").exit_code == 2 and since.outgoing_calls("POST").is_empty()
  })
}

test "books that can't be read, or are incomplete, end the run" {
  with_shop(() => {
    no_sales = `{"products":{"beans":{"on_hand":3,"complete_until":"2027-03-01T00:00:00Z"}}}`
    set_peer_behavior(
      "shop",
      each(
        Behavior { response: :status(503) },
        Behavior { response: :status(401) },
        Behavior { body: "<html>" },
        Behavior { body: no_sales },
      ),
    )
    run = stocktake("a.csv b.csv")
    expect run.exit_code == 3 and run.stdout == "" and run.stderr.contains("nothing was posted")
  })
}

test "a field that's left out of the books isn't taken to be empty" {
  with_shop(() => {
    fields: List<Text> = [
      `"on_hand":15`,
      `"complete_until":"2027-03-01T00:00:00Z"`,
      `"sales":[]`,
      `"deliveries":[]`,
      `"adjustments":[]`,
    ]
    left_out = each(0..=5)  // At 5, nothing is.
    books = fields.filter(field => fields.find(field) != left_out).join(",")
    set_peer_behavior("shop", Behavior { body: `{"products":{"beans":{` + books + "}}}" })
    expect stocktake("a.csv --dry-run").exit_code == if left_out == 5 { 0 } else { 3 }
  })
}

test "the books are read in batches, and a query that fails is tried again" {
  with_shop(() => {
    Peers.plan_refusals("query", each(429, 500, 502, 503, 504), 2)
    (batch, queries) = each((1, "beans; rice"), (2, "beans, rice"))
    expect stocktake("a.csv b.csv --batch {batch}").exit_code == 0
    expect Peers.queries.join("; ") == queries
  })
}

// ## Posting

fn write_recount(file: Str, clock: Str, beans: Int) {
  write_file(file, scanner_file([
    "{clock} recount aisle",
    "{clock} scan aisle beans {beans}",
    "{clock} close aisle",
  ]))
}

test "a dry run reports what's due, and posts nothing" {
  with_shop(() => {
    expect stocktake("a.csv b.csv --dry-run") == CommandResult {
      stdout: "beans: discrepancy -3, due -3\nrice: discrepancy +1, due +1\n2 products, 2 due\n",
    }

    expect Peers.postings.is_empty()
  })
}

test "adjustments go in bulk, and a second run has nothing to post" {
  with_shop(() => {
    expect stocktake("a.csv b.csv").exit_code == 0
    Peers.sell("beans", at("20:00"), 1)
    expect stocktake("b.csv a.csv a.csv")
      == CommandResult { stdout: "2 products, 2 already right\n" }
    expect Peers.postings == ["beans -3, rice 1"]
  })
}

test "a first count that matches the books posts nothing" {
  with_shop(() => {
    Peers.stock("beans", 12)
    expect stocktake("a.csv").exit_code == 0 and Peers.postings.is_empty()
  })
}

test "each recount posts the difference from what was applied" {
  with_shop(() => {
    _ = stocktake("a.csv b.csv")
    Peers.sell("beans", at("13:00"), 4)
    write_recount("c.csv", "14:00", 10)
    expect stocktake("a.csv b.csv c.csv").stdout
      .starts_with("beans: discrepancy -1, already applied -3, posted +2\n")

    write_recount("d.csv", "15:00", 8)
    expect stocktake("a.csv b.csv c.csv d.csv").exit_code == 0
    expect Peers.adjustments("beans") == [-3, 2, -2] and Peers.on_hand("beans") == 8
  })
}

test "a run that lacks the file with a product's last scan doesn't undo what that posted" {
  with_shop(() => {
    write_recount("c.csv", "14:00", 14)
    _ = stocktake("a.csv b.csv c.csv")
    run = stocktake("a.csv b.csv")
    expect run.exit_code == 1 and run.stdout.contains("beans: failed: it was adjusted from a later")
    expect Peers.adjustments("beans") == [-1]
  })
}

fn write_rice(file: Str, clock: Str, visit: Str, zone: Str, rice: Int) {
  write_file(file, scanner_file([
    "{clock} {visit} {zone}",
    "{clock} scan {zone} rice {rice}",
    "{clock} close {zone}",
  ]))
}

test "a run that lacks a recount or a find doesn't undo it, even if it has a later scan" {
  with_shop(() => {
    Peers.stock("rice", 30)
    write_rice("a.csv", "09:00", "count", "aisle", 7)
    write_rice("b.csv", "09:30", "count", "back", 20)
    (visit, zone, found) = each(("recount", "aisle", 10), ("count", "tills", 3))
    write_rice("c.csv", "14:00", visit, zone, found)
    write_rice("d.csv", "15:00", "recount", "back", 20)
    expect stocktake("a.csv b.csv c.csv d.csv").exit_code == 0 and Peers.on_hand("rice") == 30

    expect stocktake("a.csv b.csv d.csv").exit_code == 1 and Peers.on_hand("rice") == 30
    expect stocktake("a.csv b.csv c.csv").exit_code == 1 and Peers.on_hand("rice") == 30
    expect stocktake("a.csv b.csv c.csv d.csv").exit_code == 0
    expect Peers.adjustments("rice") == [0]
  })
}

test "without revisions in the books, a recount is posted once, and its last scan isn't undone" {
  with_shop(() => {
    write_recount("c.csv", "14:00", 14)
    expect stocktake("a.csv c.csv").exit_code == 0
    Peers.forget_revisions("beans")
    expect stocktake("a.csv c.csv").exit_code == 0 and stocktake("a.csv").exit_code == 1
    expect Peers.postings == ["beans -1"]
  })
}

test "a find that has been posted can be added to the plan" {
  with_shop(() => {
    write_rice("b.csv", "11:00", "count", "back", 20)
    write_rice("c.csv", "10:00", "count", "tills", 3)
    expect stocktake("a.csv b.csv c.csv").exit_code == 0
    write_file("plan.csv", plan_file + "tills,rice\n")
    expect stocktake("a.csv b.csv c.csv")
      == CommandResult { stdout: "2 products, 2 already right\n" }
  })
}

test "a run that lacks a planned zone's first count leaves its products alone" {
  with_shop(() => {
    _ = stocktake("a.csv b.csv")
    run = stocktake("a.csv")
    expect run.exit_code == 0 and run.stdout.contains("Zones not in yet: back, tills\n")
    expect Peers.postings == ["beans -3, rice 1"]
  })
}

test "a recount that's uploaded after a later one of another zone posts its difference, even 0" {
  with_shop(() => {
    write_rice("d.csv", "15:00", "recount", "back", 20)
    _ = stocktake("a.csv b.csv d.csv")
    rice = each(5, 7)
    write_rice("c.csv", "14:00", "recount", "aisle", rice)
    expect stocktake("a.csv b.csv c.csv d.csv").exit_code == 0
    expect Peers.adjustments("rice") == [1, rice - 5]
  })
}

test "spaces around the stocktake's name don't make it another stocktake" {
  with_shop(() => {
    _ = stocktake("a.csv")
    write_recount("c.csv", "14:00", 14)
    options = "--plan plan.csv --sheet sheet.csv a.csv c.csv"
    expect run_command("--name ' ' {options}")
      == CommandResult { exit_code: 2, stderr: "stocktake: --name can't be blank\n" }
    expect run_command("--name ' spring ' {options}").exit_code == 0
    expect Peers.adjustments("beans") == [-3, 2]
  })
}

test "a shop's second stocktake adjusts the products that its first one did" {
  with_shop(() => {
    expect stocktake("a.csv").exit_code == 0
    Peers.set_complete_until("beans", at("23:00") + 48h)
    write_file(
      "autumn.csv",
      scanner_file(["09:00 count aisle", "09:01 scan aisle beans 10", "09:05 close aisle"])
        .replace("2027-02-28", "2027-03-02"),
    )
    wait(48h)
    run = run_command("--name autumn --plan plan.csv --sheet sheet.csv autumn.csv")
    expect run.exit_code == 0 and run.stdout.starts_with("beans: discrepancy -2, posted -2\n")
    expect Peers.postings == ["beans -3", "beans -2"] and Peers.on_hand("beans") == 10
  })
}

test "only the adjustments that didn't land are sent again" {
  with_shop(() => {
    (mishap, resent) = each((Mishap.busy, true), (Mishap.crash, true), (Mishap.no_receipt, false))
    Peers.plan_mishaps("rice", [mishap])
    run = stocktake("a.csv b.csv")
    expect run.exit_code == 0 and run.stdout.ends_with("2 products, 2 adjusted\n")
    expect Peers.postings[0] == "beans -3, rice 1"
    expect Peers.postings[1..].join(";") == if resent { "rice 1" } else { "" }
    expect Peers.adjustments("beans") == [-3] and Peers.adjustments("rice") == [1]
  })
}

test "nothing is sent again when just the reply was lost" {
  with_shop(() => {
    set_peer_behavior("shop", Behavior { path: "/stock/adjustments", delay: 60s })
    expect stocktake("a.csv b.csv").exit_code == 0
    expect Peers.postings == ["beans -3, rice 1"]
  })
}

test "if an earlier run's adjustment lands first, the rest is posted after it" {
  with_shop(() => {
    Peers.plan_mishaps("beans", [:overtaken(-5)])
    expect stocktake("a.csv b.csv").exit_code == 0
    expect Peers.adjustments("beans") == [-5, 2]
  })
}

test "an adjustment isn't sent again if someone else has corrected the product meanwhile" {
  with_shop(() => {
    Peers.plan_mishaps("beans", [:corrected(-3)])
    expect stocktake("a.csv b.csv").exit_code == 0
    expect Peers.postings == ["beans -3, rice 1"] and Peers.on_hand("beans") == 12
    expect sheet_rows() == ["aisle,beans,adjusted by someone else since the count"]
  })
}

test "posting outlasts a shop that's too busy for a while" {
  with_shop(() => {
    Peers.plan_refusals("adjustments", 429, 6)
    expect stocktake("a.csv b.csv").exit_code == 0 and Peers.postings == ["beans -3, rice 1"]
  })
}

test "a rejected adjustment is reported, and isn't sent again until the next run" {
  with_shop(() => {
    Peers.plan_mishaps("beans", [:rejected])
    run = stocktake("a.csv b.csv")
    expect run.exit_code == 1
    expect run.stdout.starts_with("beans: discrepancy -3, the shop rejected -3: it's delisted\n")
    expect stocktake("a.csv b.csv").exit_code == 0
    expect Peers.postings == ["beans -3, rice 1", "beans -3"]
  })
}

test "a receipt's reason may be null" {
  with_shop(() => {
    Peers.plan_mishaps("beans", [:rejected])
    body = `{"results":[{"id":"spring/beans/1","status":"rejected","reason":"it's delisted"},`
      + `{"id":"spring/rice/1","status":"applied","reason":null}]}`
    set_peer_behavior("shop", Behavior { path: "/stock/adjustments", body })
    since = checkpoint()
    run = stocktake("a.csv b.csv")
    expect since.outgoing_calls("POST /stock/adjustments").size == 1
    expect run.exit_code == 1 and run.stdout.ends_with("2 products, 1 adjusted, 1 failed\n")
  })
}

test "the shop's reason for a rejection can't send codes to the terminal" {
  with_shop(() => {
    body = `{"results":[{"id":"spring/beans/1","status":"rejected","reason":"no\u001b[2J"}]}`
    set_peer_behavior("shop", Behavior { path: "/stock/adjustments", body })
    run = stocktake("a.csv")
    expect run.stdout.contains("the shop rejected -3: no") and not run.stdout.contains("\u{1b}")
  })
}

test "an unconfirmed adjustment sets the exit code, even beside a rejected one" {
  with_shop(() => {
    (rejected, busy) = each(("beans", "rice"), ("rice", "beans"))
    Peers.plan_mishaps(rejected, [:rejected])
    Peers.plan_mishaps(busy, List.filled(5, Mishap.busy))
    expect stocktake("a.csv b.csv").exit_code == 3
  })
}

test "a product that keeps failing is tried five times, and doesn't hold up the others" {
  with_shop(() => {
    Peers.plan_mishaps("beans", List.filled(9, Mishap.busy))
    run = stocktake("a.csv b.csv --batch 1")
    expect run.exit_code == 3 and run.stdout.starts_with("beans: discrepancy -3, unconfirmed -3\n")
    expect Peers.postings == List<Text>.filled(5, "beans -3") + ["rice 1"]
  })
}

test "posting stops if the shop is broken or refuses the request" {
  with_shop(() => {
    (status, tries) = each((500, 5), (403, 1))
    set_peer_behavior("shop", Behavior { path: "/stock/adjustments", response: :status(status) })
    since = checkpoint()
    run = stocktake("a.csv b.csv --batch 1")
    expect run.exit_code == 3 and run.stderr.contains("posting stopped")
    expect run.stdout.ends_with("2 products, 1 due, 1 unconfirmed\n")
    expect since.outgoing_calls("POST /stock/adjustments").size == tries
  })
}

// ## The recount sheet

fn sheet_rows() -> List<Text> {
  text = read_file("sheet.csv") else panic("there's a sheet")
  text.lines()[1..].map(line => copy line)
}

test "a large discrepancy is posted, and stays on the sheet until two counts agree" {
  with_shop(() => {
    Peers.stock("beans", 22)
    expect stocktake("a.csv b.csv --large 11 --dry-run").exit_code == 0 and sheet_rows().is_empty()

    for _ in 0..2 {
      expect stocktake("a.csv b.csv").exit_code == 0
      expect sheet_rows() == ["aisle,beans,large discrepancy"]
    }

    write_recount("c.csv", "14:00", 120)
    _ = stocktake("a.csv b.csv c.csv c.csv")
    expect sheet_rows() == ["aisle,beans,large discrepancy"]

    Peers.sell("beans", at("14:30"), 3)
    write_recount("d.csv", "15:00", 117)
    _ = stocktake("a.csv b.csv c.csv d.csv")
    expect sheet_rows().is_empty() and Peers.adjustments("beans") == [-10, 108, 0]
  })
}

test "a large discrepancy is on the sheet even if it didn't land" {
  with_shop(() => {
    Peers.stock("beans", 22)
    Peers.plan_mishaps("beans", List.filled(5, each(Mishap.busy, Mishap.rejected)))
    _ = stocktake("a.csv {each("", "--dry-run")}")
    expect Peers.on_hand("beans") == 22 and sheet_rows() == ["aisle,beans,large discrepancy"]
  })
}

test "a delivery during the count goes on the sheet" {
  with_shop(() => {
    Peers.deliver("beans", at("09:01"), 6)
    expect stocktake("a.csv").exit_code == 0 and Peers.postings.is_empty()
    expect sheet_rows() == ["aisle,beans,delivered during the count"]
  })
}

test "a product that sold between two zones' counts is held until both are recounted" {
  with_shop(() => {
    Peers.sell("rice", at("10:00"), 1)
    write_file("c.csv", scanner_file([
      "14:00 recount back",
      "14:00 scan back rice 20",
      "14:00 close back",
    ]))
    write_file("d.csv", scanner_file([
      "14:05 recount aisle",
      "14:05 scan aisle rice 4",
      "14:05 close aisle",
    ]))
    for files in ["a.csv b.csv", "a.csv b.csv c.csv"] {
      expect stocktake(files).exit_code == 0 and Peers.adjustments("rice").is_empty()
      expect sheet_rows() == ["aisle,rice,sold during the count", "back,rice,sold during the count"]
    }

    expect stocktake("a.csv b.csv c.csv d.csv").exit_code == 0
    expect sheet_rows().is_empty() and Peers.on_hand("rice") == 24
  })
}

test "the shop is asked for the sales inside the margin" {
  with_shop(() => {
    Peers.sell("beans", at("09:00"), 1)
    expect stocktake("a.csv --margin 1m").exit_code == 0
    expect sheet_rows() == ["aisle,beans,sold during the count"]
  })
}

test "the shop is asked for the sales and deliveries between a count and its recount" {
  with_shop(() => {
    // Of the 12 that were counted, 9 are left. To find 12 again doesn't confirm that count.
    (beans, is_confirmed) = each((9, true), (12, false))
    Peers.stock("beans", 40)
    Peers.sell("beans", at("10:00"), 5)
    Peers.deliver("beans", at("11:00"), 2)
    write_recount("c.csv", "14:00", beans)
    expect stocktake("a.csv c.csv").exit_code == 0 and Peers.on_hand("beans") == beans
    expect sheet_rows().join(";") == if is_confirmed { "" } else { "aisle,beans,large discrepancy" }
  })
}

test "the sheet never overwrites an input" {
  with_shop(() => {
    sheet = each("./a.csv", "b.csv", "plan.csv")
    run = run_command("--name spring --plan plan.csv --sheet {sheet} a.csv b.csv")
    expect run.exit_code == 2 and run.stderr.contains("would overwrite")
  })
}

// This is what the shell makes of `--sheet *.csv`.
test "a scanner's file isn't overwritten if the sheet's name is forgotten" {
  with_shop(() => {
    scans = read_file("a.csv")
    run = run_command("--name spring --plan plan.csv --sheet a.csv b.csv")
    expect read_file("a.csv") == scans
    expect run == CommandResult {
      exit_code: 2,
      stderr: "stocktake: the recount sheet would overwrite a.csv\n",
    }
  })
}

test "the sheet replaces what's there exactly when that isn't a scanner's file" (rest: List<u8>) {
  with_shop(() => {
    (first_line, is_kept) = each(
      ("at,action,zone,sku,quantity\n", true),
      ("\u{feff}sku, quantity, zone, action, at, counter\r\n", true),
      ("\u{feff}zone,sku,reason\r\n", false),
      ("zone,sku,reason,quantity\n", false),
      ("\"", false),
    )
    contents = concat([first_line, rest])
    write_file("sheet.csv", contents)
    expect stocktake("a.csv").exit_code == if is_kept { 2 } else { 0 }
    if is_kept {
      expect read_file_bytes("sheet.csv") == contents
    } else {
      expect read_file("sheet.csv") == "\u{feff}zone,sku,reason\r\n"
    }
  })
}

test "the last sheet is kept if the books can't be read" {
  with_shop(() => {
    _ = stocktake("a.csv --large 1")
    set_peer("shop", :down)
    expect stocktake("a.csv").exit_code == 3 and sheet_rows().size == 1
  })
}

test "a sheet that can't be written fails the run, which still says what it posted" {
  with_shop(() => {
    run = run_command("--name spring --plan plan.csv --sheet gone/sheet.csv a.csv")
    expect run.exit_code == 3 and run.stderr.contains("can't write the recount sheet")
    expect run.stdout.starts_with("beans: discrepancy -3, posted -3\n")
  })
}

// ## Failures and races

test "whatever fails, each adjustment lands once" {
  with_shop(() => {
    run = simulate(() => stocktake("a.csv b.csv --batch {each(1, 2)}"))
    if run.exit_code == 0 {
      expect Peers.on_hand("beans") == 12 and Peers.on_hand("rice") == 25
    }

    // A request that failed may still be on its way as the next run begins.
    Peers.sell("beans", at("20:00"), 2)
    expect stocktake("a.csv b.csv").exit_code == 0
    wait(2m)
    expect Peers.adjustments("beans") == [-3] and Peers.adjustments("rice") == [1]
  })
}

type Trouble = busy | rejected | no_receipt | crash
type Troubles = List<Trouble> where it.size <= 6
type SmallBatch = Int where 1 <= it <= 4

fn Trouble.mishap(self) -> Mishap {
  match self {
    :busy => :busy
    :rejected => :rejected
    :no_receipt => :no_receipt
    :crash => :crash
  }
}

// Product n has 20 on the books, and is n + 1 short.
test "whichever products have trouble, only those that didn't land are resent" (
  troubles: [Troubles; 4],
  batch: SmallBatch,
) {
  with_shop(() => {
    var plan = "zone,sku\n", rows: List<Text> = ["09:00 count aisle"]
    for n in 0..4 {
      plan.add("aisle,p{n}\n")
      rows.push("09:01 scan aisle p{n} {19 - n}")
      Peers.stock("p{n}", 20)
      Peers.plan_mishaps("p{n}", troubles[n].map(trouble => trouble.mishap()))
    }

    rows.push("09:05 close aisle")
    write_file("plan.csv", plan)
    write_file("a.csv", scanner_file(rows.map(row => row[..])))
    run = stocktake("a.csv --batch {batch}")

    // The report and the exit code say what really landed.
    expect (run.exit_code == 0) == every n in 0..4 { Peers.on_hand("p{n}") == 19 - n }
    for n in 0..4 {
      has_landed = Peers.adjustments("p{n}") == [-n - 1]
      expect run.stdout.contains("p{n}: discrepancy {-n - 1}, posted {-n - 1}\n") == has_landed
      expect Peers.postings.count(posting => posting.contains("p{n} ")) <= 5
    }

    expect Peers.postings.all(posting => posting.count("p") <= batch)

    for n in 0..4 { Peers.plan_mishaps("p{n}", []) }
    expect stocktake("a.csv --batch {batch}").exit_code == 0
    for n in 0..4 { expect Peers.adjustments("p{n}") == [-n - 1] }
    expect Peers.repeats.is_empty()
  })
}

test "whatever befell the first count's run, a recount leaves the books right" {
  with_shop(() => {
    _ = simulate(() => stocktake("a.csv b.csv"))
    beans = each(14, 15)
    write_recount("c.csv", "14:00", beans)
    expect stocktake("a.csv b.csv c.csv").exit_code == 0
    wait(2m)
    expect Peers.on_hand("beans") == beans and Peers.on_hand("rice") == 25
  })
}

test "several people can post at once, even if just one has the recount" {
  with_shop(() => {
    write_recount("c.csv", "14:00", 14)
    files = ["a.csv b.csv", "a.csv b.csv c.csv", "a.csv b.csv"]
    set_peer("shop", each(:ok, :flaky(30)))
    runs = simulate(only: [], () => tasks.map_index(3, i => stocktake(files[i])))
    wait(2m)
    if runs[1].exit_code == 0 { expect Peers.on_hand("beans") == 14 }

    set_peer("shop", :ok)
    expect stocktake("a.csv b.csv c.csv").exit_code == 0
    expect Peers.on_hand("beans") == 14 and Peers.adjustments("rice") == [1]
  })
}

test "of two people who post at once, the one who lacks a recount doesn't undo it" {
  with_shop(() => {
    write_rice("c.csv", "14:00", "recount", "aisle", 8)
    write_rice("d.csv", "15:00", "recount", "back", 20)
    files = ["a.csv b.csv c.csv d.csv", "a.csv b.csv d.csv"]
    runs = simulate(only: [], () => tasks.map_index(2, i => stocktake(files[i])))
    expect runs[0].exit_code == 0 and Peers.on_hand("rice") == 28
  })
}

test "a first count that lands late doesn't undo a revised count that found the books right" {
  with_shop(() => {
    set_peer_behavior("shop", Behavior { path: "/stock/adjustments", response: :late(5m) })
    expect stocktake("a.csv").exit_code == 3

    set_peer("shop", :ok)
    write_file(
      "c.csv",
      scanner_file(
        each(
          ["14:00 recount aisle", "14:00 scan aisle beans 15", "14:00 close aisle"],
          ["14:00 count tills", "14:00 scan tills beans 3", "14:00 close tills"],
        )
      ),
    )
    for _ in 0..2 { expect stocktake("a.csv c.csv").exit_code == 0 }
    wait(10m)
    expect Peers.on_hand("beans") == 15 and Peers.adjustments("beans") == [0]
  })
}

test "a first count that lands late doesn't undo a recount of just one of two zones" {
  with_shop(() => {
    set_peer_behavior("shop", Behavior { path: "/stock/adjustments", response: :late(5m) })
    expect stocktake("a.csv b.csv").exit_code == 3

    set_peer("shop", :ok)
    write_rice("c.csv", "14:00", "recount", "back", 19)
    expect stocktake("a.csv b.csv c.csv").exit_code == 0
    wait(10m)
    expect Peers.on_hand("rice") == 24 and Peers.adjustments("rice") == [0]
  })
}

test "a recount that lands late doesn't undo the next, if another zone's came after both" {
  with_shop(() => {
    write_rice("c.csv", "14:00", "recount", "aisle", 50)
    write_rice("d.csv", "14:30", "recount", "aisle", 5)
    write_rice("e.csv", "15:00", "recount", "back", 20)
    expect stocktake("a.csv b.csv e.csv").exit_code == 0

    set_peer_behavior("shop", Behavior { path: "/stock/adjustments", response: :late(5m) })
    expect stocktake("a.csv b.csv c.csv e.csv").exit_code == 3

    set_peer("shop", :ok)
    expect stocktake("a.csv b.csv c.csv d.csv e.csv").exit_code == 0
    wait(10m)
    expect Peers.on_hand("rice") == 25
  })
}

// ## Runs that have only some of the files
// Rice has been counted in the aisle and the back room. Each of these visits is in a file of its
// own.

table Revisit | zone: Str | action: Str {
  aisle_once  | "aisle"   | "recount"
  aisle_twice | "aisle"   | "recount"
  back_once   | "back"    | "recount"
  tills_find  | "tills"   | "count"
}

type Hour = Int where 4 <= it <= 6
type FileSets = List<Set<Revisit>> where it.size <= 4

// The zones' visits may be in any order, or at the same time.
fn write_revisits(hours: [Hour; 4], rice: [Int; 4]) {
  write_rice("b.csv", "11:00", "count", "back", 20)
  for index, visit in Revisit.all {
    clock = if visit is :aisle_twice {
      "1{max(hours[0], hours[1])}:30"
    } else {
      "1{hours[index]}:00"
    }

    write_rice("{visit.name}.csv", clock, visit.action, visit.zone, rice[index])
  }
}

fn stocktake_with(visits: Set<Revisit>) -> CommandResult {
  stocktake("a.csv b.csv {visits.map(visit => "{visit.name}.csv").join(" ")}")
}

// The rice in each zone, going by the last of these visits to it.
fn shelves_after(visits: Set<Revisit>, rice: [Int; 4]) -> Map<Text, Int> {
  var shelves = Map<Text, Int>()
  shelves["aisle"] = 5
  shelves["back"] = 20
  for index, visit in Revisit.all {
    if visits.has(visit) { shelves[visit.zone] = rice[index] }
  }

  shelves
}

test "whichever files each run has, it's refused exactly when it would undo one that was posted" (
  hours: [Hour; 4],
  runs: FileSets,
) {
  with_shop(() => {
    rice = [6, 7, 30, 100]
    write_revisits(hours, rice)
    var posted = Set<Revisit>()
    for visits in runs {
      is_up_to_date = shelves_after(visits, rice) == shelves_after(visits.union(posted), rice)
      expect stocktake_with(visits).exit_code == if is_up_to_date { 0 } else { 1 }
      if is_up_to_date { posted.add_all(visits) }
      expect Peers.on_hand("rice") == shelves_after(posted, rice).values().sum()
    }
  })
}

// Only the aisle's recounts find a difference, so many of the adjustments are 0.
test "whichever file's request lands late, the books keep what the last run found" {
  with_shop(() => {
    rice = [6, each(5, 7), 20, 0]
    var hours: [Hour; 4] = [4; 4]
    hours[each(1..4)] = 5  // Any zone may have the last scan.
    write_revisits(hours, rice)
    first = each(Revisit.all)
    expect stocktake_with(Set.of([first])).exit_code == 0

    // This run has nothing to post if it has no newer file.
    late = Behavior { path: "/stock/adjustments", response: :late(5m) }
    set_peer_behavior("shop", late, optional: true)
    _ = stocktake_with(Set.of([first, each(Revisit.all)]))

    set_peer("shop", :ok)
    expect stocktake_with(Set.of(Revisit.all)).exit_code == 0
    wait(10m)
    expect Peers.on_hand("rice") == rice[1] + 20
  })
}

// ## A model of the real shelves
// The model knows which shelf each sale came from, and by how much each counter miscounted. It does
// none of the program's arithmetic: the books just have to end up matching the shelves.

table Shelf   | zone: Str | sku: Str {
  aisle_beans | "aisle"   | "beans"
  aisle_rice  | "aisle"   | "rice"
  back_rice   | "back"    | "rice"
}

type Miscount = Int where -2 <= it <= 2
type Step = sell(Shelf) | deliver(Shelf) | count(Shelf, Miscount) | upload
type Day = List<Step> where it.size <= 40

data Look { minute: Int, miscount: Int }

data Floor {
  units: List<Int> = [50, 50, 50],
  looks: Map<Shelf, Look> = Map(),  // the latest count of each shelf
  trades: List<(Text, Int)> = [],   // the sku and the minute of each sale and delivery
  files: Text = "empty.csv",
}

fn Floor.trade(edit self, shelf: Shelf, minute: Int, units: Int) {
  @units[Int(shelf)] += units
  @trades.push((shelf.sku, minute))
}

// The first visit to a zone counts all its shelves, and a later one recounts just this shelf.
fn Floor.count(edit self, shelf: Shelf, minute: Int, miscount: Int) {
  is_recount = @looks.has(shelf)
  clock = "09:{minute.zero_pad(2)}"
  var rows: List<Text> = ["{clock} {if is_recount { "recount" } else { "count" }} {shelf.zone}"]
  for seen in Shelf.all {
    if seen != shelf and (is_recount or seen.zone != shelf.zone) { continue }
    rows.push("{clock} scan {seen.zone} {seen.sku} {@units[Int(seen)] + miscount}")
    @looks[seen] = Look { minute, miscount }
  }

  rows.push("{clock} close {shelf.zone}")
  write_file("{minute}.csv", scanner_file(rows.map(row => row[..])))
  @files = "{minute}.csv {@files}"
}

fn Floor.check_upload(self) {
  before = Map.of(["beans", "rice"], sku => ("{sku}", Peers.on_hand(sku)))
  expect stocktake("{@files} --large 1000").exit_code == 0

  var held = List<Text>()
  for sku, on_hand in before {
    shelves = Shelf.all.filter(shelf => shelf.sku == sku)
    looks = shelves.filter_map(shelf => @looks.get(shelf).map(look => copy look))
    has_traded_between = @trades.any(
      ((traded, minute)) => traded == sku
        and looks.any(look => look.minute < minute)
        and looks.any(look => look.minute > minute)
    )
    if looks.size < shelves.size {
      expect Peers.on_hand(sku) == on_hand
    } else if has_traded_between {
      expect Peers.on_hand(sku) == on_hand
      held.append(shelves.map(shelf => "{shelf.zone},{sku}"))
    } else {
      on_shelves = shelves.sum(shelf => @units[Int(shelf)])
      expect Peers.on_hand(sku) == on_shelves + looks.sum(look => look.miscount)
    }
  }

  expect sheet_rows().map(row => "{row.cut_last(',').0}") == held
}

test "over any day's trading and counting, the books come to match the shelves" (day: Day) {
  with_shop(() => {
    write_file("empty.csv", scanner_file([]))
    Peers.stock("beans", 57)
    Peers.stock("rice", 96)
    var floor = Floor {}
    for minute, step in day {
      match step {
        :sell(shelf) => {
          floor.trade(shelf, minute, -1)
          Peers.sell(shelf.sku, at("09:00") + 1m * minute, 1)
        }
        :deliver(shelf) => {
          floor.trade(shelf, minute, 6)
          Peers.deliver(shelf.sku, at("09:00") + 1m * minute, 6)
        }
        :count(shelf, miscount) => floor.count(shelf, minute, miscount)
        :upload => floor.check_upload()
      }
    }

    floor.check_upload()
  })
}
