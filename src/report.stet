// What a run prints: a line for each product that isn't simply right, and then the totals.
import ./names { Zone }
import ./posting { Outcome }
import ./reconcile { Doubt }

pub table Status | label: Str             | exit_code: u8 {
  right          | "already right"        | 0
  due            | "due"                  | 0
  held           | "held for a recount"   | 0
  waiting        | "waiting for the shop" | 0
  failed         | "failed"               | 1
}

fn status_of(outcome: Outcome) -> Status {
  match outcome.finding {
    :measured(measure) => if measure.due() == 0 { :right } else { :due }
    :unsure(_) => :held
    :too_early => :waiting
    :not_in_books | :outdated => :failed
  }
}

pub fn exit_code(outcomes: [Outcome]) -> u8 {
  outcomes.map(outcome => status_of(outcome).exit_code).max() else 0
}

// `uncounted` is how many products have a zone that isn't in.
pub fn text(outcomes: [Outcome], missing_zones: [Zone], uncounted: Int) -> Text {
  var report = ""
  for outcome in outcomes {
    if status_of(outcome) is not :right { report.add("{outcome.count.sku}: {describe(outcome)}\n") }
  }

  if not missing_zones.is_empty() { report.add("Zones not in yet: {missing_zones.join(", ")}\n") }

  var totals = List<Text>()
  for status in Status.all {
    products = outcomes.count(outcome => status_of(outcome) == status)
    if products > 0 { totals.push(", {products} {status.label}") }
  }

  if uncounted > 0 { totals.push(", {uncounted} waiting for a zone") }
  report + "{(outcomes.size + uncounted).with_noun("product", "products")}{totals.join("")}\n"
}

fn describe(outcome: Outcome) -> Text {
  match outcome.finding {
    :measured(measure) => "discrepancy {signed(measure.discrepancy)}, due {signed(measure.due())}"
    :unsure(doubt) => "held for a recount: {describe_doubt(doubt)}"
    :too_early => "waiting for the shop's records to reach {outcome.count.total().until}"
    :not_in_books => "failed: the shop doesn't know this product"
    :outdated => "failed: it was adjusted from a later count, which isn't in these files"
  }
}

table describe_doubt(doubt: Doubt) -> Str {
  :sold_during_count      => "sold during the count"
  :delivered_during_count => "delivered during the count"
  :adjusted_by_others     => "adjusted by someone else since the count"
}

fn signed(units: Int) -> Text {
  if units > 0 { "+{units}" } else { "{units}" }
}
