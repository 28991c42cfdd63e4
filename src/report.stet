// What a run prints: a line for each product that isn't simply right, and then the totals.
import printf
import ./names { Zone }
import ./posting { Outcome }
import ./reconcile { Measure }

pub table Status | label: Str             | exit_code: u8 {
  adjusted       | "adjusted"             | 0
  right          | "already right"        | 0
  due            | "due"                  | 0
  held           | "held for a recount"   | 0
  waiting        | "waiting for the shop" | 0
  failed         | "failed"               | 1
  unconfirmed    | "unconfirmed"          | 3
}

fn status_of(outcome: Outcome) -> Status {
  match outcome.finding {
    :measured(measure) if measure.is_settled() => if outcome.posted == 0 {
      :right
    } else {
      :adjusted
    }
    :measured(_) => match outcome.progress {
      :unsent => :due
      :sent => :unconfirmed
      :rejected(_) => :failed
    }
    :unsure(_) => :held
    :too_early => :waiting
    :not_in_books | :outdated => :failed
  }
}

pub fn exit_code(outcomes: [Outcome]) -> u8 {
  outcomes.map(outcome => status_of(outcome).exit_code).max() else 0
}

// `uncounted` is how many products have a zone that isn't in.
pub fn text(outcomes: [Outcome], missing_zones: [Zone], uncounted: Int) -> Text {
  var report = ""
  for outcome in outcomes {
    if status_of(outcome) is not :right { report.add("{outcome.count.sku}: {describe(outcome)}\n") }
  }

  if not missing_zones.is_empty() { report.add("Zones not in yet: {missing_zones.join(", ")}\n") }

  var totals = List<Text>()
  for status in Status.all {
    products = outcomes.count(outcome => status_of(outcome) == status)
    if products > 0 { totals.push(", {products.with_commas()} {status.label}") }
  }

  if uncounted > 0 {
    totals.push(", {uncounted.with_commas()} waiting for a zone")
  }

  report + "{(outcomes.size + uncounted).with_noun("product", "products")}{totals.join("")}\n"
}

fn describe(outcome: Outcome) -> Text {
  match outcome.finding {
    :measured(measure) => describe_measure(measure, outcome)
    :unsure(doubt) => "held for a recount: {doubt.message}"
    :too_early => "waiting for the shop's records to reach {outcome.count.total().until}"
    :not_in_books => "failed: the shop doesn't know this product"
    :outdated => "failed: it was adjusted from a later count, which isn't in these files"
  }
}

fn describe_measure(measure: Measure, outcome: Outcome) -> Text {
  var line = "discrepancy {signed(measure.discrepancy)}"
  earlier = measure.applied - outcome.posted
  if earlier != 0 { line.add(", already applied {signed(earlier)}") }
  if outcome.posted != 0 { line.add(", posted {signed(outcome.posted)}") }
  if measure.is_settled() { return line }

  due = signed(measure.due())
  line + match outcome.progress {
    :unsent => ", due {due}"
    :sent => ", unconfirmed {due}"
    :rejected(reason) => ", the shop rejected {due}: {printf.replace_control_chars(reason)}"
  }
}

fn signed(units: Int) -> Text {
  if units > 0 { "+{units}" } else { "{units}" }
}
