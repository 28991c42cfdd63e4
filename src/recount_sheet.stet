// The list of shelves that the crew has to count again.
import csv
import ./names { Sku, Zone }
import ./posting { Outcome }
import ./reconcile { Finding }

pub type Threshold = Int where it >= 1

fn reason_to_recount(finding: Finding, large: Threshold) -> Str? {
  match finding {
    :unsure(doubt) => doubt.message
    // This goes by the whole discrepancy, so that posting it doesn't take it off the sheet.
    :measured(measure) if measure.discrepancy.abs() >= large and not measure.is_confirmed => {
      "large discrepancy"
    }
    :measured(_) | :too_early | :not_in_books | :outdated => none
  }
}

// There's a row for each of a product's zones. The sheet gives no quantities, so that a recount
// can't just copy one.
fn rows_for(outcomes: [Outcome], large: Threshold) -> List<(Zone, Sku, Text)> {
  claim every outcome in outcomes {
    if needs_recount(outcome.finding, large) {
      every counted in outcome.count.zones {
        any row in result { row.0 == counted.zone and row.1 == outcome.count.sku }
      }
    }
  }

  claim every row in result {
    any outcome in outcomes {
      needs_recount(outcome.finding, large)
        and row.1 == outcome.count.sku
        and any counted in outcome.count.zones { row.0 == counted.zone }
    }
  }

  var rows = List<(Zone, Sku, Text)>()
  for outcome in outcomes {
    reason = reason_to_recount(outcome.finding, large) else continue
    for counted in outcome.count.zones { rows.push((counted.zone, outcome.count.sku, reason)) }
  }

  rows
}

pub fn text(outcomes: [Outcome], large: Threshold) -> Text {
  var sheet = csv.Writer.for_people(',', [:words, :words])
  sheet.write_row(["zone", "sku", "reason"])
  for (zone, sku, reason) in rows_for(outcomes, large).sorted() {
    sheet.write_row([zone, sku, reason])
  }

  "\u{feff}{sheet.take_text()}"  // Excel needs this mark to read UTF-8.
}

spec fn needs_recount(finding: Finding, large: Threshold) -> Bool {
  finding is :unsure(_)
    or (finding is :measured(measure)
      and not measure.is_confirmed
      and (measure.discrepancy >= large or measure.discrepancy <= -large))
}
