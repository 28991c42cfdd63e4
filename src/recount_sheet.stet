// The list of shelves that the crew has to count again.
import csv
import ./posting { Outcome }
import ./reconcile { Finding }

pub type Threshold = Int where it >= 1

fn reason_to_recount(finding: Finding, large: Threshold) -> Str? {
  match finding {
    :unsure(doubt) => doubt.message
    // This goes by the whole discrepancy, so that posting it doesn't take it off the sheet.
    :measured(measure) if measure.discrepancy.abs() >= large and not measure.is_confirmed => {
      "large discrepancy"
    }
    :measured(_) | :too_early | :not_in_books | :outdated => none
  }
}

// There's a row for each of a product's zones, in order of zone. The sheet gives no quantities, so
// that a recount can't just copy one.
pub fn text(outcomes: [Outcome], large: Threshold) -> Text {
  var rows = List<List<Text>>()
  for outcome in outcomes {
    reason = reason_to_recount(outcome.finding, large) else continue
    for counted in outcome.count.zones { rows.push([counted.zone, outcome.count.sku, reason]) }
  }

  var sheet = csv.Writer.for_people(',', [:words, :words])
  sheet.write_row(["zone", "sku", "reason"])
  for row in rows.sorted() { sheet.write_row(row) }

  "\u{feff}{sheet.take_text()}"  // Excel needs this mark to read UTF-8.
}
