import time
import ./scanner
import ./tally
import ./zone_plan

// A time such as "09:30" on the day that the tests' stocktake takes place.
pub fn at(clock: Str) -> Moment {
  time.parse("2027-02-28T{clock}:00Z") else panic("a test's time has the form 09:30")
}

// Makes a scanner's file from rows such as "09:00 count aisle" and "09:05 scan aisle beans 12".
pub fn scanner_file(rows: [Str]) -> Text {
  var text = "at,action,zone,sku,quantity\n"
  for row in rows {
    var cells: List<Text> = row.words().map(word => "{word}")
    cells[0] = "{at(cells[0])}"
    cells.grow_to(5, "")
    text.add("{cells.join(",")}\n")
  }

  text
}

pub const plan_file = "zone,sku\naisle,beans\naisle,rice\nback,rice\ntills,\n"

// Combines these rows of a scanner's file under that plan.
pub fn tally_of(rows: [Str]) -> tally.Tally {
  upload = scanner.parse(scanner_file(rows))
  unclosed: List<scanner.Visit> = if upload.unclosed is some(visit) { [visit] } else { [] }
  tally.combine(zone_plan.parse(plan_file), upload.visits, unclosed)
}
