// A scanner's file is a log of its visits to zones. Each visit is a `count` or a `recount` row,
// then its `scan` rows, and then a `close` row.
import csv
import ./names { Sku, Zone }

// How many units of one product were found in one zone, and the time over which they were counted.
pub data Reading { units: Int, from: Moment, until: Moment } where from <= until

pub data Visit {
  zone: Zone,
  is_recount: Bool,
  opened: Moment,
  closed: Moment,
  readings: Map<Sku, Reading>,
}

// `unclosed` is the visit that was still going on where the file ends.
pub data Upload { visits: List<Visit>, unclosed: Visit? }

type Action = count | recount | scan | close

// A u32 holds any real quantity, but not a barcode that was scanned into the quantity's box.
data Row is csv.Csv { at: Moment, action: Action, zone: Zone, sku: Sku?, quantity: u32? }

const columns: [Str] = ["at", "action", "zone", "sku", "quantity"]

pub table Problem | message: LogLine {
  no_header       | "expected the columns at, action, zone, sku and quantity"
  still_open      | "the zone before this one wasn't closed"
  not_open        | "this zone isn't open"
  time_went_back  | "the time is earlier than on the row before"
  half_a_scan     | "a scan needs a sku and a quantity"
  not_a_scan      | "only a scan can have a sku or a quantity"
}

pub data BadRow { line: Int, problem: Problem }

pub BadRow is Shown {
  fn text(self) -> LogLine { "line {@line}: {@problem.message}" }
}

pub fn has_header(text: Str) -> Bool {
  rows = csv.named_reader(text, ',')
  columns.all(column => rows.names.any(name => name.trim() == column))
}

pub fn parse(text: Str) -> Upload {
  // A failed upload may have no rows to find fault with.
  if not has_header(text) { fail BadRow { line: 1, problem: :no_header } }

  var rows = csv.named_reader(text, ','), visits = List<Visit>()
  var open: Visit? = none
  while rows.next() {
    row = rows.decode<Row>(csv.RecordOptions { trim_cells: true })
    add_row(edit visits, edit open, row) catch problem { fail BadRow { line: rows.line, problem } }
  }

  Upload { visits, unclosed: open }
}

// While a visit is open, its `closed` is the time of its latest row.
fn add_row(edit visits: List<Visit>, edit open: Visit?, row: Row) {
  if row.action is not :scan and (row.sku is not none or row.quantity is not none) {
    fail Problem.not_a_scan
  }

  match row.action {
    :count | :recount => {
      // To drop the open visit would be wrong if the counter has only come back from a break.
      if open is not none { fail Problem.still_open }
      is_recount = row.action is :recount
      open = Visit { zone: row.zone, is_recount, opened: row.at, closed: row.at, readings: Map() }
    }
    :scan => {
      edit visit = open else fail Problem.not_open
      visit.advance_to(row)
      (some(sku), some(quantity)) = (row.sku, row.quantity) else fail Problem.half_a_scan
      visit.add_scan(sku, quantity, row.at)
    }
    :close => {
      var visit = open.take() else fail Problem.not_open
      visit.advance_to(row)
      visits.push(visit)
    }
  }
}

fn Visit.advance_to(edit self, row: Row) {
  if row.zone != @zone { fail Problem.not_open }
  if row.at < @closed { fail Problem.time_went_back }
  @closed = row.at
}

// A product may be on several of a zone's shelves, so its scans add up.
fn Visit.add_scan(edit self, sku: Sku, quantity: u32, at: Moment) {
  edit reading = @readings.get_or_insert(sku, Reading { units: 0, from: at, until: at })
  reading.units += quantity
  reading.until = at
}
