import ./helpers { at, scanner_file }

const two_visits: [Str] = [
  "09:00 count aisle",
  "09:01 scan aisle beans 12",
  "09:02 scan aisle rice 0",
  "09:04 scan aisle beans 3",
  "09:05 close aisle",
  "14:00 recount back",
  "14:01 scan back rice 17",
  "14:02 close back",
]

test "a product's scans in one visit add up, over the time that they span" {
  upload = parse(scanner_file(two_visits))
  [first, second] = upload.visits else panic("there are two visits")
  expect first.zone == "aisle" and not first.is_recount
  expect first.opened == at("09:00") and first.closed == at("09:05")
  expect first.readings["beans"] == Reading { units: 15, from: at("09:01"), until: at("09:04") }
  expect first.readings["rice"].units == 0
  expect second.zone == "back" and second.is_recount
  expect upload.unclosed is none
}

test "a visit that isn't closed is left out" {
  upload = parse(scanner_file(two_visits[..7]))
  expect upload.visits.size == 1 and upload.unclosed?.zone == "back"
}

test "a file that's cut off anywhere never gives part of a visit" {
  text = scanner_file(two_visits)
  whole = parse(text).visits
  for size in 0..text.size {
    upload = parse(text[..size]) catch _ { continue }
    expect upload.visits == whole[..upload.visits.size]
  }
}

type Heading = at | action | zone | sku | quantity | note

test "a file with no rows is accepted exactly when it names every column" (left_out: Set<Heading>) {
  headings = Heading.all.filter(heading => not left_out.has(heading)).map(heading => heading.name)
  text = each(headings.join(","), headings.reversed().join(" , ")) + each("", "\r\n")
  is_accepted = parse(each("", "\u{feff}") + text).visits.is_empty() catch _ { false }
  expect is_accepted == left_out.all(heading => heading is :note)
}

test "times may have any offset" {
  text = "at,action,zone,sku,quantity\n2027-02-28T10:00:00+01:00,count,a,,\n"
    + "2027-02-28T09:05:00Z,close,a,,\n"
  expect parse(text).visits[0].opened == at("09:00")
}

test "a row that's out of place is refused, with its line" {
  (row, problem) = each(
    ("09:01 count back", Problem.still_open),
    ("09:01 recount aisle", Problem.still_open),
    ("09:01 scan back beans 1", Problem.not_open),
    ("09:01 close back", Problem.not_open),
    ("08:59 scan aisle beans 1", Problem.time_went_back),
    ("08:59 close aisle", Problem.time_went_back),
    ("09:01 scan aisle beans", Problem.half_a_scan),
    ("09:01 close aisle beans 1", Problem.not_a_scan),
    ("09:01 close aisle beans", Problem.not_a_scan),
  )
  expect parse(scanner_file(["09:00 count aisle", row])) fails BadRow { line: 3, problem }
}

test "a row can't be earlier than the scan before it" {
  row = each("09:01 scan aisle beans 1", "09:01 scan aisle rice 1", "09:01 close aisle")
  text = scanner_file(["09:00 count aisle", "09:02 scan aisle beans 1", row])
  expect parse(text) fails BadRow { line: 4, problem: :time_went_back }
}

test "spaces around a name are dropped" {
  text = scanner_file(two_visits)
  padded = text.replace("aisle", " aisle ").replace("beans", each(" beans ", `" beans "`))
  expect parse(padded).visits == parse(text).visits
}

test "a scan or a close needs an open zone" {
  row = each("09:01 scan aisle beans 1", "09:01 close aisle")
  expect parse(scanner_file([row])) fails BadRow { line: 2, problem: :not_open }
}

test "a quantity is a whole number of units" {
  quantity = each("-1", "1.5", "many", "5012345678900")
  text = scanner_file(["09:00 count aisle", "09:01 scan aisle beans {quantity}"])
  expect parse(text) fails csv.RecordError { column: "quantity", line: 3, .. }
}
