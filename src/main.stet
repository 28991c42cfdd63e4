import cli
import csv
import io
import ./names { Name }
import ./posting
import ./reconcile { Policy }
import ./recount_sheet
import ./report
import ./scanner { Visit }
import ./shop
import ./tally { Tally }
import ./zone_plan

// So the claims in posting.stet cover every adjustment that's sent.
claim never uses shop.Shop.post except [posting.send]
claim never uses posting.send except [posting.post_batch]

// Posts a crew's shelf counts to the shop at SHOP_URL, with the token in SHOP_TOKEN.
data Options {
  files: Files,                         // all the scanners' files so far, with any recounts
  name: Name,                           // names this stocktake, and is the same in each of its runs
  plan: cli.File,                       // the zones, and the products in each
  sheet: cli.File,                      // where to write the recount sheet
  large: recount_sheet.Threshold = 10,  // a discrepancy of this many units calls for a recount
  margin: Margin = 0s,                  // a sale this close to a count calls for a recount
  batch: posting.BatchSize = 200,       // products in each request
  dry_run: Bool,                        // report what's due, and post nothing
}

Options is cli.Cli { files as "FILE", name as "--name NAME" }

type Files = List<cli.File> where it.size > 0
type Margin = Duration where it >= 0s

// Why a run ended before it had posted anything.
data Stop { exit_code: u8, message: LogLine }

fn bad_input(message: LogLine) -> Stop { Stop { exit_code: 2, message } }

fn read_tally(options: Options) -> Tally {
  plan_text = read_input(options.plan)
  plan = zone_plan.parse(plan_text) catch e { fail bad_input("{options.plan}: {e}") }

  var visits = List<Visit>(), unclosed = List<Visit>()
  for file in options.files {
    text = read_input(file)
    upload = scanner.parse(text) catch e { fail bad_input("{file}: {e}") }
    if upload.unclosed is some(visit) {
      Log.line("stocktake: {file}: zone {visit.zone} isn't closed, so that visit is left out")
      unclosed.push(visit)
    }

    visits.append(upload.visits)
  }

  tally.combine(plan, visits, unclosed) catch e { fail bad_input("{e}") }
}

fn read_input(file: cli.File) -> Text {
  io.read_text(file.path()) catch e { fail bad_input("{e}") }
}

fn check_sheet_overwrites_no_data(options: Options) {
  for input in options.files + [options.plan] {
    is_same = io.is_same_file(input.path(), options.sheet.path()) catch e { fail bad_input("{e}") }
    if is_same { fail bad_input("the recount sheet would overwrite {input}") }
  }

  // `--sheet *.csv` makes the first scanner's file the sheet, and not an input.
  has_scans = is_scanner_file(options.sheet.path()) catch e { fail bad_input("{e}") }
  if has_scans {
    fail bad_input("the recount sheet would overwrite {options.sheet}")
  }
}

fn is_scanner_file(path: Path) -> Bool {
  if io.stat(path)?.kind is not some(:file) { return false }  // To read a pipe would wait.

  text = io.read(path).utf8_lossy()
  scanner.has_header(text) catch csv.ParseError(_) { false }
}

fn run(options: Options) -> u8 {
  claim if options.dry_run { shop.Shop.post never called }

  name = Name.of(options.name.trim()) else fail bad_input("--name can't be blank")
  store = shop.configured() catch e { fail bad_input("{e}") }
  check_sheet_overwrites_no_data(options)
  combined = read_tally(options)
  skus = combined.skus()
  counts = skus.filter_map(sku => combined.count_of(sku))

  policy = Policy { stocktake: name, margin: options.margin }
  var outcomes = posting.survey(store, counts, policy, options.batch) catch e {
    fail Stop { exit_code: 3, message: "can't read the shop's books, so nothing was posted: {e}" }
  }

  if not options.dry_run {
    // The report still has to say what landed. What didn't is unconfirmed, which sets the exit
    // code.
    posting.post_all(store, edit outcomes, policy, options.batch) catch e {
      Log.line("stocktake: posting stopped, and it's safe to run this again: {e}")
    }
  }

  // The sheet comes first, so that it's written even if nobody reads the whole report.
  var exit_code = report.exit_code(outcomes)
  io.save(options.sheet.path(), recount_sheet.text(outcomes, options.large)) catch e {
    exit_code = io.report(3, "stocktake: can't write the recount sheet: {e}")
  }

  io.write_stdout(report.text(outcomes, combined.missing_zones, skus.size - counts.size)) catch e {
    return io.report(3, "stocktake: the report was lost: {e}")
  }

  exit_code
}

fn main() -> u8 {
  options = cli.read<Options>("stocktake") catch e { return cli.report(e) }
  run(options) catch stop { io.report(stop.exit_code, "stocktake: {stop.message}") }
}
