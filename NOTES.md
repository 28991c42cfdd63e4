# Notes

## Open questions
SPEC.md is a short brief, so these were decided without the owner.

1. **Is a large discrepancy posted before it's recounted?** Yes. It's posted and put on the recount
   sheet, and the recount then posts the difference. A mistyped count is in the books until then.
2. **Is a product that sold between the counts of two zones posted?** No. Nobody knows which shelf
   the sale came from, so any adjustment might erase it or subtract it twice. It waits for a recount.
3. **What's large?** Ten units or more, over or short, unless `--large` says otherwise. Prices and
   percentages play no part.
4. **What are the scanners' files and the shop's API?** The brief names neither, so README.md defines
   them. A real shop may need an adapter. It has to apply each adjustment id at most once.
5. **Are there goods sold by weight?** "Whole-unit" is taken to mean that every quantity is a whole
   number. A fraction is refused, and never rounded.
6. **Do the scanners' and the tills' clocks agree?** They're taken to, and goods are taken to leave
   the shelf when they're paid for, unless `--margin` gives some slack.
7. **Can the shop keep an adjustment's `revisions`?** It's taken to (README.md, "The shop's API").
   Without them, a run that lacks one zone's recount can't be told from a recount that's uploaded
   late, and undoes it.
8. **What if staff correct a product while a run is posting?** If that's after the run last read its
   books, both adjustments land, and the loss is taken off twice. The run exits with 0, and the next
   one puts the product on the sheet. That time includes all the earlier batches, and any wait after
   a 429. To close the gap, the shop would have to refuse an adjustment if there's been another since
   the books were read.
9. **Should any sale during the stocktake hold a product that isn't in the plan?** Only one from its
   first scan to its last does. If it sold out of another zone before the crew got there, and after
   that last scan, the sale is subtracted twice. The same goes for stock outside a product's planned
   zones. To be safe, such a product would have to be recounted in every zone.
10. **Should an absurd time be refused?** It isn't. A scanner whose clock was reset to 1970 has its
    counts posted as if they were made then, unless someone else has adjusted the product since. A
    `--margin` of thousands of years asks for a `since` that a shop may not be able to read, and the
    run then exits with 3. The alternative is a limit on how long a stocktake may take.

## Rules that must always hold
1. A sale made after the count is never erased or subtracted twice.
2. No product is adjusted until all its zones are in.
3. A later recount posts exactly the whole-unit difference from what was already applied.
4. No adjustment lands twice, whatever is lost, retried or run again, and only those that didn't land
   are resent.
5. A recount replaces the count before it, and a run that lacks it doesn't undo it. A file that's
   uploaded twice counts once.
6. Large discrepancies, and products that sold between the counts of two zones, go on the recount
   sheet.

## Other rules
- A product's count runs from its first scan to its last, in any zone, with both ends included. Where
  it wasn't scanned, it covers that zone's whole visit. A sale or a delivery in that time holds the
  product for a recount, even if it has just one zone.
- So does anyone else's adjustment since the count began, which may have corrected the same loss.
- A product that's held keeps any adjustment that it already had.
- A discrepancy is on the sheet while it's large, until every zone has been recounted and the last two
  counts agree exactly, allowing for what was sold and delivered between them. A product that's
  waiting, or whose later count is missing from the files, isn't on it.
- The sheet lists all of a product's zones and no quantities. Each run that reads the books replaces it.
  A run is refused if `--sheet` names an input, or any other file with a scanner's columns.
- Stock that's found outside a product's planned zones is added to its count. A product that isn't in
  the plan waits for every zone. One that's neither planned nor scanned is left alone.
- A recount doesn't bring a zone in. Of several recounts, the latest wins.
- A visit that's still open where its file ends is left out, with a warning. If its zone isn't in, the
  products that it has scanned wait for that zone.
- The whole run is refused for a file that's empty or lacks a column, a bad row, a zone that isn't in
  the plan, two different first counts of a zone, a recount that began before its zone's first count
  closed, or two different recounts at one instant.
- A recount, or a find outside the planned zones, is posted once even if its difference is 0, so that
  an earlier request that's still on its way can't undo it. A first count that matches posts nothing.
- A batch is tried five times, and the books are read again before each resend. A rejected adjustment
  isn't resent until the next run. If a whole request is refused or keeps failing, posting stops.
  Within a try, a request that the shop turns away unread, as with a 429, is repeated as it is.
- Names are compared exactly, after spaces around them are dropped.
- A scan's quantity is 0 to 4,294,967,295, and the shop's numbers are within a trillion of 0. A reply
  may be up to 256 MiB, and a smaller `--batch` gives smaller replies.
