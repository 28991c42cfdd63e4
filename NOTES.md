# Notes

## Open questions
SPEC.md is a short brief, so these were decided without the owner.

1. **Is a large discrepancy posted before it's recounted?** Yes. It's posted and put on the recount
   sheet, and the recount then posts the difference. A mistyped count is in the books until then.
2. **Is a product that sold between the counts of two zones posted?** No. Nobody knows which shelf
   the sale came from, so any adjustment might erase it or subtract it twice. It waits for a recount.
3. **What's large?** Ten units or more, over or short, unless `--large` says otherwise. Prices and
   percentages play no part.
4. **What are the scanners' files and the shop's API?** The brief names neither, so README.md defines
   them. A real shop may need an adapter. It has to apply each adjustment id at most once.
5. **Are there goods sold by weight?** "Whole-unit" is taken to mean that every quantity is a whole
   number. A fraction is refused, and never rounded.

## Rules that must always hold
1. A sale made after the count is never erased or subtracted twice.
2. No product is adjusted until all its zones are in.
3. A later recount posts exactly the whole-unit difference from what was already applied.
4. No adjustment lands twice, whatever is lost, retried or run again, and only those that didn't land
   are resent.
5. A recount replaces the count before it, and a file that's uploaded twice counts once.
6. Large discrepancies, and products that sold between the counts of two zones, go on the recount
   sheet.
