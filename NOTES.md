# Notes

## Open questions
None.

## Rules that must always hold
1. If my line is repaired, it ends with exactly what's paid for on the day judged, with my family's allowances, plus the kept features that it already had.
2. Nothing is switched on before its prerequisite, while something that it excludes is on, or beside a stray feature that excludes it by README.md's rule.
3. A feature that's paid for on the day judged, by any of my bundles, is never switched off, even for a moment.
4. What's already right on my line is left alone.
5. If my purchases contradict each other, a person looks at my line, and no repair touches it.
6. My old service stays up until the new one is on, unless an exclusion forces it, or something that it relies on, off first.
7. If I give an export's row count and the file has any other number of rows, no repair list is written.
8. Giving the right counts changes nothing in the report, the list or the exit code.
9. No step is ever for a line whose name has a character outside printable ASCII.
10. No step touches my line while it's suspended or waiting.
11. With no dates and no suspended rows, the report, the list and the exit code are the same on any day, and with any `--settle`.
12. No step ever switches off a feature that I asked to keep.
13. Without `--keep`, nothing is kept, and no line is held for a kept feature.
14. My line is never called right, or repaired, while a feature that one of my active bundles excludes stays on.
15. A run that stops for a wrong option or input leaves every file as it was.

## Other rules
The owner has decided these:
- A line that billing has never heard of is held, since a billing export that was cut short would otherwise disconnect paying customers. A line whose subscriptions have all ended is switched off, apart from its kept features.
- "Excludes" is a sales rule, and also means that the network can't run both. The old feature goes off just before the new one comes on, so there's a short gap in it and in what relied on it.
- A bundle that's billed twice is two purchases, so its allowances count twice.
- Billing manages all of the network's features but those that `--keep` names. Any other that the catalog doesn't list is stray, and is switched off.
- A kept feature that's on and isn't paid for stays as it is, with its amount and pool, and gets no step. If one of the line's active bundles excludes it, the line is held, unless it's suspended or has a change that's near. Otherwise a line with nothing else wrong is right, and doesn't wait.
- A kept feature in the way of one that's paid for and off holds the line, even by an ended bundle's exclusion.
- What a kept feature relies on isn't kept with it.
- Keeping isn't buying: it switches nothing on, meets no requirement and lifts no hold. A kept feature that's paid for is switched on or adjusted like any other.
- A kept name is matched exactly, may be repeated and needn't be known anywhere unless it has a comma. One that no feature could have stops the run.
- If a family's payer is held for a contradiction, the others are each judged alone, and keep the shared bundles that are billed.
- A row's status is `active`, `suspended` or `ended`, and any other stops the run.
- The day judged comes only from `--as-of`, and never from the clock.
- A feature that two active bundles grant waits for the requirements of both, and a circle holds the line.
- A `suspended` row that has ended or hasn't started doesn't suspend its line.
- `--settle 0` needs `--as-of` too.
- A suspended line is held if its missing features require each other, though it would get no steps anyway.
- A required allowance only has to be on.
- An allowance that's on with no amount is unlimited, so giving it an amount is a cut.

The rest are the program's own choices:
- A difference is a half-finished plan change if the customer lacks something that's paid for, or if an ended bundle granted the feature. Any other is early or stray.
- For a line that has left a family, that family's shared bundles count as ended.
- An ended bundle's exclusions affect the order of the steps, and hold a line only if they put a kept feature in a missing one's way.
- An ended bundle that's no longer in the catalog is ignored.
- A line that's held for being in two families still shares its bundles, each with the family on its row.
- A missing feature waits for its indirect prerequisites even if the feature between them is already on.
- A leftover relies on what its ended bundles require. A stray feature relies on what any bundle in the catalog that grants it requires, so it may go off early with a feature that it never needed.
- An unbought feature relies on another indirectly only through features that are on and unbought too, whether or not they're kept.
- Unbought features that rely on each other go off in the order of their names.
- An allowance of 0 is a feature that's on.
- A change of pool is a cut only if the amount falls.
- The network may repeat a row, but two different settings for a line's feature stop the run.
- CSV columns may come in any order. Other columns, and spaces and tabs around a cell, are ignored, even around a line's name. A needed column or a date column that's there twice stops the run.
- A heading is a column's only if it's exactly that name, apart from spaces and tabs around it. So `ends` with a line break after it is misspelled, and `Step` isn't a repair list's column.
- If both date headings are misspelled, the message gives the one for `starts`.
- A kept name is refused by the rule for a feature's name in the files. So any Unicode space pads it, and a line separator, a mark that changes the direction of text or a byte that isn't UTF-8 counts as a control character.
- The message about a wrong row count gives its numbers without commas, as the option takes them.
- A message about a row that spans several lines of the file gives the first of them.
- Dates run from 0000-01-01 to 9999-12-31. A row that ends on the last of those changes on a day that's reported as 10000-01-01.
- Date columns that are all blank don't need `--as-of`.
- An upcoming bundle that isn't in the catalog makes no step early, but its own line still waits for it.
- Lines are reported in the order of their names, and those that are right are only counted.
- The repair list is written for programs, so its cells aren't guarded against a spreadsheet's formulas.
