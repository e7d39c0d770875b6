# Notes

## Rules that must always hold
1. If my line is repaired, it ends with exactly what's paid for on the day judged, with my family's allowances, plus the kept features that it already had.
2. Nothing is switched on before its prerequisite, while something that it excludes is on, or beside a stray feature that excludes it by README.md's rule.
3. A feature that's kept, or that any of my bundles pays for on the day judged, is never switched off, even for a moment.
4. What's already right on my line is left alone.
5. My old service stays up until the new one is on, unless an exclusion forces it, or something that it relies on, off first.
6. If my purchases contradict each other, a person looks at my line. No step touches it while it's held, suspended or waiting.
7. My line is never called right, or repaired, while a feature that one of my active bundles excludes stays on.
8. No step is ever for a line whose name has a character outside printable ASCII.
9. A wrong option or input, such as an export that doesn't have the row count that I gave, stops the run and leaves every file as it was.

## Other rules
The owner has decided these:
- A bundle that's billed twice is two purchases, so its allowances count twice.
- A feature that the catalog doesn't list is stray, and is switched off unless it's kept.
- If a family's payer is held for a contradiction, the others are each judged alone, and keep the shared bundles that are billed.
- An allowance that's on with no amount is unlimited, so giving it an amount is a cut.

The rest are the program's own choices:
- A shared bundle that has ended counts as ended for every line that has been in its family. For a line that has left the family, so do the active ones.
- An ended bundle that's no longer in the catalog is ignored.
- A line that's held for being in two families still shares its bundles, each with the family on its row.
- A missing feature waits for its indirect prerequisites even if the feature between them is already on.
- One unbought feature can rely on another through a kept one.
- Unbought features that rely on each other go off in the order of their names.
- An allowance of 0 is a feature that's on.
- A change of pool is a cut only if the amount falls.
- The network may repeat a row, but two different settings for a line's feature stop the run.
- CSV columns may come in any order. Other columns, and spaces and tabs around a cell, are ignored, even around a line's name.
- A heading is a column's only if it's exactly that name, apart from spaces and tabs around it. So `ends` with a line break after it is misspelled, and `Step` isn't a repair list's column.
- A needed column or a date column that's there twice stops the run, even if one of the two has a line break or a form feed around it.
- If both date headings are misspelled, the message gives the one for `starts`.
- A kept name may be repeated. Any Unicode space pads it, and a line separator, a mark that changes the direction of text or a byte that isn't UTF-8 counts as a control character.
- The message about a wrong row count gives its numbers without commas, as the option takes them.
- A message about a row that spans several lines of the file gives the first of them.
- Dates run from 0000-01-01 to 9999-12-31. A row that ends on the last of those changes on a day that's reported as 10000-01-01.
- An upcoming bundle that isn't in the catalog makes no step early, but its own line still waits for it.
- Lines are reported in the order of their names.
- The repair list is written for programs, so its cells aren't guarded against a spreadsheet's formulas.
