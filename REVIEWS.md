# Reviews

## 2027-01-08, after `--keep` (at 4e55419)
**No bug found.**

### Tried, on the built program
- The 29 given cases, for their reports and exit codes.
- 3,000 random worlds (119,000 lines) with families, dates, suspensions, `--settle` and `--keep`, against a new model written from README.md. Every line's outcome and final settings agreed, and nothing came on too soon.
- Options that are empty, repeated, padded or lack a value. Byte order marks, bare CRs, odd quoting, short and long rows, joined exports, huge amounts and repeated JSON keys.
- Inputs through pipes. The list saved through a link, to a pipe, over an input and where it can't be written.
- A million lines with `--keep` (20 s, 2 GB). 1,000 plans that exclude each other, a family of 50,000 with 200 shared bundles, and a line with 2,000 add-ons or 100,000 strays each took under 8 s.

### For the owner to decide
Each follows README.md or NOTES.md, but could hurt a customer. All were seen with the example's catalog, and exit with 0 unless it says otherwise.

1. **A date column under another heading is ignored.** Billing is `line,family,bundle,status,starts,Ends` and `1,,basic,ended,2026-01-01,2027-01-31`. With `--as-of 2027-01-08` and both counts right, the line is switched off, though it's paid to the month's end. `end`, or `ends` with a no-break space after it, does the same. Should a heading that's so close stop the run?
2. **A kept name that matches nothing gives no warning.** `--keep emergency_calls,voicemail` switches both off. A name with a space or a CR after it, as from a list saved on Windows, keeps nothing either. The ticket allows unknown names, but no feature's name can be padded, so those at least could be refused.
3. **What a kept feature relies on goes off** (NOTES.md, question 2). With `plus` ended, `--keep roaming` leaves `roaming` on and switches `data` off. So a goodwill month may stop working, and the report doesn't say so.
4. **A bundle that the line never had can hold it for a kept feature** (NOTES.md, question 1). Add a bundle that grants `emergency_calls` and excludes `data`. With `--keep emergency_calls`, a `basic` line that has `emergency_calls` on and lacks `data` is held (exit 1), and stays without data. One that has both on is right. The hold rests on the guess about where a stray came from, and would hit every such line.
5. **Keeping doesn't protect a goodwill amount.** A `basic` line has `data_gb` at 12. With `--keep data_gb` it's still cut to 2, as the ticket says of a feature that's paid for.
6. **Some damage to billing still switches paying lines off.**
   - Without `--billing-rows`: a cut that leaves only a line's ended rows.
   - Even with it: a cut just after the last row's last comma, which blanks `ends` on a cancelled row that's still paid for.
   - A family's name that's blank on a member's row, or is `Müller` with its `ü` encoded the other way. That member loses `family_gb` as stray.
7. **A line doesn't wait for the bundles of a family that it has left.** With `--settle 3`, a former member loses `family_gb` on the very day that the family's bundle lapses.
8. **A new feature can come on beside one that excludes it.** Add `old_hd`, which grants `volte` and excludes nothing. If that has ended and `classic_voice` is bought, `voice_3g` comes on before `volte` goes off, though `hd_voice` shows that the network can't run both.
9. **A new feature can come on while the allowance that it requires is still 0,** since the raise comes later.

## 2027-01-08, a second look (at 89ef2d0)
**No bug found.** The nine gaps above aren't repeated here.

### Tried, on the built program
- 1,500 worlds with random catalogs (60,000 lines, 91,000 steps), and commas and quotes in the names. Each step's words, amounts, bundles and start date matched a model, and the report matched the list.
- The same worlds with rows, columns and catalog keys shuffled. Outcomes and steps were the same, apart from the order among adjustments.
- The same worlds with each line's repair stopped part way. A second run gave exactly the steps that were left, and once those were applied a third gave none.
- Other spellings of statuses, amounts and dates. Notes that look like rows, Latin-1, and Persian, Japanese and emoji family names. Catalogs with nulls, fractions, the largest amounts or deep nesting. `--keep` just before another option.
- The list fed back as an input, or saved over one by a hard link or a redirection. A closed or full standard output, and billing replaced during a run. A signal or a size limit during the save left the old list whole, though a signal leaves a hidden `.saving~` file beside it.
- 5,000 lines that each lack 200 features (11 s), and a family of 50,000 with 1,000 ended shared bundles (13 s). 10,000 plans of 100 features, 2,000 extra columns, a line with 100,000 former families and a circle of 500 leftovers each took under 5 s.

### For the owner to decide
All were seen with the example's catalog, and exit with 0 unless it says otherwise.

10. **Of two billing exports, only the last is read, with no warning.** `plans.csv` has `1,,basic,active`, and `addons.csv` has `1,,classic_voice,active`. With `--billing plans.csv --billing-rows 1 --billing addons.csv --billing-rows 1`, the line's `sms`, `data` and `data_gb` go off as stray. Many commands take an option's last value, but here `--keep` adds up. Should any other repeated option stop the run?
11. **A repair list passes for a network export,** since it has all four columns. Swap the two paths, as in `--network repairs.csv --repairs network.csv`, and the real export is overwritten by a wrong list. For the example that has 17 steps in place of 8, and the usual exit 1. Only `--network-rows` stops it.
12. **`--keep` silently beats a bar that the customer bought.** Add `no_roaming`, which only excludes `roaming`. With `--keep roaming`, a line that has bought it and has `roaming` on counts as right. So does a `no_data` line with `data_bar` and a kept `data` both on, though the network can't run both. The ticket asks for silence, but the customer's option doesn't work, and nobody is told.
13. **A word for "no family" is a family.** If the export writes `NULL` or `\N` for a blank, all such lines are one family. With `NULL`, one `family_20` row gives every one of them `family_gb` in pool `NULL`, where a blank would hold its buyer. One unknown bundle holds them all (exit 1).
14. **A line can wait for ever.** A renewal counts as a change, though what's paid for stays the same. With a `basic` row for each month of 2027 and nothing on, `--settle 16` makes the line wait on all 365 days, and `--settle 15` on 347.
15. **A family's pool can be left with two totals.** One of two `family_20` rows has ended, and a member's own `basic` is suspended. The payer is cut from 40 to 20, and that member's row stays at 40, which the report doesn't say.
16. **A family's name reaches the list as a formula** (NOTES.md's last rule). The family `=1+1` is written so in `pool`. That matters if customers choose the names, and staff open the list in a spreadsheet.
17. **NOTES.md and README.md disagree about one hold.** NOTES.md says that an ended bundle's exclusions "never hold a line". With `no_data` ended, `basic` active, only `data_bar` on and `--keep data_bar`, the line is held (exit 1). README.md and NOTES.md's question 1 call for that hold, so the sentence looks out of date, rather than the program wrong.
