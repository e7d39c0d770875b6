# Reviews

## 2027-01-08, after `--keep` (at 4e55419)
**No bug found.**

### Tried, on the built program
- The 29 given cases, for their reports and exit codes.
- 3,000 random worlds (119,000 lines) with families, dates, suspensions, `--settle` and `--keep`, against a new model written from README.md. Every line's outcome and final settings agreed, and nothing came on too soon.
- Options that are empty, repeated, padded or lack a value. Byte order marks, bare CRs, odd quoting, short and long rows, joined exports, huge amounts and repeated JSON keys.
- Inputs through pipes. The list saved through a link, to a pipe, over an input and where it can't be written.
- A million lines with `--keep` (20 s, 2 GB). 1,000 plans that exclude each other, a family of 50,000 with 200 shared bundles, and a line with 2,000 add-ons or 100,000 strays each took under 8 s.

### For the owner to decide
Each follows README.md or NOTES.md, but could hurt a customer. All were seen with the example's catalog, and exit with 0 unless it says otherwise.

1. **A date column under another heading is ignored.** Billing is `line,family,bundle,status,starts,Ends` and `1,,basic,ended,2026-01-01,2027-01-31`. With `--as-of 2027-01-08` and both counts right, the line is switched off, though it's paid to the month's end. `end`, or `ends` with a no-break space after it, does the same. Should a heading that's so close stop the run?
2. **A kept name that matches nothing gives no warning.** `--keep emergency_calls,voicemail` switches both off. A name with a space or a CR after it, as from a list saved on Windows, keeps nothing either. The ticket allows unknown names, but no feature's name can be padded, so those at least could be refused.
3. **What a kept feature relies on goes off** (NOTES.md, question 2). With `plus` ended, `--keep roaming` leaves `roaming` on and switches `data` off. So a goodwill month may stop working, and the report doesn't say so.
4. **A bundle that the line never had can hold it for a kept feature** (NOTES.md, question 1). Add a bundle that grants `emergency_calls` and excludes `data`. With `--keep emergency_calls`, a `basic` line that has `emergency_calls` on and lacks `data` is held (exit 1), and stays without data. One that has both on is right. The hold rests on the guess about where a stray came from, and would hit every such line.
5. **Keeping doesn't protect a goodwill amount.** A `basic` line has `data_gb` at 12. With `--keep data_gb` it's still cut to 2, as the ticket says of a feature that's paid for.
6. **Some damage to billing still switches paying lines off.**
   - Without `--billing-rows`: a cut that leaves only a line's ended rows.
   - Even with it: a cut just after the last row's last comma, which blanks `ends` on a cancelled row that's still paid for.
   - A family's name that's blank on a member's row, or is `Müller` with its `ü` encoded the other way. That member loses `family_gb` as stray.
7. **A line doesn't wait for the bundles of a family that it has left.** With `--settle 3`, a former member loses `family_gb` on the very day that the family's bundle lapses.
8. **A new feature can come on beside one that excludes it.** Add `old_hd`, which grants `volte` and excludes nothing. If that has ended and `classic_voice` is bought, `voice_3g` comes on before `volte` goes off, though `hd_voice` shows that the network can't run both.
9. **A new feature can come on while the allowance that it requires is still 0,** since the raise comes later.
