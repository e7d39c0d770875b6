# linecheck

Compares what phone customers have bought with what the network has switched on. It explains each difference, and writes a repair list in an order that keeps working services up. It doesn't touch the network itself.

    stet release -o out/linecheck
    out/linecheck --catalog example/catalog.json --billing example/billing.csv \
      --network example/network.csv --repairs repairs.csv \
      --billing-rows 13 --network-rows 20

That saves [this repair list](example/repairs.csv), and prints:

    555-0101: to repair
      1. switch on hotspot (half-finished plan change: bought with plus)
      2. switch off voice_3g (half-finished plan change: left over from classic_voice)
      3. switch on volte (half-finished plan change: bought with hd_voice)
      4. switch on wifi_calling (half-finished plan change: bought with wifi_calls)
      5. adjust data_gb from 2 to 10 (half-finished plan change: bought with plus, and formerly with basic)
    555-0103: to repair
      6. switch on family_gb at 20 in pool lee (half-finished plan change: bought with family_20)
      7. switch off roaming (stray: no purchase grants it)
    555-0104: to repair
      8. switch off hotspot (half-finished plan change: left over from plus)
    555-0105: held for a person
      no_data excludes data, which basic grants
    5 lines: 1 right, 3 to repair in 8 steps, 1 held

Only `--keep` may be repeated. Any other option that takes a value stops the run with code 2 if it's given twice, even with the same value, so billing has to come as one export.

| Exit code | Meaning |
|-|-|
| 0 | The list is saved, and no line is held. Some may be suspended or waiting. |
| 1 | The list is saved, and some lines are held for a person. |
| 2 | An option or an input is wrong, and there's no report. Any earlier list is left as it was, so don't apply it again. |
| 3 | The list or the report couldn't be written, and the message says which. If it was the list, any earlier one is still there, so don't apply it again. |
| 141 | The list is saved, but the report's reader stopped early, as `head` does. Some lines may be held. |

## Inputs
All are UTF-8, and [example/](example) has one of each. Names are matched exactly, so both exports must spell a number the same way. The exports have to be complete, since a missing subscription looks like a stray feature.

**The catalog** is JSON. `features` makes each feature a `switch`, an `allowance` (a whole number that a line has to itself) or a `pool` (one that a family draws on together). Each of the `bundles` may have:

| Key | Meaning |
|-|-|
| `grants` | The switches that it gives. |
| `allowances` | The amounts that it gives. They add up across a line's purchases. |
| `requires` | Features that the line must also have bought. They come on before this bundle's features. It may grant some of them itself, and those come on before its other features. They don't wait for each other, but do wait for the rest of what it requires. |
| `excludes` | Features that the line mustn't have. |
| `shared` | If `true`, the whole bundle applies to every line of the family, with its requirements and exclusions. |

**Billing** is CSV with `line,family,bundle,status`, and a row for each subscription. It may also have [dates](#dates-and-suspensions). The status is `active`, `suspended` or `ended`. A line is in the family that its active rows name, if any. Ended rows grant nothing, but tell a half-finished plan change from a stray feature.

**The network** is CSV with `line,feature,amount,pool`, and a row for each feature that's on. A switch leaves the last two blank. For a pool, each member's row has the pool's total and the family's name. If it has all of the columns `step`, `action` and `cause`, even with no rows, it looks like a repair list, and the run stops with code 2.

### Damaged exports
**Give both row counts on every run,** with `--billing-rows N` and `--network-rows N`. Each is optional. Take N from the system that wrote the export, since counting the file proves nothing. If the file has fewer rows or more, the run stops with code 2:

    linecheck: billing.csv: expected 2 rows, found 1

Every row after the heading counts once, whatever its state, and even if it's a repeat or a quoted cell has a line break. Empty lines don't count.

A line's name, in either export, may hold only the ASCII characters from space to `~`. Any other, such as a zero-width space, could make one line look like two, so it stops the run with code 2:

    linecheck: billing.csv: line 3: a line's name has U+200B, which isn't printable ASCII

Some damage still gets through:
- Without a count, a cut between rows goes unseen. A paying customer's line is switched off if only its ended rows are left.
- A count can't see a cut inside the last row's last cell.
- Names of families, bundles and features needn't be ASCII, so a lookalike family name is still another family.

## Dates and suspensions
Billing may have the columns `starts` and `ends`: the first and last paid days, as YYYY-MM-DD. A blank or missing one sets no limit. If it has any date, give the day to judge with `--as-of DATE`. The clock is never used. For [this export](example/dated_billing.csv):

    out/linecheck --catalog example/catalog.json --billing example/dated_billing.csv \
      --network example/network.csv --repairs repairs.csv \
      --billing-rows 12 --network-rows 20 --as-of 2027-01-08 --settle 2

it prints:

    555-0102: suspended
      still on: data, data_gb, sms
    555-0103: waiting for a change on 2027-01-08
    555-0104: to repair
      1. switch off hotspot (early: plus starts on 2027-02-01)
    555-0105: to repair
      2. switch off sms (half-finished plan change: left over from basic)
    5 lines: 1 right, 2 to repair in 2 steps, 0 held, 1 suspended, 1 waiting

Line 555-0101 is right, since its cancelled `travel` is paid to the month's end. The first of these that fits gives a row's state on the day:

| State | When |
|-|-|
| ended | The day is after `ends`, or the status is `ended` and there's no `ends`. |
| upcoming | The day is before `starts`. |
| suspended | The status is `suspended`. |
| active | Otherwise. |

Outside this section, "active" and "ended" mean these states, and a suspended row counts as active. An upcoming row is billing's record of its line, but grants nothing, puts the line in no family, holds no line and doesn't affect the order of steps.

A line's rows are its own, and those of the shared bundles that name its family on that day.

- **Early.** A step that would be stray has the cause `early`, in the list too, if one of the line's upcoming rows grants its feature. The report names the bundle that starts soonest, and on a tie the first by name. For the order of steps, the feature is still stray.
- **Suspended.** Another team bars these lines, so a line with a suspended row gets no steps, and is always reported. `still on` lists the features that are on, and that its suspended rows grant and its active ones don't.
- **Waiting.** A row in any state changes on `starts`, and on the day after `ends`. With `--settle DAYS`, a line that would get steps gets none if one of its rows changes fewer than DAYS days before or after the day judged. The report gives the latest such change. DAYS is from 0 to 365, and is 0 if it's not given.

Held comes before suspended, and suspended before waiting. The one exception is a hold for a [kept feature](#kept-features), which comes last.

The run stops with code 2 for a date that isn't a real day in that form, `ends` before `starts`, a date column that's there twice, a wrong DAYS, or a date or `--settle` without `--as-of`.

It also stops, with or without `--as-of`, if billing has no `ends` column and a heading's letters A to Z spell `end`, `ends` or `enddate`, in either case. The same goes for `starts`, with `start`, `starts` and `startdate`:

    linecheck: billing.csv: the heading "End Date" should be "ends"

**Any other heading is ignored.** So dates under `expires` or `valid_to` set no limit, and a cancelled line that's still paid for is switched off.

## Kept features
Some features are set by other teams, and never billed. Give `--keep FEATURE` once for each, and no step switches it off, on any line. For the first example's files:

    out/linecheck --catalog example/catalog.json --billing example/billing.csv \
      --network example/network.csv --repairs repairs.csv \
      --billing-rows 13 --network-rows 20 --keep roaming --keep voice_3g

it prints:

    555-0101: held for a person
      volte can't come on beside what's kept: voice_3g
    555-0103: to repair
      1. switch on family_gb at 20 in pool lee (half-finished plan change: bought with family_20)
    555-0104: to repair
      2. switch off hotspot (half-finished plan change: left over from plus)
    555-0105: held for a person
      no_data excludes data, which basic grants
    5 lines: 1 right, 2 to repair in 2 steps, 2 held

Line 555-0103 now keeps its unpaid `roaming`. Line 555-0101 is held, since it has bought `hd_voice`, which excludes `voice_3g`.

- A kept feature that's on and isn't paid for stays as it is, with its amount and pool. It gets no step, and isn't reported. A line with nothing else wrong is right, and doesn't wait. The two holds below are the exceptions.
- Keeping isn't buying. A kept feature comes on or is adjusted only if it's paid for. It meets no bundle's requirement, lifts no hold and doesn't change `still on`.
- **If a kept feature is [in the way](#the-repair-list) of one that's paid for and off, the line is held,** and the report names both.
- **If one of a line's active bundles excludes a kept feature that's on, the line is held,** since the customer's bar doesn't work. Shared bundles count, and ended and upcoming ones don't. The report gives each such bundle and feature once, as in `no_roaming excludes roaming, which is kept`, unless the line is held for another reason.
- Both holds come last. A suspended line is still reported as suspended, and one with a change that's near enough for `--settle` waits.
- **What a kept feature relies on isn't kept with it.** If a line's plans have all ended, `--keep roaming` leaves `roaming` on while `data` goes off. Keep both if you need both.

The name is matched exactly, and needn't be in the catalog or on any line, so a misspelled one keeps nothing. But the run stops with code 2 for a name that:
- no feature could have, as it's blank or padded, or holds a control character such as a carriage return
- has a comma, unless the catalog or the network's export has a feature of exactly that name.

## The repair list
Apply each line's steps in order, and stop that line if one fails. `on` and `adjust` give the new setting, and `adjust` changes it in place. A step's cause is `plan_change`, `early` or `stray`.

1. Missing features come on, each after its prerequisites. Those are what every active bundle that grants it requires. An allowance only has to be on, and may not have been adjusted yet.
2. Allowances are adjusted, with raises before cuts.
3. Features that aren't bought or kept go off, each before those that it relies on.

An unbought feature that's in a new one's way goes off just before the new one comes on, and the unbought features that rely on it go off first, apart from kept ones. That waits until nothing else can come on freely. It's in the way if:
- one of the line's active or ended bundles grants either of the two, and excludes the other
- or it's stray, as none of those bundles grants it, and any bundle in the catalog grants it and excludes the new feature. It's still explained as stray or early, and this never holds a line unless the feature is kept.

Nobody can know which bundle a stray feature came from, so that second rule is a guess. The feature goes off early even if it really came from a bundle with no such exclusion. And the rule goes no further: a bundle that's neither active nor ended for the line doesn't count merely because it grants the new feature, or for a leftover that an ended bundle grants. In those cases the new feature comes on while the old one is still on.

A line is held, and gets no steps, if:
- one of its bundles excludes what another grants, or requires what none grants
- its missing features require each other, so that none can come first
- billing has no record of it, or has it in two families
- it or a member of its family pays for a bundle that isn't in the catalog, or for a shared bundle on a row that names no family
- it isn't suspended or waiting, and a kept feature is in the way of a missing one
- it isn't suspended or waiting, and one of its active bundles excludes a kept feature that's on.

## What's proved, and what's tested
**Proved of the row counts** (src/main.stet and src/csv_rows.stet): if you give an export's count, no list is saved unless exactly that many rows were read from it.

**Proved of a run that stops** (src/main.stet): no file is written until both exports have been read without a mistake, and the kept names have passed their check. Spotting each mistake is only tested.

**Checked as each row is read:** a line's name is printable ASCII. The repair list's rows have a type that takes no other name (src/names.stet).

**Proved of one row's status and dates** (src/term.stet):
- Its state is the one in the table above. So it's active or suspended on exactly its paid days, and without dates the day makes no difference.
- A change is found exactly when one is fewer than DAYS days away, and it's the latest of those.

The other proofs are about what's decided for one line: its steps and their causes, or that it's held, suspended or waiting. Reading the inputs and writing the results are only tested. The proofs also take the inputs at their word, so a missing row, a date column under an unrelated heading or a misspelled `--keep` name can still switch off something that should stay on.

**Proved of what a line has bought** (src/billing.stet, by the rules in src/subscription.stet):
- It has its own active subscriptions and the shared ones of its family, and no others. Each row counts once, whoever pays.
- Its ended bundles are exactly its own, the shared ones that have ended in any family that it has been in, and the shared ones of a family that it has left. Those that the catalog no longer lists are left out.

**Proved of the holds** (src/audit.stet and src/decision.stet):
- A line is held exactly when one of [the six reasons](#the-repair-list) applies, and then it has no steps.

**Proved of suspended and waiting lines** (src/audit.stet):
- A line gets no steps if any of its rows is suspended, or changes fewer than DAYS days from the day judged.
- Unless it's held, it's suspended exactly when one of its rows is, and `still on` has exactly the features that are on and that only its suspended rows pay for.
- It waits only if it would otherwise get steps or be held for a kept feature. The change that it waits for is the latest near one, among its own rows and its family's shared ones.

**Proved of a line that's right or to repair** (src/audit.stet and src/decision.stet, by the rules in src/rules.stet):
- It ends with exactly the features that billing's rows pay for, with the right amounts and pool, plus the other kept features that it had, as they were.
- Nothing stays on that one of its active bundles excludes.
- A kept feature is never switched off, and gets a step only if it's paid for. It may still stop working, if something that it needs goes off.
- No step switches off a feature that's paid for, or touches one that's already right.
- Each step finds its feature as it expects, and takes it straight to its final setting.
- No step switches a feature on before its prerequisites, however indirect, or while an unbought feature is [in its way](#the-repair-list).
- An old feature stays on until all that's bought is on and adjusted, unless it's in a new one's way or relies on a feature that is. Then it goes off just before the new one comes on, once no missing feature can come on freely.
- Allowances are adjusted after all the new features are on, with raises before cuts.
- A step is put down to a plan change exactly when it gives the line something that it has paid for and lacks, or an ended bundle granted its feature (src/explanation.stet). Any other step is early exactly when one of the line's upcoming rows grants its feature.

**Checked on every run** (src/surplus.stet): a feature goes off only after those that rely on it, unless those are kept or they rely on each other. It's proved that the steps keep this rule if the check passes. If it ever failed, the command would stop with code 101 and save nothing.

In these rules about order, a leftover *relies on* what the ended bundles that granted it require. A stray feature relies on what any bundle that grants it requires. A chain counts only while every feature in it is on and unbought. So if `volte` is already off, `data` may go off before `wifi_calling`.

**Only tested:**
- reading the three files, and refusing a catalog that makes no sense, or a repair list in an input's place
- reading and refusing dates and their headings, and judging every row by the `--as-of` and `--settle` that were given
- reading `--keep`, refusing the names that stop the run, and passing the names on for every line
- refusing an option that's given twice
- what counts as a row, and that the right counts change nothing
- the messages about a wrong count or a character in a name, and that no report is printed with them
- going through every line, and writing its steps into the report and the repair list, with the totals and the exit code
- the words that explain a step, a hold or a wait, and the names and dates in them, such as which bundle starts soonest
- the order among steps that the rules above leave open, such as for features that rely on each other
- saving the list whole or not at all
- that it stays quick with a catalog of 10,000 bundles, a line with 500 add-ons, a family with 50,000 shared rows, or 10,000 kept names
- that the command finishes without a crash, since the proofs only cover runs that do.

One test makes up small worlds, applies the written list, and compares each step, each cause and the report with a separate model. Another does so with kept features, and checks that a line that isn't held gets the same steps as without `--keep`, less those that switch a kept feature off.

Everything is kept in memory. A million lines that needed eight steps each took about 20 seconds and 2.3 GB.
