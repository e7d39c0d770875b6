# linecheck

A phone customer pays for an option, and it doesn't work, because billing and the network disagree. linecheck finds those disagreements. It explains each one, and writes a list of repairs in an order that keeps working services up. It doesn't touch the network itself.

A *line* is one phone number. The network switches *features* on for it, such as `sms` or `roaming`. Customers buy *bundles*, which are plans or add-ons that grant features, and the lines of a *family* can share one.

## Checking your lines
linecheck reads a catalog of the bundles, an export from billing and an export from the network. [example/](example) has one of each. Run this from the project's folder:

    stet release -o out/linecheck
    out/linecheck --catalog example/catalog.json --billing example/billing.csv \
      --network example/network.csv --repairs repairs.csv \
      --billing-rows 13 --network-rows 20

The last two options say how many rows each export should have. The command saves [this repair list](example/repairs.csv) for a program to apply, and prints a report for people:

    555-0101: to repair
      1. switch on hotspot (half-finished plan change: bought with plus)
      2. switch off voice_3g (half-finished plan change: left over from classic_voice)
      3. switch on volte (half-finished plan change: bought with hd_voice)
      4. switch on wifi_calling (half-finished plan change: bought with wifi_calls)
      5. adjust data_gb from 2 to 10 (half-finished plan change: bought with plus, and formerly with basic)
    555-0103: to repair
      6. switch on family_gb at 20 in pool lee (half-finished plan change: bought with family_20)
      7. switch off roaming (stray: no purchase grants it)
    555-0104: to repair
      8. switch off hotspot (half-finished plan change: left over from plus)
    555-0105: held for a person
      no_data excludes data, which basic grants
    5 lines: 1 right, 3 to repair in 8 steps, 1 held

Each step gives its cause. It's a *half-finished plan change* if the line lacks something that's paid for, or if a bundle that has ended granted the feature. A feature or an amount that no purchase explains is *stray*.

Line 555-0105 has bought two bundles that contradict each other, so it's *held*: it gets no steps, and a person has to look at it. **That's why this example exits with 1,** though the list for the other lines is complete.

Apply each line's steps in order, and stop that line if one fails.

| Exit code | Meaning |
|-|-|
| 0 | The list is saved, and no line is held. Some may be [suspended or waiting](#lines-that-get-no-steps). |
| 1 | The list is saved, and some lines are held. |
| 2 | An option or an input is wrong, so the run stops with no report. Any earlier list is left as it was, so don't apply it again. |
| 3 | The list or the report couldn't be written, and the message says which. If it was the list, any earlier one is still there, so don't apply it again. |
| 141 | The list is saved, but the report's reader stopped early, as `head` does. Some lines may be held. |

## What's proved, and what's only tested
The proofs cover what's decided for one line, once the inputs have been read:

- A line that's right or repaired ends with exactly what it and its family's shared bundles pay for, with the right settings, plus any features that it had and that you asked to [keep](#keeping-features). Nothing stays on that one of its active bundles excludes.
- No step switches off a feature that's paid for or kept, or touches one that's already right.
- The steps come in [the order given below](#the-order-of-the-steps), and each has the right cause.
- A line is [held, suspended or waiting](#lines-that-get-no-steps) exactly when the rules say so, and then it has no steps.

It's also proved that a row's dates give it [the right state and changes](#dates), and that no list is saved until both exports have been read and have met any row counts, and the kept names have been checked. One part of the order, that a feature goes off only after those that rely on it, rests on a check that's made on every run. If that ever failed, the command would exit with 101 and save nothing.

The rest is only tested. That includes reading the options and files and spotting their mistakes, applying the options to every row and line, writing the report and the list, the exit code, saving the list whole, speed, and finishing without a crash. Some of the tests make up small catalogs and exports, and compare each step with a separate model.

## The inputs
All three are UTF-8. Names are matched exactly, so both exports must spell a number the same way. The run stops if any option but `--keep` is given twice, even with the same value, so billing has to come as one export.

**The catalog** is JSON. Its `features` make each feature a `switch`, an `allowance` (a whole number that a line has to itself) or a `pool` (one that a family draws on together). Each of its `bundles` may have these keys:

| Key | Meaning |
|-|-|
| `grants` | The switches that it gives. |
| `allowances` | The amounts that it gives. They add up across a line's purchases. |
| `requires` | Features that the line must also have bought. |
| `excludes` | Features that the line mustn't have, since the network can't run them beside the bundle's own. |
| `shared` | If `true`, the whole bundle applies to every line of the family, with its requirements and exclusions. Only a shared bundle can give a pool. |

**Billing's export** is CSV with `line,family,bundle,status`, and has a row for each subscription. The status must be `active`, `suspended` or `ended`. A suspended row is still a purchase, so the rules here count it as active, except where they tell the two apart. An ended row grants nothing. A line is in the family that its active rows name, if any, and *its rows* are its own and those of the shared bundles that name that family.

**The network's export** is CSV with `line,feature,amount,pool`, and has a row for each feature that's on. A switch leaves the last two blank. For a pool, each member's row has the pool's total and the family's name. The run stops if this file has all of the columns `step`, `action` and `cause`, since it then looks like a repair list.

A missing row of billing looks like a stray feature, so **give `--billing-rows` and `--network-rows` on every run,** though they're optional. Take each count from the system that wrote the export, since counting the file proves nothing. The run stops if the file has fewer rows or more. Every row after the heading counts once, even if it's a repeat or a quoted cell has a line break, and empty lines don't count.

The run also stops if a line's name has any character but the ASCII ones from space to `~`, since a zero-width space could make one line look like two.

## The order of the steps
In the list, a step's action is `on`, `adjust` or `off`, and its cause is `plan_change`, `early` or `stray`. The first two actions give the new setting, and `adjust` changes it in place.

1. Missing features come on, each after its prerequisites.
2. Allowances are adjusted, with raises before cuts.
3. Features that aren't bought go off, each before those that it relies on.

A feature's *prerequisites* are what every active bundle that grants it requires, and their prerequisites in turn. An allowance only has to be on, and may not have been adjusted yet. If a bundle grants some of what it requires, those features don't wait for each other, but do wait for the rest of what it requires.

An unbought feature *relies on* what the line's ended bundles that granted it require, or if it's stray, on what any bundle that grants it requires. A chain counts only while every feature in it is on and unbought. So if `volte` is already off, `data` may go off before `wifi_calling`. Features that rely on each other have no right order.

An unbought feature goes off sooner only if it's *in the way* of a missing one, or relies on a feature that is. It then goes off just before the new one comes on, once nothing else can come on freely, which leaves a short gap in service. It's in the way in two cases:

- One of the line's active or ended bundles grants either of the two features, and excludes the other.
- None of those bundles grants it, and some bundle in the catalog grants it and excludes the new feature. This is a guess, since nobody can know which bundle a stray feature came from.

No other exclusion in the catalog counts. If only a bundle that the line never had grants the new feature and excludes the old one, the new one comes on while the old one is still on.

## Lines that get no steps
The first of these that fits a line is what the report says of it.

1. It's **held** if billing has it in two families, or has no record of it, which may mean that the export was cut short. It's also held if it or a member of its family pays for a bundle that isn't in the catalog, or for a shared bundle on a row that names no family.
2. It's **held** if one of its bundles excludes what another grants, or requires what none grants.
3. It's **held** if some of its missing features require each other, so that none can come first.
4. It's **suspended** if one of its rows is, since another team bars such lines. Under `still on`, the report lists the features that are on, and that its suspended rows grant and its active ones don't.
5. It's **right** if it needs no steps and has neither of the last two holds. Such lines are only counted.
6. It's **waiting** if one of its rows has a [change that's near](#dates). The report gives the latest such change.
7. It's **held** if a kept feature is in the way of a missing one. The report names both.
8. It's **held** if one of its active bundles excludes a kept feature that's on, since the customer's bar doesn't work. The report gives each such bundle and feature once.

## Dates
Billing's export may have the columns `starts` and `ends`, which are the first and last paid days, as YYYY-MM-DD. A blank or missing one sets no limit. If there's any date, give the day to judge with `--as-of`, since the clock is never used. Each row then takes the first of these states that fits, in place of its status:

| State | When |
|-|-|
| ended | The day is after `ends`, or the status is `ended` and there's no `ends`. |
| upcoming | The day is before `starts`. |
| suspended | The status is `suspended`. |
| active | Otherwise. |

An upcoming row is billing's record of its line, but it grants nothing, puts the line in no family, holds no line and doesn't affect the order of steps. If one of a line's upcoming rows grants a feature, a step for it that would be stray is *early*. The report names the bundle that starts soonest, and on a tie the first by name.

A row in any state changes on `starts`, and on the day after `ends`. With `--settle DAYS`, a change is *near* if it's fewer than DAYS days before or after the day judged. DAYS is from 0 to 365, and is 0 if it's not given. If billing has no dates, neither option makes a difference.

This prints [a report](example/dated_report.txt) with a suspended line, a waiting line and an early step:

    out/linecheck --catalog example/catalog.json --billing example/dated_billing.csv \
      --network example/network.csv --repairs repairs.csv \
      --billing-rows 12 --network-rows 20 --as-of 2027-01-08 --settle 2

The run stops for a date that isn't a real day in that form, for `ends` before `starts`, and for any `--settle` without `--as-of`. It also stops if there's no `ends` column and a heading's letters A to Z spell `end`, `ends` or `enddate`, in either case, as in `End Date`. The same goes for `starts`, with `start`, `starts` and `startdate`.

## Keeping features
Some features are set by other teams, and never billed. Give `--keep FEATURE` once for each, and no step switches it off, on any line. This prints [a report](example/kept_report.txt) in which 555-0103 keeps its unpaid `roaming`, and 555-0101 is held because `voice_3g` is in the way of `volte`:

    out/linecheck --catalog example/catalog.json --billing example/billing.csv \
      --network example/network.csv --repairs repairs.csv \
      --billing-rows 13 --network-rows 20 --keep roaming --keep voice_3g

A kept feature that's on and isn't paid for stays as it is, with its amount and pool, and is reported only if it holds the line. Keeping isn't buying. A kept feature comes on or is adjusted only if it's paid for, and it meets no requirement, lifts no hold and doesn't change `still on`.

What a kept feature relies on isn't kept with it. If a line's plans have all ended, `--keep roaming` leaves `roaming` on while `data` goes off, so keep both if you need both.

The run stops for a name that no feature could have, because it's blank or padded, or holds a control character. It also stops for a name with a comma, unless the catalog or the network's export has a feature of exactly that name.

## Limits
linecheck takes its inputs at their word, and so do the proofs.

- Without a row count, a cut between rows goes unseen, and a paying customer's line is switched off if only its ended rows are left. Even a count can't see a cut inside the last row's last cell.
- Dates under any other heading, such as `expires`, are ignored, so a cancelled line that's still paid for is switched off.
- A kept name needn't be in the catalog or on any line, so a misspelled one keeps nothing.
- Names of families, bundles and features needn't be ASCII, so a lookalike family name is another family.
- Only a blank means "no family", so all the lines that have `NULL` or `\N` there are one family: they share its bundles, and one unknown bundle holds them all.
- A line doesn't wait for the bundles of a family that it has left, so even with `--settle` it can lose the pool on the very day that the family's bundle lapses.
- A renewal counts as a change even if what's paid for stays the same, so a line with a row for each month can wait for ever under `--settle 16`.
- A family's pool can be left with two totals, since a member that gets no steps stays at the old one while the others are adjusted, and the report doesn't say so.
- Everything is kept in memory. A million lines that needed eight steps each took about 20 seconds and 2.3 GB.
