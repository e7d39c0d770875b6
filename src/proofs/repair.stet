// Lemmas about lists of steps.
part of repair

// No safe order can start on features that all wait for each other.
proof fn deadlock_stays_off(
  catalog: Catalog,
  account: Account,
  live: Settings,
  wanted: Settings,
  steps: [Step],
  group: [Text],
) {
  require is_deadlock(account, live, group)
  require only_corrects(live, wanted, steps), is_in_safe_order(catalog, account, live, steps)
  decreases steps.size

  claim every feature in group { setting_after(live, steps, feature) is none }

  if steps.last() is some(last) {
    earlier = steps[..steps.size - 1]
    prove every at in 0..earlier.size { identical(earlier[..at], steps[..at]) }
    deadlock_stays_off(catalog, account, live, wanted, earlier, group)
    prove if group.has(last.feature) {
      last.change is :switch_on(_) and may_switch_on(catalog, account, live, earlier, last.feature)
    }
  }
}
