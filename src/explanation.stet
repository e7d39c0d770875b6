// Says why the network differs from billing. The cause goes into the repair list, which a program
// reads, and the words go into the report. Neither affects which steps there are, or their order.
import ./account { Account, Purchase }
import ./network { Setting }
import ./standing { Start }
import ./steps { Change, Step }

// The list has a cause's name, and the report has its title.
pub table Cause | title: Str {
  plan_change   | "half-finished plan change"
  early         | "early"
  stray         | "stray"
}

// The lists name the active and the ended bundles that grant the feature. Only an early step has a
// `start`.
pub data Explanation { cause: Cause, active: List<Text>, ended: List<Text>, start: Start? = none }

pub Explanation is Shown {
  fn text(self) -> Text {
    if @start is some(start) {
      return "{@cause.title}: {start.bundle} starts on {start.day}"
    }

    (active, ended) = (@active.join(" + "), @ended.join(" + "))
    evidence = match (@active.is_empty(), @ended.is_empty()) {
      (true, true) => "no purchase grants it"
      (true, false) => "left over from {ended}"
      (false, true) if @cause is :stray => "the setting doesn't come from {active}"
      (false, true) => "bought with {active}"
      (false, false) => "bought with {active}, and formerly with {ended}"
    }

    "{@cause.title}: {evidence}"
  }
}

fn granting(purchases: [Purchase], feature: Str) -> List<Text> {
  claim result.is_empty() == every purchase in purchases { not purchase.bundle.gives(feature) }

  purchases.filter(purchase => purchase.bundle.gives(feature)).map(purchase => {
    if purchase.count == 1 { purchase.name } else { "{purchase.count} x {purchase.name}" }
  })
}

// Whether the change gives the customer something that they were paying for and didn't have.
fn delivers(change: Change) -> Bool {
  match change {
    :switch_on(_) => true
    :switch_off(_) => false
    :adjust(from, to) => {
      joins_pool = to.pool is not none and to.pool != from.pool
      joins_pool or (from.amount is some(had) and to.amount is some(bought) and had < bought)
    }
  }
}

// Whether a line that's set to `had` is short of a setting that it has bought.
spec fn falls_short(had: Setting?, bought: Setting) -> Bool {
  setting = had else return true
  (bought.pool is some(family) and setting.pool != family)
    or (setting.amount is some(amount) and bought.amount is some(total) and amount < total)
}

// The customer lacks something that's paid for, or an ended bundle granted the feature.
pub spec fn is_plan_change(account: Account, step: Step) -> Bool {
  (step.change.after() is some(bought) and falls_short(step.change.before(), bought))
    or any purchase in account.ended { purchase.bundle.gives(step.feature) }
}

// `start` is when an upcoming bundle will next grant the step's feature, if any will.
pub fn explain(account: Account, step: Step, start: Start? = none) -> Explanation {
  claim (result.cause is :plan_change) == is_plan_change(account, step)
  claim (result.cause is :early) == (start is not none and not is_plan_change(account, step))

  (active, ended) = (granting(account.active, step.feature), granting(account.ended, step.feature))
  if delivers(step.change) or not ended.is_empty() {
    return Explanation { cause: :plan_change, active, ended }
  }

  Explanation { cause: if start is none { :stray } else { :early }, active, ended, start }
}
