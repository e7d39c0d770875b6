// Words what was found about each line, for people to read.
import ./finding { Finding, Repair }
import ./names { LineName }
import ./term { change_date }

fn sentence(repair: Repair) -> Text {
  feature = repair.step.feature
  action = match repair.step.change {
    :switch_on(to) if to.amount is none => "switch on {feature}"
    :switch_on(to) => "switch on {feature} at {to}"
    :adjust(from, to) => "adjust {feature} from {from} to {to}"
    :switch_off(_) => "switch off {feature}"
  }

  "{action} ({repair.explanation})"
}

// A line that's right isn't mentioned. Any steps are numbered from `first_step`.
pub fn add_line(edit report: Text, line: LineName, finding: Finding, first_step: Int) {
  match finding {
    :right => {}
    :repairs(repairs) => {
      report.add("{line}: to repair\n")
      for at, repair in repairs { report.add("  {first_step + at}. {sentence(repair)}\n") }
    }
    :held(reasons) => {
      report.add("{line}: held for a person\n")
      for reason in reasons { report.add("  {reason}\n") }
    }
    :suspended(still_on) => {
      report.add("{line}: suspended\n")
      if not still_on.is_empty() { report.add("  still on: {still_on.join(", ")}\n") }
    }
    :waiting(change) => report.add("{line}: waiting for a change on {change_date(change)}\n")
  }
}
