// Goes through every line that billing or the network knows, and writes up what it finds.
import ./billing { Billing }
import ./finding { examine }
import ./names { LineName }
import ./network { Settings }
import ./repair_list { RepairList }
import ./report
import ./totals { Totals }

// `report` is for people, and `repair_list` is CSV for whatever applies the repairs.
pub data Audit { report: Text, repair_list: Text, held_lines: Int }

// No step switches off a feature that's in `keep`.
pub fn run(billing: Billing, network: Map<LineName, Settings>, keep: Set<Text> = Set()) -> Audit {
  var lines = (billing.lines() + network.keys()).sorted()
  lines.dedup()

  var text = "", list = RepairList(), totals = Totals {}
  for line in lines {
    found = examine(billing, line, network.get(line) else Map(), keep)
    first_step = totals.steps + 1
    report.add_line(edit text, line, found, first_step)
    if found is :repairs(repairs) { list.add_line(line, repairs, first_step) }
    totals.add(found)
  }

  text.add("{totals}\n")
  Audit { report: text, repair_list: list.take_text(), held_lines: totals.held }
}
