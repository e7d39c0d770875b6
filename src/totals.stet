// Counts the lines by what was found, for the end of the report.
import ./finding { Finding }

pub data Totals {
  right: Int = 0,
  to_repair: Int = 0,
  held: Int = 0,
  suspended: Int = 0,
  waiting: Int = 0,
  steps: Int = 0,
}

pub fn Totals.add(edit self, finding: Finding) {
  match finding {
    :right => @right += 1
    :repairs(repairs) => {
      @to_repair += 1
      @steps += repairs.size
    }
    :held(_) => @held += 1
    :suspended(_) => @suspended += 1
    :waiting(_) => @waiting += 1
  }
}

pub Totals is Shown {
  fn text(self) -> Text {
    lines = @right + @to_repair + @held + @suspended + @waiting
    var text = "{lines.with_noun("line", "lines")}: {@right.with_commas()} right, "
    text.add("{@to_repair.with_commas()} to repair in {@steps.with_noun("step", "steps")}, ")
    text.add("{@held.with_commas()} held")
    if @suspended > 0 { text.add(", {@suspended.with_commas()} suspended") }
    if @waiting > 0 { text.add(", {@waiting.with_commas()} waiting") }
    text
  }
}
