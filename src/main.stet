// The command. It reads the three inputs, saves the repair list and prints the report.
import cli
import io
import system
import time { Date }
import ./audit { Audit }
import ./billing
import ./catalog
import ./csv_rows { RowCount }
import ./kept_names
import ./names { Name }
import ./network
import ./term { SettleDays }

// Compares what customers have bought with what the network has switched on, and lists the repairs.
data Options {
  catalog: cli.File,        // the features and bundles, as JSON
  billing: cli.File,        // subscriptions, as CSV: line,family,bundle,status[,starts,ends]
  network: cli.File,        // live settings, as CSV: line,feature,amount,pool
  repairs: cli.File,        // where to save the ordered repair list, as CSV
  billing_rows: RowCount?,  // stop unless billing's export has N rows after its heading
  network_rows: RowCount?,  // stop unless the network's export has N rows after its heading
  as_of: Date?,             // the day to judge, as YYYY-MM-DD, which is needed if billing has dates
  // wait if a line changes fewer than DAYS days from that day (0 to 365, default 0)
  settle: SettleDays?,
  keep: List<Name>,  // never switch FEATURE off, on any line
} where settle is none or as_of is not none, "--settle needs --as-of"

Options is cli.Cli {
  billing_rows as "--billing-rows N",
  network_rows as "--network-rows N",
  as_of as "--as-of DATE",
  settle as "--settle DAYS",
  keep as "--keep FEATURE"
}

type Failure = bad_input(Text) | lost_output(Text)

fn invalid(file: cli.File, reason: Str) -> Failure { :bad_input("{file.text()}: {reason}") }

fn read_input(input: cli.File, output: cli.File) -> Text {
  {
    if io.is_same_file(input.path(), output.path()) {
      fail invalid(input, "--repairs would overwrite this input")
    }

    io.read_text(input.path())
  } catch io.Error(e) {
    fail Failure.bad_input("{e.unquoted()}")
  }
}

fn audit_files(options: Options) -> Audit {
  catalog_text = read_input(options.catalog, options.repairs)
  offers = catalog.parse(catalog_text) catch e { fail invalid(options.catalog, "{e}") }
  billing_text = read_input(options.billing, options.repairs)
  settle = options.settle else 0
  billed = billing.parse(
    billing_text, offers, options.billing_rows, options.as_of, settle,
  ) catch e {
    fail invalid(options.billing, "{e}")
  }

  network_text = read_input(options.network, options.repairs)
  live = network.parse(network_text, options.network_rows) catch e {
    fail invalid(options.network, "{e}")
  }

  kept_names.check(options.keep, offers, live) catch e { fail Failure.bad_input("{e}") }
  audit.run(billed, live, Set.of(options.keep))
}

// The list is saved first, so that it's there even if the report's reader stops early.
fn deliver(found: Audit, repairs: cli.File) {
  io.save_or_print(repairs.path(), add => add(found.repair_list)) catch e {
    fail Failure.lost_output("the repair list wasn't saved: {e.unquoted()}")
  }

  io.with_stdout(add => add(found.report)) catch e {
    fail Failure.lost_output("the report is incomplete: {e.unquoted()}")
  }
}

fn run(options: Options) -> u8 {
  // Nothing is saved or printed until each export has been read, and has met its own count.
  claim before deliver(_, _) {
    billing.parse(expected_rows: options.billing_rows) returned _
      and network.parse(expected_rows: options.network_rows) returned _
  }

  // Nor until the kept names have been checked against the inputs.
  claim before deliver(_, _) { kept_names.check returned _ }

  claim never uses files except [io.is_same_file, io.read_text, deliver]

  found = audit_files(options)
  deliver(found, options.repairs)
  if found.held_lines > 0 { 1 } else { 0 }
}

fn main() -> u8 {
  options = cli.read<Options>("linecheck", reject_repeats: true) catch e { return cli.report(e) }
  run(options) catch failure {
    match failure {
      :bad_input(message) => io.report(2, "linecheck: {system.unquoted_line(message)}")
      :lost_output(message) => io.report(3, "linecheck: {system.unquoted_line(message)}")
    }
  }
}
