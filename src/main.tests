// The command line, the exit codes and the saving of the list. The other tests that run the whole
// command are in end_to_end/, with a file for each topic.
import server/scenarios {
  CommandResult, check_all_or_nothing, check_concurrent, read_file, run_command, start_command,
  write_file,
}
import ./fixtures { billing_of, network_of, on_basic }
import ./end_to_end/harness { command, expect_stopped, inputs, run_on, with_example }

test "the example saves its repairs, and exits with 1 for its held line" with scenarios {
  with_example(() => {
    expect run_command(command) == CommandResult { exit_code: 1, stdout: fixtures.report_file }
    expect read_file("repairs") == fixtures.repairs_file
  })
}

test "it exits with 0 if no line is held, and reads a spreadsheet's export" with scenarios {
  with_example(() => {
    write_file(
      "billing",
      "\u{feff}status, line,family,bundle,note\r\nactive,1,,classic_voice,x\r\n",
    )
    write_file("network", "line,feature,amount,pool\n1,voice_3g,,")
    expect run_command(command)
      == CommandResult { stdout: "1 line: 1 right, 0 to repair in 0 steps, 0 held\n" }
    expect read_file("repairs") == "step,line,action,feature,amount,pool,cause\n"
  })
}

test "bad input is named, and nothing is saved" with scenarios {
  (file, text, message) = each(
    (
      "catalog",
      `{"features": {}, "bundles": {"a": {"grants": ["b"]}}}`,
      "bundle a: b isn't among the catalog's features",
    ),
    (
      "catalog",
      fixtures.catalog_with([`"solo": {"allowances": {"family_gb": 5}}`]),
      "bundle solo: family_gb is a pool, so the bundle has to be shared",
    ),
    ("billing", "", "the header has no column named line"),
    (
      "network",
      "line,feature,amount,pool\n1,a,,\n1,a,2,\n",
      "line 3: 1 already has another setting for a",
    ),
    (
      "network",
      network_of([("555-0771", on_basic), ("555-0771", "data_gb=7")]),
      "line 5: 555-0771 already has another setting for data_gb",
    ),
  )

  with_example(() => {
    write_file(file, text)
    expect run_command(command)
      == CommandResult { exit_code: 2, stderr: "linecheck: {file}: {message}\n" }
    expect read_file("repairs") == "an earlier list"
  })
}

test "mistakes on the command line" with scenarios {
  with_example(() => {
    expect run_command("--help").stdout.contains("usage")
    expect run_command(inputs).exit_code == 2
    expect run_command(command.replace("--billing billing", "--billing x"))
      == CommandResult { exit_code: 2, stderr: "linecheck: x: no such file or folder\n" }
    expect run_command("{inputs} --repairs ./network") == CommandResult {
      exit_code: 2,
      stderr: "linecheck: network: --repairs would overwrite this input\n",
    }

    expect run_command("{inputs} --repairs nowhere/repairs").exit_code == 3
  })
}

test "a second billing export stops the run" with scenarios {
  live = network_of([("555-0621", "{on_basic} voice_3g")])
  with_example(() => {
    write_file("addons", billing_of("555-0621,,classic_voice,active"))
    expect_stopped(
      run_on(billing_of("555-0621,,basic,active"), live, "--billing addons"),
      "--billing was given twice (see --help)",
    )
  })
}

test "no option but --keep can be given twice, even with the same value" with scenarios {
  all_options = "{command} --billing-rows 13 --network-rows 20 --as-of 2027-01-08 --settle 0"
  with_example(() => {
    for pair in all_options.words().list().chunks(2) {
      for again in [pair.join(" "), pair.join("=")] {
        expect_stopped(
          run_command("{all_options} {again}"),
          "{pair[0]} was given twice (see --help)",
        )
      }
    }

    expect run_command("{all_options} --keep telex --keep telex")
      == CommandResult { exit_code: 1, stdout: fixtures.report_file }
  })
}

test "whatever fails, there's never half a repair list" with scenarios {
  with_example(() => check_all_or_nothing(command))
}

test "two runs at once leave one whole list" with scenarios {
  with_example(() => {
    write_file("other", network_of([]))
    check_concurrent(command, command.replace("--network network", "--network other"))
  })
}

test "the list is saved even if nobody reads the report" with scenarios {
  with_example(() => {
    process = start_command(command)
    process.close_output()
    expect process.wait_for_exit(1m) == 141
    expect read_file("repairs") == fixtures.repairs_file
  })
}

// Changes one byte of one input, or cuts it short there.
test "damaged input causes no panic" (file: u8, position: u16, new_byte: u8?) {
  var texts: List<Text> = [fixtures.catalog_file, fixtures.billing_file, fixtures.network_file]
  var damaged = copy texts[file % 3].bytes
  at = Int(position) % damaged.size
  if new_byte is some(byte) { damaged[at] = byte } else { damaged.truncate(at) }
  texts[file % 3] = damaged.utf8_lossy()

  offers = catalog.parse(texts[0]) catch _ { return }
  billed = billing.parse(texts[1], offers) catch _ { return }
  live = network.parse(texts[2]) catch _ { return }
  expect audit.run(billed, live).report.ends_with(" held\n")
}
