// These tests measure layers by the real commands.
import server/scenarios { CommandResult, run_command, start_command, wait }
import ./samples
import ./shop { journal_text, saved_history, strip_advice, with_run, with_saved }

with scenarios

test "a measurement can settle the doubt about a complete run" {
  with_saved("two_ranges_miss", before => {
    measured = "measurement 1: layer 3 measured at 114.800 to 115.600 nm\n"
    expect run_command("measure run 3 114.8 115.6")
      == CommandResult { stdout: "{measured}Complete, by revision 3.\n" }
    expect run_command("status run") == CommandResult {
      stdout: """
        Complete, by revision 3.

        layer  material  designed nm       deposited nm         measured nm            final nm
            1  A              91.026   86.421 to 98.090                   -    86.421 to 98.090
            2  B              97.259             96.599                   -              96.599
            3  B             126.706  75.124 to 115.442  114.800 to 115.442  114.800 to 115.442
            4  C             126.435            119.761                   -             119.761
            5  B              45.131             55.154                   -              55.154

         color          reflects %         allowed %
        531 nm  11.5709 to 16.8473  11.232 to 21.744
        551 nm  17.5514 to 20.9235  11.232 to 21.744
        561 nm  19.2942 to 21.2699  11.232 to 21.744

        """,
    }

    expect run_command("rescue run") == CommandResult { stdout: "Complete, by revision 3.\n" }
    expect run_command("history run").stdout.ends_with(measured)
    expect journal_text().starts_with(before)
  })
}

test "a measurement that leaves the doubt still exits with 0, and an exact one has one figure" {
  with_saved("two_ranges_miss", _ => {
    expect run_command("measure run 2 96.599 96.599") == CommandResult {
      stdout: """
        measurement 1: layer 2 measured at 96.599 nm
        Complete, by revision 3, but the lenses may miss the tolerance.

        """,
    }
  })
}

test "a lost reading counts, and is recorded only if the measurement is" {
  with_saved("crashed_twice_in_layer_3", before => {
    expect run_command("measure run 3 25.179 25.678") == CommandResult {
      exit_code: 2,
      stderr: "coat: that contradicts what's known of layer 3: 23.198 to 25.178 nm\n",
    }

    expect journal_text() == before
    expect run_command("measure run 3 25.178 25.678") == CommandResult {
      stdout: """
        layer 3 was interrupted at 23.198 to 25.178 nm
        measurement 1: layer 3 measured at 25.178 to 25.678 nm
        Interrupted in layer 3 of 6. No rescue has been decided yet.

        """,
    }

    expect run_command("status run").stdout.contains("""
      layer  material  designed nm      deposited nm  measured nm
          1  TiO2           13.700            13.700            -
          2  SiO2           39.100            39.100            -
          3  TiO2           49.100  23.198 to 25.178       25.178
          4  SiO2           21.100                 -            -
      """)
  })
}

test "a bad measurement records nothing" {
  with_saved("crashed_twice_in_layer_3", before => {
    (operands, reason) = each(
      ("3 24 x", "HIGH"),
      ("3 24.0001 25", "LOW"),
      ("3 nan 25", "LOW"),
      ("3 24 99999999999999999999", "HIGH"),
      ("3 -1 25", "negative"),
      ("3 25 24", "LOW is above HIGH"),
      ("3 24", "HIGH"),
      ("1.5 24 25", "LAYER"),
      ("-1 0 25", "there's no layer -1"),
      ("0 0 25", "there's no layer 0"),
      ("7 0 25", "there's no layer 7"),
      ("4 0 25", "layer 4 hasn't been reached"),
      ("1 13.701 14", "contradicts what's known of layer 1: 13.700 nm"),
    )

    result = run_command("measure run {operands}")
    expect result.exit_code == 2 and result.stdout.is_empty() and result.stderr.contains(reason)
    expect journal_text() == before
  })
}

test "a complete run has no layer after its last" {
  with_saved("two_ranges_miss", _ => expect run_command("measure run 6 0 0").exit_code == 2)
}

test "a run can't be measured, or a measurement withdrawn, while a controller has it" {
  with_run(samples.antireflection_json, _ => {
    expect run_command("measure run 1 0 0").exit_code == 0
    _ = start_command(shop.coat)
    wait(60s)
    expect run_command(each("measure run 1 0 99", "withdraw run 1")) == shop.busy()

    expect saved_history().run.standing.size == 1
  })
}

test "a withdrawal brings the doubt back, and its number isn't used again" {
  with_saved("two_ranges_miss", _ => {
    unmeasured = run_command("status run")
    _ = run_command("measure run 3 114.8 115.6")
    doubted = "Complete, by revision 3, but the lenses may miss the tolerance.\n"
    expect run_command("withdraw run 1")
      == CommandResult { stdout: "measurement 1 was withdrawn\n{doubted}" }
    expect run_command("status run") == unmeasured
    expect run_command("history run").stdout.ends_with("  measurement 1 was withdrawn\n")
    expect run_command("rescue run") == CommandResult { exit_code: 1, stdout: doubted }
    expect run_command("measure run 3 80 81").stdout.starts_with("measurement 2: ")
  })
}

test "only a measurement that stands can be withdrawn, and a lost reading is recorded first" {
  with_run(samples.hasty_json, _ => {
    for command in ["measure run 1 0 0", "measure run 1 0 1", "withdraw run 1"] {
      expect run_command(command).exit_code == 0
    }

    shop.run_until(0.5s, :kill)
    before = journal_text()
    for number in ["1", "3", "0", "-2", "two"] {
      result = run_command("withdraw run {number}")
      expect result.exit_code == 2 and result.stdout.is_empty() and journal_text() == before
    }

    expect run_command("status run").stdout.contains("0.000 to 6.600  0.000 to 6.600\n")
    expect run_command("withdraw run 2") == CommandResult {
      stdout: """
        layer 1 was interrupted at 0.000 to 6.600 nm
        measurement 2 was withdrawn
        Interrupted in layer 1 of 2. No rescue has been decided yet.

        """,
    }
  })
}

test "a measurement lifts advice to strip, and the rescue is held if it's withdrawn" {
  with_saved("stripped_in_layer_6", _ => {
    expect run_command("measure run 6 44.8 45.3") == CommandResult {
      stdout: """
        measurement 1: layer 6 measured at 44.800 to 45.300 nm
        Interrupted in layer 6 of 6. No rescue has been decided yet.

        """,
    }

    rescued = run_command("rescue run")
    expect rescued.exit_code == 0
    expect rescued.stdout.ends_with("Ready for layer 6 of 6, by revision 3.\n")

    held = "Held in layer 6 of 6. No rescue has been decided yet.\n"
    expect run_command("withdraw run 1")
      == CommandResult { stdout: "measurement 1 was withdrawn\n{held}" }
    expect run_command("status run").stdout.starts_with(held)
    expect run_command("rescue run")
      == CommandResult { exit_code: 1, stdout: shop.no_rescue + strip_advice }
  })
}

test "a recipe that still passes is left alone" {
  with_saved("stripped_in_layer_6", _ => {
    for command in ["measure run 6 44.8 45.3", "rescue run", "measure run 3 49 49.2"] {
      expect run_command(command).exit_code == 0
    }

    ready = "Ready for layer 6 of 6, by revision 3.\n"
    expect run_command("rescue run") == CommandResult { stdout: ready }
    expect run_command("withdraw run 2").stdout.ends_with(ready)
    expect run_command("rescue run") == CommandResult { stdout: ready }
  })
}

test "advice to strip outlasts a withdrawal, and a measurement that narrows nothing" {
  with_saved("stripped_in_layer_6", _ => {
    expect run_command("measure run 6 42.956 45.156").stdout.ends_with(strip_advice)

    // A picometer off a finished layer is enough to lift it, though not to save the lenses.
    expect run_command("measure run 3 48.606 50").stdout.contains("\nInterrupted in layer 6")
    expect run_command("rescue run").exit_code == 1
    for command in ["measure run 3 48.606 49.595", "withdraw run 2", "withdraw run 3"] {
      result = run_command(command)
      expect result.exit_code == 0 and result.stdout.ends_with(strip_advice)
      expect run_command(shop.coat) == CommandResult { exit_code: 1, stdout: strip_advice }
    }
  })
}

test "withdrawing the measurement that lifted the advice leaves the run to be decided" {
  with_saved("stripped_in_layer_6", _ => {
    _ = run_command("measure run 6 44.8 45.3")
    expect run_command("withdraw run 1").stdout.contains("\nInterrupted in layer 6")
    expect run_command("rescue run").exit_code == 1
  })
}
