// These tests set layers by the real commands.
import server/scenarios { CommandResult, run_command, start_command, wait }
import ./lenses
import ./samples
import ./textbook
import ./shop {
  check_lenses_are_good, journal_text, saved_history, strip_advice, true_lenses, with_run,
  with_saved,
}

with scenarios

test "a later layer is set, and the one that was paused still gets its rest" {
  with_saved("paused_in_layer_5", before => {
    set = "layer 6 set to 104.200 nm by revision 1: still to deposit [21.000, 104.200] nm\n"
    expect run_command("set run 6 104.2")
      == CommandResult { stdout: "{set}Ready for layer 5 of 6, by revision 1.\n" }
    expect run_command("status run") == CommandResult {
      stdout: """
        Ready for layer 5 of 6, by revision 1.

        layer  material  designed nm  deposited nm  final nm
            1  TiO2           13.700        13.700    13.700
            2  SiO2           39.100        39.100    39.100
            3  TiO2           49.100        49.100    49.100
            4  SiO2           21.100        21.100    21.100
            5  TiO2           35.500        14.500    35.500
            6  MgF2          104.700             -   104.200

         color  reflects %  allowed %
        420 nm      0.0854  0 to 0.15
        440 nm      0.0314  0 to 0.15
        460 nm      0.0762  0 to 0.15
        480 nm      0.0722  0 to 0.15
        500 nm      0.0528  0 to 0.15
        520 nm      0.0518  0 to 0.15
        540 nm      0.0703  0 to 0.15
        560 nm      0.0914  0 to 0.15
        580 nm      0.0986  0 to 0.15
        600 nm      0.0863  0 to 0.15
        620 nm      0.0619  0 to 0.15
        640 nm      0.0421  0 to 0.15
        660 nm      0.0489  0 to 0.15
        680 nm      0.1048  0 to 0.15

        """,
    }

    expect run_command("set run 7 10")
      == CommandResult { exit_code: 2, stderr: "coat: there's no layer 7\n" }
    expect run_command("history run").stdout.ends_with(set) and journal_text().starts_with(before)
  })
}

test "a lost reading counts, and is recorded only if the setting is" {
  with_saved("crashed_in_layer_2", before => {
    expect run_command("set run 2 19.994")
      == CommandResult { exit_code: 2, stderr: "coat: layer 2 already has 19.995 nm\n" }
    expect journal_text() == before

    rest = "still to deposit [19.105, 49.100, 21.100, 35.500, 104.700] nm"
    expect run_command("set run 2 39.1") == CommandResult {
      stdout: """
        layer 2 was interrupted at 19.550 to 20.441 nm
        layer 2 set to 39.100 nm by revision 1: {rest}
        Ready for layer 2 of 6, by revision 1.

        """,
    }

    expect run_command("set run 2 39.1") == CommandResult {
      stdout: """
        layer 2 set to 39.100 nm by revision 2: {rest}
        Ready for layer 2 of 6, by revision 2.

        """,
    }
  })
}

test "an interrupted layer still gets what it was going to, if another is set" {
  with_saved("crashed_in_layer_2", _ => {
    expect run_command("set run 6 104.2").stdout
      .contains("by revision 1: still to deposit [19.550, 49.100, 21.100, 35.500, 104.200] nm\n")
  })
}

test "a measured layer goes by its narrowed range, and its revision follows the rescue's" {
  with_saved("measured_in_layer_3", _ => {
    set =
      "layer 3 set to 49.000 nm by revision 2: still to deposit [23.580, 21.100, 35.500, 104.700]"
    expect run_command("set run 3 49")
      == CommandResult { stdout: "{set} nm\nReady for layer 3 of 6, by revision 2.\n" }

    // The revision stays as it was saved, whatever becomes of the measurement or the recipe.
    expect run_command("withdraw run 1").exit_code == 0
    expect run_command("set run 6 104").stdout.contains("[23.580, 21.100, 35.500, 104.000]")
    expect run_command("history run").stdout.contains(set)
  })
}

test "an untouched layer that's set to 0 is left out" {
  with_saved("two_layers_unstarted", _ => {
    expect run_command("set run 1 0") == CommandResult {
      stdout: """
        layer 1 set to 0.000 nm by revision 1: still to deposit [0.000, 97.000] nm
        Ready for layer 1 of 2, by revision 1.

        """,
    }

    _ = start_command("chamber bench")
    expect run_command(shop.coat).stdout.ends_with("Complete, by revision 1.\n")
    expect true_lenses().coats == [lenses.Coat { layer: 2, material: "MgF2", nm: 97 }]
    check_lenses_are_good()
  })
}

test "a bad setting records nothing, not even the interruption" {
  with_saved("crashed_in_layer_2", before => {
    (operands, reason) = each(
      ("3 x", "NM"),
      ("3 nan", "NM"),
      ("3 49.0001", "NM"),
      ("3 -0.001", "NM"),
      ("3 1000000.001", "NM"),
      ("3 99999999999999999999", "NM"),
      ("3", "NM"),
      ("1.5 49", "LAYER"),
      ("-1 49", "there's no layer -1"),
      ("0 49", "there's no layer 0"),
      ("7 49", "there's no layer 7"),
      ("2 0", "layer 2 already has 19.995 nm"),
      ("1 13.699", "layer 1 is already finished, at 13.700 nm"),
      ("1 13.701", "layer 1 is already finished, at 13.700 nm"),
    )

    result = run_command("set run {operands}")
    expect result.exit_code == 2 and result.stdout.is_empty() and result.stderr.contains(reason)
    expect journal_text() == before
  })
}

test "a layer can't be set while a controller has the run" {
  with_run(samples.antireflection_json, _ => {
    _ = start_command(shop.coat)
    wait(60s)
    expect run_command("set run 6 104.2") == shop.busy()
    expect saved_history().run.revision == 0
  })
}

test "a revision that doesn't pass is held, and nothing is deposited by it" {
  with_run(samples.antireflection_json, _ => {
    held = "Held in layer 1 of 6. No rescue has been decided yet.\n"
    result = run_command(each("set run 6 90", "set run 1 0", "set run 3 1000000"))
    expect result.exit_code == 0 and result.stdout.ends_with(held)
    expect run_command("status run").stdout.starts_with(held)
    expect run_command(shop.coat).stdout.starts_with("rescued by revision 2: ")
    check_lenses_are_good()
  })
}

test "a held run is ready again once it's set to something that passes" {
  with_saved("paused_in_layer_5", _ => {
    ready = "Ready for layer 5 of 6, by revision 2.\n"
    expect run_command("set run 6 10.42").stdout.contains("\nHeld in layer 5")
    expect run_command("set run 6 104.2").stdout.ends_with(ready)
    expect run_command("rescue run") == CommandResult { stdout: ready }
  })
}

test "advice to strip outlasts a setting that misses, until a measurement has lifted it" {
  with_saved("stripped_in_layer_6", _ => {
    result = run_command("set run 6 104.7")
    expect result.exit_code == 0 and result.stdout.ends_with(strip_advice)
    expect run_command(each(shop.coat, "rescue run"))
      == CommandResult { exit_code: 1, stdout: strip_advice }

    expect run_command("measure run 6 44.8 45.3").stdout.contains("\nInterrupted in layer 6")
    expect run_command("set run 6 104.7").stdout
      .ends_with("Ready for layer 6 of 6, by revision 4.\n")
  })
}

test "a complete run's layers can only be set to what they have" {
  with_saved("two_ranges_miss", _ => {
    finished = saved_history().run.finished
    expect run_command("set run 1 92.256").exit_code == 2
    expect run_command("set run 1 92.255") == CommandResult {
      stdout: """
        layer 1 set to 92.255 nm by revision 4: still to deposit [] nm
        Complete, by revision 4, but the lenses may miss the tolerance.

        """,
    }

    expect saved_history().run.finished == finished
  })
}

test "a setting that passes lifts advice to strip, and one that misses doesn't" {
  with_saved("stripped_after_typo", _ => {
    missed = "layer 1 set to 2000.000 nm by revision 3: still to deposit [1887.816] nm\n"
    expect run_command("set run 1 2000") == CommandResult { stdout: missed + strip_advice }

    passed = "layer 1 set to 299.000 nm by revision 4: still to deposit [186.816] nm\n"
    ready = "Ready for layer 1 of 1, by revision 4.\n"
    expect run_command("set run 1 299") == CommandResult { stdout: passed + ready }
    expect run_command("rescue run") == CommandResult { stdout: ready }
  })
}

test "a rescue that the search missed can be set by hand" {
  with_saved("rescue_missed", _ => {
    expect run_command("set run 5 59") == CommandResult {
      stdout: """
        layer 5 set to 59.000 nm by revision 1: still to deposit [58.505, 94.200] nm
        Ready for layer 5 of 6, by revision 1.

        """,
    }
  })
}

// The one layer of that run has 112.184 nm, and is good within about 2 nm of 299.
type NearSlip = Int where 294 <= it <= 304

test "whatever is set in turn, advice to strip stands until the lenses would be good" (
  thicknesses: [NearSlip; 3],
) {
  with_saved("stripped_after_typo", _ => {
    var is_lifted = false
    for nm in thicknesses {
      is_good = textbook.is_in_tolerance(saved_history().run.design, [F64(nm)])
      is_lifted = is_lifted or is_good
      verdict = if is_good { "Ready" } else if is_lifted { "Held" } else { "Strip" }
      result = run_command("set run 1 {nm}")
      expect result.exit_code == 0 and result.stdout.lines()[1].starts_with(verdict)
      expect run_command("status run").stdout.starts_with(verdict)
    }
  })
}

test "advice outlasts a setting that passed before settings could lift it, until it's set again" {
  with_saved("old_setting_then_rescued", saved => {
    expect run_command("rescue run")
      == CommandResult { stdout: "Ready for layer 5 of 6, by revision 2.\n" }

    // This leaves off the measurement and the rescue that followed that setting.
    scenarios.write_file("run/journal", saved.lines()[..17].join("\n") + "\n")
    expect saved_history().entries.last()?.event is some(:setting(_))
    expect run_command("measure run 5 0 1").stdout.ends_with(strip_advice)
    expect run_command("withdraw run 1").stdout.ends_with(strip_advice)
    expect run_command("set run 5 59").stdout.ends_with("Ready for layer 5 of 6, by revision 2.\n")
  })
}

test "a setting that an earlier build saved lifts nothing, though it passes" {
  with_saved("stripped_then_set_by_old_build", _ => {
    expect textbook.is_in_tolerance(saved_history().run.design, [16.0, 123.0])
    expect run_command("rescue run") == CommandResult { exit_code: 1, stdout: strip_advice }
  })
}

test "a finished layer can't be set a picometer thicker" {
  with_saved("every_event", before => {
    expect run_command("set run 1 16.001")
      == CommandResult { exit_code: 2, stderr: "coat: layer 1 is already finished, at 16.000 nm\n" }
    expect journal_text() == before
  })
}
