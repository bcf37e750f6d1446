// These tests run the real main on a simulated machine.
import server/scenarios { CommandResult, read_file, run_command, start_command, wait, write_file }
import ./samples
import ./shop { fault, in_shop, journal_text, with_saved }

with scenarios

test "check shows each color, and says which are out of tolerance" {
  in_shop(() => {
    expect run_command("check recipe.json").exit_code == 0
    narrow = samples.antireflection_json.replace(`"step_nm": 20`, `"step_nm": 140`)
    write_file("wide.json", narrow.replace("680", "700"))
    expect run_command("check wide.json") == CommandResult {
      exit_code: 1,
      stdout: """
         color  reflects %  allowed %
        420 nm      0.0975  0 to 0.15
        560 nm      0.0861  0 to 0.15
        700 nm      0.2124  0 to 0.15  out of tolerance

        """,
    }
  })
}

test "a recipe that can't be read is refused" {
  in_shop(() => {
    write_file("bad.json", samples.antireflection_json.replace("13.7", "-1"))
    bad = run_command("check bad.json")
    expect bad.exit_code == 2 and bad.stderr.starts_with(`coat: bad.json: "layers[0].nm"`)
    expect run_command("check none.json")
      == CommandResult { exit_code: 2, stderr: "coat: \"none.json\": no such file or folder\n" }
  })
}

test "a new run is ready for its first layer, and has a history" {
  in_shop(() => {
    expect run_command("new run recipe.json") == CommandResult {}
    expect run_command("status run").stdout.starts_with("""
      Ready for layer 1 of 6, by the original recipe.

      layer  material  designed nm  deposited nm  final nm
          1  TiO2           13.700         0.000    13.700
          2  SiO2           39.100             -    39.100
      """)
    expect run_command("history run").stdout.ends_with(" created, with 6 layers\n")
    expect run_command("new run recipe.json") == fault("there's already a run in that folder")
  })
}

test "a recipe that misses its own tolerance starts no run" {
  in_shop(() => {
    write_file("tight.json", samples.antireflection_json.replace("0.15", "0.05"))
    expect run_command("new run tight.json").exit_code == 1
    expect run_command("status run") == fault("\"run/\": no such file or folder")
  })
}

test "a damaged journal is reported, with its line" {
  in_shop(() => {
    _ = run_command("new run recipe.json")
    write_file("run/journal", (read_file("run/journal") else "").replace("13.7", "31.7"))
    expect run_command("status run") == fault("the journal is damaged at line 1")
  })
}

test "every band is shown in turn, up to its far edge, and one that's missed starts no run" {
  in_shop(() => {
    write_file(
      "wide.json",
      """
        \{"glass_index": 1.52,
         "materials": \{"TiO2": \{"index": 2.35, "nm_per_second": 2},
                       "SiO2": \{"index": 1.46, "nm_per_second": 10}},
         "layers": [\{"material": "TiO2", "nm": 16}, \{"material": "SiO2", "nm": 123}],
         "tolerance": [\{"from_nm": 500, "to_nm": 610, "step_nm": 50, "max_percent": 0.5},
                       \{"from_nm": 400, "to_nm": 400, "min_percent": 5, "max_percent": 20}],
         "readings": \{"shortest_seconds": 10, "longest_seconds": 10}}
        """,
    )

    expect run_command("check wide.json") == CommandResult {
      exit_code: 1,
      stdout: """
         color  reflects %  allowed %
        500 nm      0.7248   0 to 0.5  out of tolerance
        550 nm      0.0136   0 to 0.5
        600 nm      0.6210   0 to 0.5  out of tolerance
        610 nm      0.8190   0 to 0.5  out of tolerance
        400 nm     10.4647    5 to 20

        """,
    }

    expect run_command("new run wide.json")
      == CommandResult { exit_code: 1, stderr: "coat: the recipe doesn't meet its own tolerance\n" }
  })
}

test "history has a line for each kind of event" {
  with_saved("every_event", _ => {
    expect run_command("history run") == CommandResult {
      stdout: """
        2027-01-05T08:00:00.123456Z  run 5e1f0c7a9b3d4e6f8a0b1c2d3e4f5a6b created, with 2 layers
        2027-01-05T08:01:00.123456Z  step 1: TiO2 on layer 1 for up to 10 s
        2027-01-05T08:02:00.123456Z  step 1: grew 16.000 nm
        2027-01-05T08:03:00.123456Z  layer 1 finished at 16.000 nm
        2027-01-05T08:04:00.123456Z  paused, with all growth recorded
        2027-01-05T08:05:00.123456Z  step 2: SiO2 on layer 2 for up to 10 s
        2027-01-05T08:06:00.123456Z  layer 2 was interrupted at 0.000 to 110.000 nm
        2027-01-05T08:07:00.123456Z  no rescue was found: strip the lenses
        2027-01-05T08:08:00.123456Z  measurement 1: layer 2 measured at 4.000 to 5.000 nm
        2027-01-05T08:09:00.123456Z  measurement 1 was withdrawn
        2027-01-05T08:10:00.123456Z  measurement 2: layer 2 measured at 40.000 to 41.000 nm
        2027-01-05T08:11:00.123456Z  rescued by revision 1: still to deposit [82.500] nm
        2027-01-05T08:12:00.123456Z  layer 2 set to 123.500 nm by revision 2: still to deposit [83.000] nm

        """,
    }
  })
}

test "status goes by the lines before a torn one" {
  with_saved("every_event", saved => {
    write_file("run/journal", saved[..saved.size - 63])
    expect run_command("status run") == CommandResult {
      stdout: """
        Ready for layer 2 of 2, by revision 1.

        layer  material  designed nm      deposited nm       measured nm            final nm
            1  TiO2           16.000            16.000                 -              16.000
            2  SiO2          123.000  0.000 to 110.000  40.000 to 41.000  122.500 to 123.500

         color        reflects %  allowed %
        540 nm  0.0116 to 0.0210  0 to 0.25
        550 nm  0.0084 to 0.0208  0 to 0.25
        560 nm  0.0483 to 0.0801  0 to 0.25

        """,
      stderr: "coat: the journal's last line is torn or damaged, and is left out\n",
    }
  })
}

test "nothing is decided from a journal with a changed reading" {
  with_saved("every_event", saved => {
    damaged = saved.replace(`"growth":16`, `"growth":15`)
    write_file("run/journal", damaged)
    expect run_command("rescue run") == fault("the journal is damaged at line 3")
    expect journal_text() == damaged
  })
}

test "while a controller waits for its chamber, a recorded interruption still shows" {
  with_saved("crashed_twice_in_layer_3", _ => {
    is_recorded = each(false, true)
    if is_recorded { expect run_command("measure run 3 24 25").exit_code == 0 }
    _ = start_command(shop.coat)
    wait(1s)
    expect run_command("status run").stdout
      .starts_with(if is_recorded { "Interrupted in layer 3" } else { "Running layer 3" })
  })
}

test "inspect shows each coat's true thickness" {
  in_shop(() => {
    write_file(
      "bench/lenses.json",
      """
        \{"run": "5e1f0c7a9b3d4e6f8a0b1c2d3e4f5a6b", "last_step": 2, "revision": 0,
         "coats": [\{"layer": 1, "material": "TiO2", "nm": 16},
                   \{"layer": 2, "material": "SiO2", "nm": 40.371}]}
        """,
    )

    expect run_command("inspect bench") == CommandResult {
      stdout: """
        layer  material  true nm
            1  TiO2       16.000
            2  SiO2       40.371

        """,
    }
  })
}
