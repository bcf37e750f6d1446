// These tests run the real main on a simulated machine.
import server/scenarios { CommandResult, read_file, run_command, write_file }
import ./samples

with scenarios

fn in_shop(scene: fn()) {
  scenarios.run(main, autostart: false, files: [("ar.json", samples.antireflection_json)], scene)
}

test "check shows each color, and says which are out of tolerance" {
  in_shop(() => {
    expect run_command("check ar.json").exit_code == 0
    narrow = samples.antireflection_json.replace(`"step_nm": 20`, `"step_nm": 140`)
    write_file("wide.json", narrow.replace("680", "700"))
    expect run_command("check wide.json") == CommandResult {
      exit_code: 1,
      stdout: """
         color  reflects %  allowed %
        420 nm      0.0975  0 to 0.15
        560 nm      0.0861  0 to 0.15
        700 nm      0.2124  0 to 0.15  out of tolerance

        """,
    }
  })
}

test "a recipe that can't be read is refused" {
  in_shop(() => {
    write_file("bad.json", samples.antireflection_json.replace("13.7", "-1"))
    bad = run_command("check bad.json")
    expect bad.exit_code == 2 and bad.stderr.starts_with(`coat: bad.json: "layers[0].nm"`)
    expect run_command("check none.json")
      == CommandResult { exit_code: 2, stderr: "coat: \"none.json\": no such file or folder\n" }
  })
}

test "a new run is ready for its first layer, and has a history" {
  in_shop(() => {
    expect run_command("new run ar.json") == CommandResult {}
    expect run_command("status run").stdout.starts_with("""
      Ready for layer 1 of 6, by the original recipe.

      layer  material  designed nm  deposited nm  final nm
          1  TiO2           13.700         0.000    13.700
          2  SiO2           39.100             -    39.100
      """)
    expect run_command("history run").stdout.ends_with(" created, with 6 layers\n")
    expect run_command("new run ar.json")
      == CommandResult { exit_code: 3, stderr: "coat: there's already a run in that folder\n" }
  })
}

test "a recipe that misses its own tolerance starts no run" {
  in_shop(() => {
    write_file("tight.json", samples.antireflection_json.replace("0.15", "0.05"))
    expect run_command("new run tight.json").exit_code == 1
    expect run_command("status run")
      == CommandResult { exit_code: 3, stderr: "coat: \"run/\": no such file or folder\n" }
  })
}

test "a damaged journal is reported, with its line" {
  in_shop(() => {
    _ = run_command("new run ar.json")
    write_file("run/journal", (read_file("run/journal") else "").replace("13.7", "31.7"))
    expect run_command("status run")
      == CommandResult { exit_code: 3, stderr: "coat: the journal is damaged at line 1\n" }
  })
}
