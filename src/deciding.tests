// These tests have the real command decide about runs that lost a reading near their limits.
import server/scenarios { CommandResult, run_command }
import ./shop { with_saved }

with scenarios

test "a run that passes with just what was left is rescued" {
  (name, layers) = each(("pair", 2), ("single", 1))
  with_saved(name, _ => {
    expect run_command("rescue run").exit_code == 0
    expect run_command("rescue run")
      == CommandResult { stdout: "Ready for layer 1 of {layers}, by revision 1.\n" }
  })
}

test "a run that lost too long a reading is still stripped" {
  with_saved("splitter", _ => {
    expect run_command("rescue run") == CommandResult {
      exit_code: 1,
      stdout: """
        layer 1 was interrupted at 0.000 to 3.300 nm
        no rescue was found: strip the lenses
        Strip the lenses. Even the closest plan that was found misses the tolerance.

        """,
    }
  })
}
