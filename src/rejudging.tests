// These tests give the real commands a journal whose recipe was saved by a build with a weaker
// test.
import server/scenarios { CommandResult, read_file, run_command, write_file }
import ./main

with scenarios

const saved_journals = embed "journals/"

// The scene has that journal in the folder run/, and is given its text.
fn with_saved(name: Str, scene: fn(Str)) {
  (_, bytes) = saved_journals.first_where(file => file.0 == name) else panic("it's in journals/")
  scenarios.run(main.main, autostart: false, files: [("run/journal", bytes)], () => {
    scene(journal_text())
  })
}

fn journal_text() -> Text { read_file("run/journal") else panic("there's a journal") }

test "a saved rescue that misses the tolerance is replaced, and only once" {
  with_saved("stuck", before => {
    ready = "Ready for layer 1 of 6, by revision 2.\n"
    result = run_command("rescue run")
    expect result.exit_code == 0 and result.stdout.starts_with("rescued by revision 2: ")
    expect result.stdout.ends_with(ready)
    after = journal_text()
    expect after.starts_with(before) and after.lines().size == before.lines().size + 1
    expect run_command("rescue run") == CommandResult { stdout: ready }
    expect journal_text() == after
  })
}

test "a saved rescue that has gone too far to replace ends in a recommendation to strip" {
  with_saved("hopeless", before => {
    expect run_command("rescue run") == CommandResult {
      exit_code: 1,
      stdout: """
        no rescue was found: strip the lenses
        Strip the lenses. Even the closest plan that was found misses the tolerance.

        """,
    }

    expect journal_text().starts_with(before)
  })
}
