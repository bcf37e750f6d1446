// A simulated machine with a chamber running on it, for tests of the real commands.
import json
import server/scenarios { HostProcess, read_file, run_command, start_command }
import ./history { History }
import ./lenses { Lenses }
import ./main
import ./textbook
import ./recipe

pub const coat = "run run --chamber bench"

pub const strip_advice =
  "Strip the lenses. Even the closest plan that was found misses the tolerance.\n"

// The scene begins with a new run in run/, and bare lenses in bench/.
pub fn with_run(recipe_json: [u8], scene: fn(HostProcess)) {
  scenarios.run(main.main, autostart: false, files: [("recipe.json", recipe_json)], () => {
    chamber = start_command("chamber bench")
    expect run_command("new run recipe.json").exit_code == 0
    scene(chamber)
  })
}

const saved_journals = embed "journals/"

// The scene has that journal in the folder run/, and is given its text.
pub fn with_saved(name: Str, scene: fn(Str)) {
  (_, bytes) = saved_journals.first_where(file => file.0 == name) else panic("it's in journals/")
  scenarios.run(main.main, autostart: false, files: [("run/journal", bytes)], () => {
    scene(journal_text())
  })
}

pub fn journal_text() -> Text { read_file("run/journal") else panic("there's a journal") }

pub fn saved_history(folder: Str = "run") -> History {
  history.replay(read_file("{folder}/journal") else "") catch _ { panic("the journal is damaged") }
}

pub fn true_lenses(chamber: Str = "bench") -> Lenses {
  json.try_decode<Lenses>(read_file("{chamber}/lenses.json") else "") else panic("there are lenses")
}

// What has to be true of the journal and the lenses at any moment, if no false measurement stands.
pub fn check_rules(folder: Str = "run", chamber: Str = "bench") {
  run = saved_history(folder).run
  batch = true_lenses(chamber)
  expect batch.revision <= run.revision and batch.last_step <= run.last_step

  // A layer that was deposited again would be a second coat with its number.
  for at in 1..batch.coats.size { expect batch.coats[at - 1].layer < batch.coats[at].layer }

  for at, nm in true_thicknesses(run.design, batch) {
    if at < run.finished.size {
      expect F64(run.finished[at].low) <= nm <= F64(run.finished[at].high)
    } else if at == run.finished.size {
      expect F64(run.current.low) <= nm <= F64(run.bounded_layer().thickness.high)
    } else {
      expect nm == 0.0
    }

    if at <= run.finished.size {
      expect F64(run.narrowed(at + 1).low) <= nm <= F64(run.narrowed(at + 1).high)
    }
  }
}

pub fn check_lenses_are_good() {
  check_rules()
  run = saved_history().run
  expect run.phase is :complete
    and textbook.is_in_tolerance(run.design, true_thicknesses(run.design, true_lenses()))
}

fn true_thicknesses(design: recipe.Recipe, batch: Lenses) -> List<F64> {
  var nanometers = design.layers.map(_ => 0.0)
  for layer in batch.coats { nanometers[layer.layer - 1] += F64(layer.nm) }

  nanometers
}
