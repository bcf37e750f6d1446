// A simulated machine for tests of the real commands, and the lines that several of them expect.
import json
import unix { SignalKind }
import server/scenarios { CommandResult, HostProcess, read_file, run_command, start_command, wait }
import ./history { History }
import ./lenses { Lenses }
import ./main
import ./recipe
import ./samples
import ./textbook

pub const coat = "run run --chamber bench"

pub const no_rescue = "no rescue was found: strip the lenses\n"

pub const strip_advice =
  "Strip the lenses. Even the closest plan that was found misses the tolerance.\n"

// How a command ends when there's trouble with the disk, the journal or the chamber.
pub fn fault(message: Str) -> CommandResult {
  CommandResult { exit_code: 3, stderr: "coat: {message}\n" }
}

pub fn busy() -> CommandResult { fault("another controller is working on that run") }

// The scene begins with nothing running, the example in recipe.json, and any other files.
pub fn in_shop(files: [(Str, [u8])] = [], scene: fn()) {
  scenarios.run(main.main, autostart: false, files: files, () => {
    scenarios.write_file("recipe.json", samples.antireflection_json)
    scene()
  })
}

// The scene begins with a new run of this recipe in run/, and a chamber starting in bench/.
pub fn with_run(recipe_json: [u8], scene: fn(HostProcess)) {
  in_shop(() => {
    scenarios.write_file("recipe.json", recipe_json)
    chamber = start_command("chamber bench")
    expect run_command("new run recipe.json").exit_code == 0
    scene(chamber)
  })
}

const saved_journals = embed "journals/"

// The scene has that journal in run/, and is given its text. journals/README.md describes them.
pub fn with_saved(name: Str, scene: fn(Str)) {
  (_, bytes) = saved_journals.first_where(file => file.0 == name) else panic("it's in journals/")
  in_shop([("run/journal", bytes)], () => scene(journal_text()))
}

// It's listening by the time that this returns.
pub fn start_chamber(folder: Str = "bench") -> HostProcess {
  chamber = start_command("chamber {folder}")
  wait(1s)
  chamber
}

// Starts a controller, sends it the signal after this long, and gives it time to end.
pub fn run_until(time: Duration, signal: SignalKind, run: Str = "run", chamber: Str = "bench") {
  controller = start_command("run {run} --chamber {chamber}")
  wait(time)
  controller.signal(signal)
  wait(2s)
}

pub fn journal_text() -> Text { read_file("run/journal") else panic("there's a journal") }

pub fn saved_history(folder: Str = "run") -> History {
  history.replay(read_file("{folder}/journal") else "") catch _ { panic("the journal is damaged") }
}

pub fn true_lenses(chamber: Str = "bench") -> Lenses {
  json.try_decode<Lenses>(read_file("{chamber}/lenses.json") else "") else panic("there are lenses")
}

// What has to be true of the journal and the lenses at any moment, if no false measurement stands.
pub fn check_rules(folder: Str = "run", chamber: Str = "bench") {
  run = saved_history(folder).run
  batch = true_lenses(chamber)
  expect batch.revision <= run.revision and batch.last_step <= run.last_step

  // A layer that was deposited again would be a second coat with its number.
  for at in 1..batch.coats.size { expect batch.coats[at - 1].layer < batch.coats[at].layer }

  for at, nm in true_thicknesses(run.design, batch) {
    if at < run.finished.size {
      expect F64(run.finished[at].low) <= nm <= F64(run.finished[at].high)
    } else if at == run.finished.size {
      expect F64(run.current.low) <= nm <= F64(run.bounded_layer().thickness.high)
    } else {
      expect nm == 0.0
    }

    if at <= run.finished.size {
      expect F64(run.narrowed(at + 1).low) <= nm <= F64(run.narrowed(at + 1).high)
    }
  }
}

pub fn check_lenses_are_good() {
  check_rules()
  run = saved_history().run
  expect run.phase is :complete
    and textbook.is_in_tolerance(run.design, true_thicknesses(run.design, true_lenses()))
}

fn true_thicknesses(design: recipe.Recipe, batch: Lenses) -> List<F64> {
  var nanometers = design.layers.map(_ => 0.0)
  for layer in batch.coats { nanometers[layer.layer - 1] += F64(layer.nm) }

  nanometers
}
