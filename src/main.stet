// coat: runs a coating recipe in a simulated chamber, and rescues the run after a crash.
import cli
import codec
import error
import io
import sockets
import system
import ./chamber { Speed }
import ./controller
import ./events { Event, Withdrawal }
import ./history { Header }
import ./journal { Journal }
import ./link { Link }
import ./recipe { Recipe }
import ./report
import ./run { Objection, Run }
import ./thickness { Amount, Nm, Range }
import ./tolerance
import ./verdict

// The chamber is only ever asked for an exposure that the journal has just accepted and synced.
claim before Link.expose(_, _, exposure, _) {
  last Journal.record(_, event) returned _ and event == :exposure(exposure)
}

claim before Link.expose(_, _, _, _) { Journal.record never failed }

// No command advises stripping while what's still to deposit passes unchanged.
claim before Journal.record(log, event) {
  if event is :strip(_) {
    not tolerance.is_met(log.run.design, log.run.outlook_with(log.run.remaining))
  }
}

// There's no other way to reach the chamber, or to write to a run's folder.
claim never uses network except [Link.connect, Link.expose, chamber.serve]

claim never uses files except [
  files.read,
  journal.create,
  journal.read,
  Journal.open,
  Journal.record,
  chamber.serve,
]

// Coats lenses in a simulated chamber, and rescues a run that was interrupted.
type Command =
  | check(recipe: cli.File)               // show what a recipe reflects
  | new(run: cli.File, recipe: cli.File)  // start a journal in the folder RUN
  | run(run: cli.File, Connection)        // deposit a run's layers, after a rescue if it needs one
  | rescue(run: cli.File)                 // decide what to do after a crash, but deposit nothing
  // say how thick a layer is now, in nm
  | measure(run: cli.File, layer: Int, low: Measured, high: Measured)
  | withdraw(run: cli.File, number: Int)  // stop trusting a measurement
  | set(run: cli.File, layer: Int, nm: Amount)  // revise the recipe, so that a layer ends at NM nm
  | status(run: cli.File)  // show a run's layers, its recipe and what it will reflect
  | history(run: cli.File)  // list all that has happened in a run
  | chamber(chamber: cli.File, Simulation)  // simulate a chamber, with its lenses in a folder
  | inspect(chamber: cli.File)  // show what's really on a simulated chamber's lenses

type Measured = Nm where it >= 0, "can't be negative"

data Connection {
  chamber: cli.File,  // the chamber's folder
}

data Simulation {
  speed: Speed = 1,  // run N times faster than real time
}

Command is cli.Cli
Connection is cli.Cli { chamber as "--chamber CHAMBER" }
Simulation is cli.Cli

table Exit         | code: u8 {
  ok               | 0
  out_of_tolerance | 1
  bad_input        | 2
  fault            | 3
}

type BadRecipe { reason: Text }

fn read_recipe(file: cli.File) -> Recipe {
  source = io.read(file.path()) catch e { fail BadRecipe { reason: "{e}" } }
  recipe.parse(source) catch e { fail BadRecipe { reason: "{file.text()}: {e}" } }
}

fn check_recipe(design: Recipe) -> Exit {
  Stdout.write(report.spectrum(design, design.as_designed()).text)
  if tolerance.is_met(design, design.as_designed()) { :ok } else { :out_of_tolerance }
}

fn create_run(folder: Path, design: Recipe) -> Exit {
  if not tolerance.is_met(design, design.as_designed()) {
    return complain(:out_of_tolerance, "the recipe doesn't meet its own tolerance")
  }

  journal.create(folder, Header {
    run: codec.hex(Random.bytes(16)),
    at: Clock.now(),
    recipe: design,
  })

  :ok
}

fn coat_lenses(folder: Path, chamber_folder: Path) -> Exit {
  var log = Journal.open(folder)
  pause = controller.coat(edit log, chamber_folder)
  exit = conclude(log)

  // Shells expect a program to end by the signal that it received.
  if pause is some(signal) { Signals.exit_with_signal(signal) }
  exit
}

fn decide_rescue(folder: Path) -> Exit {
  var log = Journal.open(folder)
  controller.recover(edit log)
  conclude(log)
}

fn measure_layer(folder: Path, layer: Int, low: Measured, high: Measured) -> Exit {
  if low > high { return complain(:bad_input, "LOW is above HIGH") }
  amend_run(folder, run => :measurement(run.next_measurement(layer, Range { low, high })))
}

fn withdraw_measurement(folder: Path, number: Int) -> Exit {
  amend_run(folder, _ => :withdrawal(Withdrawal { measurement: number }))
}

fn set_layer(folder: Path, layer: Int, nm: Amount) -> Exit {
  // A setting never leaves advice to strip standing over a recipe that passes.
  claim before print_headline(left) {
    if left.run.phase is :condemned(_) { not tolerance.is_met(left.run.design, left.run.outlook()) }
  }

  amend_run(folder, run => :setting(verdict.judged_setting(run, layer, nm)))
}

// It exits with 0 whatever the verdict is, since the amendment was recorded.
fn amend_run(folder: Path, amendment_to: fn(Run) -> Event) -> Exit {
  var log = Journal.open(folder)
  controller.amend(edit log, amendment_to(log.run))
  print_headline(log)
  :ok
}

fn print_headline(log: Journal) {
  Console.print(report.headline(log.run, has_controller: false, passes: log.passes))
}

fn conclude(log: Journal) -> Exit {
  print_headline(log)
  if log.passes { :ok } else { :out_of_tolerance }
}

fn show_status(folder: Path) -> Exit {
  snapshot = journal.read(folder)
  print(report.status(snapshot.history.run, snapshot.has_controller))
}

// Being told to stop is how a chamber is meant to end.
fn simulate_chamber(folder: Path, speed: Speed) -> Exit {
  _ = sockets.until_signal([:int, :term, :hup], 5s, () => chamber.serve(folder, speed))
  :ok
}

fn print(text: Str) -> Exit {
  Stdout.write(text)
  :ok
}

fn perform(command: Command) -> Exit {
  match command {
    :check(file) => check_recipe(read_recipe(file))
    :new(folder, file) => create_run(folder.path(), read_recipe(file))
    :run(folder, connection) => coat_lenses(folder.path(), connection.chamber.path())
    :rescue(folder) => decide_rescue(folder.path())
    :measure(folder, layer, low, high) => measure_layer(folder.path(), layer, low, high)
    :withdraw(folder, number) => withdraw_measurement(folder.path(), number)
    :set(folder, layer, nm) => set_layer(folder.path(), layer, nm)
    :status(folder) => show_status(folder.path())
    :history(folder) => print(report.timeline(journal.read(folder.path()).history))
    :chamber(folder, simulation) => simulate_chamber(folder.path(), simulation.speed)
    :inspect(folder) => print(report.coats(chamber.read_lenses(folder.path())))
  }
}

fn complain(exit: Exit, message: Str) -> Exit {
  Log.line("coat: {system.unquoted_line(message)}")
  exit
}

fn main() -> u8 {
  command = cli.read<Command>("coat") catch e { return cli.report(e) }
  exit = perform(command) catch e {
    match e {
      BadRecipe(bad) => complain(:bad_input, bad.reason)
      Objection(objection) => complain(:bad_input, report.explain(objection))
      io.Error(cause) => complain(:fault, "{cause}")
      error.Error(cause) => complain(:fault, "{cause}")
      journal.Refusal(refusal) => complain(:fault, refusal.message)
      controller.Mismatch(mismatch) => complain(:fault, mismatch.message)
      history.Damaged(damage) =>
        complain(:fault, "the journal is damaged at line {damage.line_number}")
    }
  }

  exit.code
}
