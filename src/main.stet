// coat: runs a coating recipe in a simulated chamber, and rescues the run after a crash.
import cli
import io
import system
import ./recipe { Recipe }
import ./report
import ./tolerance

// Coats lenses in a simulated chamber, and rescues a run that was interrupted.
type Command =
  | check(recipe: cli.File)  // show what a recipe reflects

Command is cli.Cli

table Exit         | code: u8 {
  ok               | 0
  out_of_tolerance | 1
  bad_recipe       | 2
}

type BadRecipe { reason: Text }

fn read_recipe(file: cli.File) -> Recipe {
  source = io.read(file.path()) catch e { fail BadRecipe { reason: "{e}" } }
  recipe.parse(source) catch e { fail BadRecipe { reason: "{file.text()}: {e}" } }
}

fn check_recipe(design: Recipe) -> Exit {
  Stdout.write(report.spectrum(design, design.as_designed()))
  if tolerance.is_met(design, design.as_designed()) { :ok } else { :out_of_tolerance }
}

fn perform(command: Command) -> Exit {
  match command {
    :check(file) => check_recipe(read_recipe(file))
  }
}

fn complain(exit: Exit, message: Str) -> u8 {
  io.report(exit.code, "coat: {system.unquoted_line(message)}")
}

fn main() -> u8 {
  command = cli.read<Command>("coat") catch e { return cli.report(e) }
  exit = perform(command) catch e { return complain(:bad_recipe, e.reason) }
  exit.code
}
