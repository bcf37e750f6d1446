// Whether a run's recipe passes, which means that the lenses are shown to end up within tolerance
// at every thickness in the narrowed ranges. All code that judges a run asks here. The claims on
// what's recorded spell out `tolerance.is_met` instead, so that a slip here can't change them too.
import ./events { Setting }
import ./run { Run }
import ./thickness { Amount }
import ./tolerance

// Whether this plan would pass, if it were followed from now on.
pub fn would_pass(run: Run, plan: [Amount]) -> Bool {
  tolerance.is_met(run.design, run.outlook_with(plan))
}

// Whether the recipe that's in force passes. It's false if there's none.
pub fn passes(run: Run) -> Bool { run.has_recipe_in_force() and would_pass(run, run.remaining) }

// The setting that's next, which lifts any advice to strip if its revision passes.
pub fn judged_setting(run: Run, layer: Int, nm: Amount) -> Setting {
  setting = run.next_setting(layer, nm)
  if run.phase is not :condemned(_) or not run.allows(:setting(setting)) { return setting }
  revised = run.after(:setting(setting))
  Setting { ..setting, lifts_advice: would_pass(revised, revised.remaining) }
}
