// These tests crash the real commands, and compare the journal with what's truly on the lenses.
import tasks
import server/scenarios {
  CommandResult, HostProcess, power_loss, read_file, run_command, start_command, wait,
}
import ./samples
import ./shop {
  check_lenses_are_good, check_rules, run_until, saved_history, true_lenses, with_run, with_saved,
}

with scenarios

// It also waits for an exposure that's under way to end.
fn restart_if_dead(chamber: HostProcess) {
  if chamber.wait_for_exit(5s) is not none { _ = start_command("chamber bench") }
  wait(1s)
}

// Does what an operator would after any failure, and checks that it ends in one of the two ways.
fn check_recovery(chamber: HostProcess) {
  restart_if_dead(chamber)
  check_rules()
  before = saved_history()
  exit_code = run_command(shop.coat).exit_code
  after = saved_history()
  expect after.entries.first_items(before.entries.size) == before.entries
  if after.run.phase is :condemned(_) {
    check_rules()
    expect exit_code == 1 and after.run.last_step == before.run.last_step

    // One lost reading in the first layer is always rescued.
    expect after.run.layer_number() == 2 or after.run.current.high - after.run.current.low > 6.6
  } else {
    check_lenses_are_good()
    expect exit_code == 0
  }
}

test "a killed run is bounded, rescued and finished" {
  with_run(samples.antireflection_json, _ => {
    run_until(70.5s, :kill)
    check_rules()
    rescued = run_command(shop.coat)
    lines = rescued.stdout.lines()
    expect rescued.exit_code == 0 and lines[0].starts_with("layer 2 was interrupted at ")
    expect lines[1].starts_with("rescued by revision 1: ")
    expect lines.last() == "Complete, by revision 1." and true_lenses().revision == 1
    check_lenses_are_good()
  })
}

test "rescue saves its decision without the chamber, and only once" {
  with_run(samples.hasty_json, chamber => {
    run_until(0.5s, :kill)
    chamber.signal(:kill)
    expect run_command("rescue run").stdout.ends_with("Ready for layer 1 of 2, by revision 1.\n")
    saved = read_file("run/journal")
    expect run_command("rescue run").stdout == "Ready for layer 1 of 2, by revision 1.\n"
    expect read_file("run/journal") == saved and true_lenses().revision == 0
    expect run_command("history run").stdout.contains("layer 1 was interrupted at 0.000 to 6.600")
  })
}

test "a run that passes with just what was left is rescued" {
  (name, layers) = each(("two_layers_pass_unchanged", 2), ("one_layer_passes_unchanged", 1))
  with_saved(name, _ => {
    expect run_command("rescue run").exit_code == 0
    expect run_command("rescue run")
      == CommandResult { stdout: "Ready for layer 1 of {layers}, by revision 1.\n" }
  })
}

test "a run that lost too long a reading is still stripped" {
  with_saved("read_too_seldom", _ => {
    expect run_command("rescue run") == CommandResult {
      exit_code: 1,
      stdout: "layer 1 was interrupted at 0.000 to 3.300 nm\n{shop.no_rescue}{shop.strip_advice}",
    }
  })
}

test "lenses that should be stripped get nothing more" {
  with_run(samples.hasty_json, _ => {
    run_until(3.6s, :kill)
    before = true_lenses()
    for command in [shop.coat, shop.coat, "rescue run"] {
      result = run_command(command)
      expect result.exit_code == 1 and result.stdout.ends_with(shop.strip_advice)
    }

    expect true_lenses() == before and saved_history().entries.last()?.event is some(:strip(_))
    expect run_command("status run").stdout.contains("out of tolerance")
  })
}

test "whatever fails during a run, the rules hold" {
  with_run(samples.hasty_json, chamber => {
    wait(1s)
    _ = simulate(() => run_command(shop.coat))
    check_recovery(chamber)
  })
}

test "whatever fails during a rescue, the rules hold" {
  with_run(samples.hasty_json, chamber => {
    run_until(1.5s, :kill)
    _ = simulate(() => run_command(shop.coat))
    check_recovery(chamber)
  })
}

test "a rescue that's followed is durable, even if its first save went wrong" {
  with_run(samples.hasty_json, chamber => {
    run_until(1.5s, :kill)
    _ = simulate(() => run_command("rescue run"))
    restart_if_dead(chamber)
    _ = start_command(shop.coat)
    expect scenarios.becomes_true(10s, () => true_lenses().revision == 1)
    power_loss()
    check_recovery(chamber)
  })
}

// The run's recipe is replaced by one that an earlier build might have let through.
fn save_unfit_recipe() {
  var design = samples.parsed(samples.hasty_json)
  design.layers[0].nm = 26
  scenarios.write_file("run/journal", samples.header(design).line().text)
}

test "whatever fails while a recipe is decided again, nothing is deposited by the old one" {
  with_run(samples.hasty_json, chamber => {
    save_unfit_recipe()
    wait(1s)
    _ = simulate(() => run_command(shop.coat))
    check_recovery(chamber)
    expect saved_history().entries[0].event is :rescue(_)
  })
}

test "two controllers that start at once deposit each layer once" {
  with_run(samples.hasty_json, _ => {
    results = simulate(only: [], () => tasks.map_index(2, _ => run_command(shop.coat)))
    expect results.any(result => result.exit_code == 0)
    expect results.all(result => result.exit_code == 0 or result == shop.busy())
    check_lenses_are_good()
    expect saved_history().run.revision == 0
  })
}

test "two rescues that start at once save one decision" {
  with_run(samples.hasty_json, _ => {
    run_until(0.5s, :kill)
    results = simulate(only: [], () => tasks.map_index(2, _ => run_command("rescue run")))
    expect results.any(result => result.exit_code == 0)
    expect results.all(result => result.exit_code == 0 or result == shop.busy())
    expect saved_history().entries.size == 3 and saved_history().run.revision == 1
    check_rules()
  })
}

test "two rescues that find an unfit recipe at once replace it once" {
  with_run(samples.hasty_json, _ => {
    save_unfit_recipe()
    results = simulate(only: [], () => tasks.map_index(2, _ => run_command("rescue run")))
    expect results.any(result => result.exit_code == 0)
    expect saved_history().entries.size == 1 and saved_history().run.revision == 1
  })
}

test "status and history say when they've left out a bad last line" {
  with_run(samples.hasty_json, _ => {
    run_until(1.5s, :kill)
    spoiled = (read_file("run/journal") else "").replace(`"step":2`, `"step":3`)
    scenarios.write_file("run/journal", spoiled)
    result = run_command(each("status run", "history run"))
    expect result.exit_code == 0
    expect result.stderr == "coat: the journal's last line is torn or damaged, and is left out\n"
    expect read_file("run/journal") == spoiled
  })
}

test "whichever byte of a journal is changed, status doesn't pass over it" (from_end: u16) {
  with_run(samples.hasty_json, _ => {
    run_until(1.5s, :kill)
    expect run_command("status run").stderr.is_empty()
    var bytes = scenarios.read_file_bytes("run/journal") else panic("there's a journal")
    bytes[bytes.size - 1 - Int(from_end) % bytes.size] ^= 1
    scenarios.write_file("run/journal", bytes)
    expect run_command("status run").stderr.contains("damaged")
  })
}

// The run is to be stripped. This returns a command that measures its top layer truly.
fn condemn() -> Text {
  // The chamber's rate drifts, so no fixed time is sure to fall within an exposure.
  controller = start_command(shop.coat)
  expect scenarios.becomes_true(10s, () => {
    saved_history().run.phase is :exposing(open) and open.layer == 2
  })

  wait(0.3s)
  controller.signal(:kill)
  wait(1s)
  expect run_command("rescue run").exit_code == 1
  nm = true_lenses().coats[1].nm
  "measure run 2 {nm - 0.25} {nm + 0.25}"
}

test "lenses that were to be stripped are measured, rescued and finished" {
  with_run(samples.hasty_json, _ => {
    expect run_command(condemn()).exit_code == 0
    check_rules()
    expect run_command(shop.coat).stdout.starts_with("rescued by revision 1: ")
    check_lenses_are_good()
  })
}

test "whatever fails while a layer is measured, what's printed is durable" {
  with_run(samples.hasty_json, chamber => {
    measure = condemn()
    before = true_lenses()
    printed = simulate(() => run_command(measure)).stdout
    power_loss()
    is_recorded = saved_history().run.last_measurement == 1
    expect is_recorded or printed.is_empty()

    restart_if_dead(chamber)
    expect run_command(shop.coat).exit_code == if is_recorded { 0 } else { 1 }
    if is_recorded { check_lenses_are_good() } else { expect true_lenses() == before }
  })
}

test "whatever fails while a false measurement is withdrawn, it's gone if that was printed" {
  with_run(samples.hasty_json, chamber => {
    _ = condemn()
    before = true_lenses()
    last_read = saved_history().run.current.low
    expect run_command("measure run 2 {last_read} {last_read}").exit_code == 0
    expect run_command("rescue run").exit_code == 0
    printed = simulate(() => run_command("withdraw run 1")).stdout
    power_loss()
    if not saved_history().run.standing.is_empty() {
      expect printed.is_empty()
      return
    }

    restart_if_dead(chamber)
    expect run_command(shop.coat).exit_code == 1 and true_lenses() == before
    check_rules()
  })
}

test "of two measurements at once that contradict each other, one is recorded" {
  with_run(samples.hasty_json, _ => {
    run_until(0.5s, :kill)
    commands = ["measure run 1 0 1", "measure run 1 5 6"]
    results = simulate(only: [], () => tasks.map_index(2, at => run_command(commands[at])))
    expect results.count(result => result.exit_code == 0) == 1
    expect saved_history().entries.size == 3 and saved_history().run.standing.size == 1
  })
}

test "if a withdrawal races a controller, nothing is deposited by the recipe that it undoes" {
  with_run(samples.hasty_json, _ => {
    expect run_command(condemn()).exit_code == 0 and run_command("rescue run").exit_code == 0
    commands = ["withdraw run 1", shop.coat]
    _ = simulate(only: [], () => tasks.map_index(2, at => run_command(commands[at])))
    told = saved_history().entries.map(entry => entry.event)
    withdrawn_at = told.find_where(event => event is :withdrawal(_)) else told.size
    expect not told[withdrawn_at..].any(event => event is :exposure(_))
    check_rules()
  })
}

// The run has lost a reading in its first layer, and this is enough to rescue it.
const set_first_layer = "set run 1 16.2"

test "a killed run is set by hand, and finished by that revision" {
  with_run(samples.hasty_json, _ => {
    run_until(0.5s, :kill)
    expect run_command(set_first_layer).stdout.ends_with("Ready for layer 1 of 2, by revision 1.\n")
    expect run_command(shop.coat) == CommandResult {
      stdout: """
        layer 1 finished at 12.900 to 19.500 nm
        layer 2 finished at 123.000 nm
        Complete, by revision 1.

        """,
    }

    check_lenses_are_good()
  })
}

test "whatever fails while a layer is set, what's printed is durable" {
  with_run(samples.hasty_json, chamber => {
    run_until(0.5s, :kill)
    printed = simulate(() => run_command(set_first_layer)).stdout
    power_loss()
    expect saved_history().run.revision == 1 or not printed.contains(" set to ")
    check_recovery(chamber)
  })
}

test "of two settings at once, neither undoes the other" {
  with_run(samples.hasty_json, _ => {
    run_until(0.5s, :kill)
    commands = [set_first_layer, "set run 2 122"]
    results = simulate(only: [], () => tasks.map_index(2, at => run_command(commands[at])))
    saved = results.count(result => result.exit_code == 0)
    expect saved > 0 and saved + results.count(result => result.exit_code == 3) == 2
    run = saved_history().run
    expect run.revision == saved and saved_history().entries.size == 2 + saved
    expect run.remaining[0] == if results[0].exit_code == 0 { 12.9 } else { 16 }
    expect run.remaining[1] == if results[1].exit_code == 0 { 122 } else { 123 }
  })
}

test "if a setting that doesn't pass races a controller, nothing is deposited by it" {
  with_run(samples.hasty_json, _ => {
    commands = ["set run 1 26", shop.coat]
    results = simulate(only: [], () => tasks.map_index(2, at => run_command(commands[at])))
    told = saved_history().entries.map(entry => entry.event)
    expect not told.any(event => event is :exposure(open) and open.revision == 1)
    if results[1].exit_code == 0 { check_lenses_are_good() } else { check_rules() }
  })
}

// One layer, which is good at about 100 nm and again at about 299. It takes a few exposures.
const one_layer_json = """
  \{"glass_index": 1.52,
   "materials": \{"MgF2": \{"index": 1.38, "nm_per_second": 60}},
   "layers": [\{"material": "MgF2", "nm": 100}],
   "tolerance": [\{"from_nm": 540, "to_nm": 560, "max_percent": 1.3}]}
  """

// The run is paused just past 100 nm, and a typo then gets it condemned.
fn condemn_by_typo() {
  expect run_command("set run 1 299").exit_code == 0
  controller = start_command(shop.coat)
  expect scenarios.becomes_true(10s, () => saved_history().run.last_step == 2)
  controller.signal(:term)
  expect controller.wait_for_exit(5s) == 143
  expect run_command("set run 1 2990").exit_code == 0 and run_command("rescue run").exit_code == 1
}

test "whatever fails while a setting lifts advice to strip, it's followed just if it's durable" {
  with_run(one_layer_json, chamber => {
    condemn_by_typo()
    before = true_lenses()
    printed = simulate(() => run_command("set run 1 299")).stdout
    power_loss()
    is_recorded = saved_history().run.revision == 3
    expect is_recorded or printed.is_empty()

    restart_if_dead(chamber)
    expect run_command(shop.coat).exit_code == if is_recorded { 0 } else { 1 }
    if is_recorded { check_lenses_are_good() } else { expect true_lenses() == before }
    expect true_lenses().revision == if is_recorded { 3 } else { 1 }
  })
}
