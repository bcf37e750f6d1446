import io
import json
import net
import server/scenarios { CommandResult, read_file, run_command, start_command, wait, write_file }
import ./events
import ./samples
import ./shop {
  check_lenses_are_good, check_rules, fault, run_until, saved_history, true_lenses, with_run,
}
import ./story { Story }
import ./thickness

with scenarios

test "an undisturbed run deposits just the recipe, and running it again deposits nothing" {
  with_run(samples.antireflection_json, _ => {
    expect run_command(shop.coat) == CommandResult {
      stdout: """
        layer 1 finished at 13.700 nm
        layer 2 finished at 39.100 nm
        layer 3 finished at 49.100 nm
        layer 4 finished at 21.100 nm
        layer 5 finished at 35.500 nm
        layer 6 finished at 104.700 nm
        Complete, by the original recipe.

        """,
    }

    check_lenses_are_good()
    (journal_before, lenses_before) = (read_file("run/journal"), true_lenses())
    expect run_command(shop.coat) == CommandResult { stdout: "Complete, by the original recipe.\n" }
    expect read_file("run/journal") == journal_before and true_lenses() == lenses_before
  })
}

test "a run that's in progress can be looked at, and can't get a second controller" {
  with_run(samples.antireflection_json, _ => {
    first = start_command(shop.coat)
    wait(60s)
    expect run_command("status run").stdout.starts_with("Running layer 2 of 6")
    expect run_command(shop.coat) == shop.busy()
    first.signal(:kill)
    wait(1s)
    expect run_command("status run").stdout.starts_with("Interrupted in layer 2 of 6")
    check_rules()
  })
}

test "a journal deposits nothing on lenses that it doesn't describe" {
  with_run(samples.antireflection_json, _ => {
    fresh_journal = read_file("run/journal") else ""
    controller = start_command(shop.coat)
    wait(10s)
    write_file("stale/lenses.json", read_file("bench/lenses.json") else "")
    wait(10s)
    controller.signal(:kill)
    wait(1s)
    before = true_lenses()

    _ = start_command("chamber spare")
    expect run_command("run run --chamber spare") == fault(Mismatch.bare_lenses.message)
    _ = start_command("chamber stale")
    expect run_command("run run --chamber stale") == fault(Mismatch.lenses_behind.message)
    _ = run_command("new second recipe.json")
    expect run_command("run second --chamber bench") == fault(Mismatch.other_run.message)
    write_file("run/journal", fresh_journal)
    expect run_command(shop.coat) == fault(Mismatch.journal_behind.message)
    expect true_lenses() == before
  })
}

test "a chamber that's missing or lost is reported" {
  with_run(samples.antireflection_json, chamber => {
    missing = run_command("run run --chamber nowhere")
    expect missing.exit_code == 3 and missing.stderr.contains("the chamber can't be reached")
    expect saved_history().entries.is_empty()

    controller = start_command(shop.coat)
    wait(20.5s)
    chamber.signal(each(:term, :kill))
    expect controller.wait_for_exit(1m) == 3 and controller.stderr().contains("during an exposure")
    check_rules()
  })
}

test "a signal pauses the run after its next reading, so it needs no rescue" {
  with_run(samples.antireflection_json, _ => {
    controller = start_command(shop.coat)
    wait(70.5s)
    (signal, exit_code) = each((SignalKind.int, 130), (SignalKind.term, 143), (SignalKind.hup, 129))
    controller.signal(signal)
    expect controller.wait_for_exit(10s) == exit_code
    expect controller.stdout().ends_with("Ready for layer 2 of 6, by the original recipe.\n")
    expect saved_history().entries.last()?.event == :paused

    expect run_command(shop.coat).stdout.ends_with("Complete, by the original recipe.\n")
    check_lenses_are_good()
  })
}

// The example's first reading is lost, and a rescue leaves this much to deposit in that layer.
fn rescued_by(top_up: thickness.Amount) -> List<Event> {
  var story = Story.interrupted(samples.antireflection(), seconds: 1)
  story.rescue([top_up] + story.run.remaining[1..])
  story.told
}

test "a rescue that's read back is followed if it meets tolerance" {
  with_run(samples.antireflection_json, _ => {
    lines = samples.journal_lines(samples.antireflection(), rescued_by(13.5))
    write_file("run/journal", lines.join(""))
    expect run_command(shop.coat).stdout.ends_with("Complete, by revision 1.\n")
    check_lenses_are_good()
  })
}

test "a rescue or a first recipe that's read back isn't followed if it misses tolerance" {
  with_run(samples.antireflection_json, _ => {
    var too_thick = samples.antireflection()
    too_thick.layers[0].nm = 30
    (design, told) = each((samples.antireflection(), rescued_by(30)), (too_thick, List<Event>()))
    saved = samples.journal_lines(design, told).join("")
    write_file("run/journal", saved)
    expect run_command("status run").stdout.contains("out of tolerance")
    expect run_command("history run").stdout.lines().size == told.size + 1
    expect read_file("run/journal") == saved

    revision = saved_history().run.revision + 1
    result = run_command(shop.coat)
    expect result.exit_code == 0 and result.stdout.starts_with("rescued by revision {revision}: ")
    expect result.stdout.ends_with("Complete, by revision {revision}.\n")
    check_lenses_are_good()
  })
}

// Plays a chamber in the folder `faulty`, which gives this answer to its first order.
fn answer_once(reading: events.Reading) {
  io.make_folders("faulty")
  listener = net.listen_at("faulty/socket")
  :ok(connection) = listener.next_client() else panic("the controller connects")
  var channel = protocol.Channel.new(take connection)
  channel.send(Greeting { last_stamp: :unstamped })
  expect channel.receive<protocol.Order>()?.exposure.step == 1
  channel.send(reading)
  expect channel.receive<protocol.Order>() is none
}

test "a reading that doesn't fit its exposure isn't recorded, and nothing more is asked for" {
  with_run(samples.hasty_json, _ => {
    (step, growth) = each((1, thickness.Nm.units(6601)), (2, thickness.Nm(6)))
    controller = start_command("run run --chamber faulty")
    scenarios.main_host().run_function(() => {
      answer_once(events.Reading { step, growth }) catch e { panic("the chamber failed: {e}") }
    })

    expect controller.wait_for_exit(1m) == 3 and controller.stderr().contains("doesn't fit")
    expect saved_history().entries.size == 1 and saved_history().run.phase is :exposing(_)
  })
}

test "a run can be kept in its chamber's folder" {
  with_run(samples.hasty_json, _ => {
    wait(1s)
    expect run_command("new bench recipe.json").exit_code == 0
    expect run_command("status bench").stdout.starts_with("Ready for layer 1 of 2")
    expect run_command("run bench --chamber bench").exit_code == 0
  })
}

test "wherever a run and a chamber are kept, and whichever starts first, they work together" {
  with_run(samples.hasty_json, _ => {
    (run, chamber) = (each("shop", "shop/run", "."), each("shop", "shop/bench", "."))
    expect run_command("new {run} recipe.json").exit_code == 0
    command = "run {run} --chamber {chamber}"
    (first, second) = each((command, "chamber {chamber}"), ("chamber {chamber}", command))
    _ = start_command(first)
    wait(1s)
    _ = start_command(second)
    wait(1m)
    expect run_command("status {run}").stdout.starts_with("Complete, by the original recipe.")
  })
}

fn copy_run(from: Str, to: Str) {
  write_file("{to}/journal", read_file("{from}/journal") else panic("there's a run"))
}

test "a journal deposits nothing on lenses that a copy of it has brought just as far" {
  with_run(samples.hasty_json, _ => {
    _ = shop.start_chamber("spare")
    copy_run("run", "twin")
    run_until(1.5s, :term, chamber: "spare")
    run_until(1.5s, :term, run: "twin")
    before = true_lenses()
    expect before.last_step == saved_history().run.last_step
    expect run_command(shop.coat) == fault(Mismatch.other_copy.message)
    expect true_lenses() == before
  })
}

// One exposure is carried out, and is read unless the controller is killed.
data Turn { is_twin: Bool, is_spare: Bool, is_killed: Bool, is_copied_after: Bool }

test "however runs are copied and chambers mixed up, a journal coats only lenses that it bounds" (
  turns: [Turn; 5],
) {
  with_run(samples.antireflection_json, _ => {
    _ = shop.start_chamber("spare")
    copy_run("run", "twin")
    for turn in turns {
      (run, other) = if turn.is_twin { ("twin", "run") } else { ("run", "twin") }
      chamber = if turn.is_spare { "spare" } else { "bench" }
      before = true_lenses(chamber)
      run_until(0.5s, if turn.is_killed { :kill } else { :term }, run, chamber)
      if true_lenses(chamber) != before { check_rules(run, chamber) }
      if turn.is_copied_after { copy_run(run, other) }
    }
  })
}

test "lenses that were saved without a stamp are still known by their run and their count" {
  with_run(samples.hasty_json, chamber => {
    run_until(1.5s, :term)
    chamber.signal(:term)
    wait(1s)
    saved = read_file("bench/lenses.json") else panic("there are lenses")
    (start, some(rest)) = saved.cut_text(`"last_stamp"`) else panic("they have a stamp")
    write_file("bench/lenses.json", start + (rest.cut(',').1 else ""))
    expect true_lenses().last_stamp is :unstamped
    _ = start_command("chamber bench")
    expect run_command(shop.coat).exit_code == 0
    check_lenses_are_good()
  })
}

test "a run that's measured in its first exposure refuses another chamber's bare lenses" {
  with_run(samples.seldom_read_json(), _ => {
    _ = start_command("chamber spare")
    run_until(9s, :kill)
    nm = true_lenses().coats[0].nm
    expect run_command("measure run 1 {nm - 0.1} {nm + 0.1}").exit_code == 0

    before = shop.journal_text()
    result = run_command("run run --chamber spare")
    expect result.exit_code == 3 and result.stderr.contains("measurement")
    expect shop.journal_text() == before and true_lenses("spare").coats.is_empty()

    expect run_command(shop.coat).stdout.ends_with("Complete, by revision 1.\n")
    check_lenses_are_good()
  })
}

test "bare lenses are refused just while some layer's range starts above 0" {
  with_run(samples.antireflection_json.replace("0.15", "100"), _ => {
    _ = start_command("chamber spare")
    run_until(9s, :kill)

    // Layer 1 gets no more, and layer 2 loses its first reading too.
    expect run_command("set run 1 1.65").exit_code == 0
    run_until(9s, :kill)
    (commands, is_refused): (List<Text>, Bool) = each(
      ([], false),
      (["measure run 1 0 3", "measure run 2 0 8"], false),
      (["measure run 1 0.001 3"], true),
      (["measure run 2 0.001 8"], true),
      (["measure run 1 1 3", "withdraw run 1"], false),
      (["measure run 1 1 3", "measure run 2 1 8", "withdraw run 2"], true),
    )

    for command in commands { expect run_command(command).exit_code == 0 }

    before = shop.journal_text()
    expect saved_history().run.finished.size == 1 and saved_history().run.last_step_read == 0
    result = run_command("run run --chamber spare")
    if is_refused {
      expect result == fault(Mismatch.bare_lenses.message) and shop.journal_text() == before
    } else {
      expect result.exit_code == 0
    }
  })
}

test "lenses are still bare after an exposure that added nothing" {
  with_run(samples.seldom_read_json(), _ => {
    run_until(9s, :kill)
    var untouched = true_lenses()
    untouched.coats[0].nm = 0
    write_file("spare/lenses.json", json.encode(untouched))
    _ = start_command("chamber spare")

    expect run_command("measure run 1 2 3").exit_code == 0
    expect run_command("run run --chamber spare") == fault(Mismatch.bare_lenses.message)
  })
}
