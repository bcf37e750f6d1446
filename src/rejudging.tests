// These tests give the real commands a journal whose recipe was saved by a build with a weaker
// test.
import json
import server/scenarios { CommandResult, run_command, start_command, write_file }
import ./events { Event, Plan }
import ./lenses { Coat, Lenses }
import ./run { Run }
import ./samples
import ./shop {
  check_lenses_are_good, check_rules, journal_text, saved_history, true_lenses, with_run,
  with_saved,
}
import ./story { Story }
import ./textbook
import ./thickness { Nm }
import ./tolerance

with scenarios

test "a saved rescue that misses the tolerance is replaced, and only once" {
  with_saved("held_in_layer_1", before => {
    ready = "Ready for layer 1 of 6, by revision 2.\n"
    result = run_command("rescue run")
    expect result.exit_code == 0 and result.stdout.starts_with("rescued by revision 2: ")
    expect result.stdout.ends_with(ready)
    after = journal_text()
    expect after.starts_with(before) and after.lines().size == before.lines().size + 1
    expect run_command("rescue run") == CommandResult { stdout: ready }
    expect journal_text() == after
  })
}

test "a run whose recipe doesn't pass is held until it's decided again" {
  with_saved("held_in_layer_1", before => {
    held = run_command("status run")
    expect held.stdout.starts_with("Held in layer 1 of 6. No rescue has been decided yet.\n\n")
    expect held.exit_code == 0 and held.stdout.contains("out of tolerance")
    expect journal_text() == before

    _ = run_command("rescue run")
    expect run_command("status run").stdout.starts_with("Ready for layer 1 of 6, by revision 2.")
  })
}

test "a saved rescue that's far off is replaced by way of the original design" {
  with_saved("held_far_from_design", _ => {
    expect run_command("rescue run") == CommandResult {
      stdout: """
        rescued by revision 2: still to deposit [13.535, 39.100, 49.100, 21.100, 35.500, 104.700] nm
        Ready for layer 1 of 6, by revision 2.

        """,
    }
  })
}

test "a saved rescue that has gone too far to replace ends in a recommendation to strip" {
  with_saved("held_too_late", before => {
    expect run_command("rescue run")
      == CommandResult { exit_code: 1, stdout: shop.no_rescue + shop.strip_advice }

    expect journal_text().starts_with(before)
  })
}

// Each command gives this verdict on a complete run, and none changes its journal.
fn check_verdict(verdict: Str, exit_code: u8) {
  before = journal_text()
  for command in ["rescue run", shop.coat] {
    expect run_command(command) == CommandResult { exit_code, stdout: "{verdict}\n" }
  }

  status = run_command("status run")
  expect status.exit_code == 0 and status.stdout.starts_with("{verdict}\n\n")
  expect status.stdout.contains("out of tolerance") == (exit_code == 1)
  expect run_command("history run").exit_code == 0 and journal_text() == before
}

test "a complete run whose first recipe doesn't pass is said to be in doubt" {
  with_run(samples.hasty_json, _ => {
    expect run_command(shop.coat).exit_code == 0
    check_verdict("Complete, by the original recipe.", 0)

    past = saved_history()
    var stricter = copy past.header.recipe
    stricter.tolerance[0].min_percent = 0.4
    told = past.entries.map(entry => entry.event)
    write_file("run/journal", samples.journal_lines(stricter, told).join(""))
    check_verdict("Complete, by the original recipe, but the lenses may miss the tolerance.", 1)
  })
}

// The saved run may have left these lenses, which are bad. So it's in doubt, and status's figures
// take them in.
fn check_is_doubted(revision: Int, lenses: [F64], wavelength: Int, reflected: Str) {
  run = saved_history().run
  for at, range in run.finished { expect F64(range.low) <= lenses[at] <= F64(range.high) }

  percent = textbook.percent(run.design, lenses, wavelength)
  expect percent.to_fixed(4) == reflected and not textbook.is_in_tolerance(run.design, lenses)
  check_verdict("Complete, by revision {revision}, but the lenses may miss the tolerance.", 1)

  status = run_command("status run").stdout
  row = status.lines().first_where(line => line.starts_with("{wavelength} nm"))
    else panic("it's tested")
  figures = row.words().filter_map(word => word.to_float())
  expect figures[1] <= percent.round_to(4) <= figures[2]
}

test "two wide ranges don't pass if the lenses miss inside them" {
  with_saved("two_ranges_miss", _ => {
    check_is_doubted(3, [86.421, 96.599, 90.243, 119.761, 55.154], 531, "21.8518")
  })
}

test "six ranges don't pass if the lenses miss inside them" {
  with_saved("six_ranges_miss", _ => {
    exact = saved_history().run.finished[6..].map(range => F64(range.low))
    check_is_doubted(6, [96.8, 82.85, 96.6, 111.95, 51.0, 139.462] + exact, 590, "77.9421")
  })
}

test "three wide ranges still pass if they hold everywhere" {
  with_saved("three_ranges_pass", _ => check_verdict("Complete, by revision 3.", 0))
}

test "fifteen ranges don't pass if the lenses miss at their ends" {
  with_saved("fifteen_ranges_miss", _ => {
    ranges = saved_history().run.finished
    lenses = List.filled_by(
      16,
      at => F64(if at + 1 is 1 | 2 | 15 { ranges[at].low } else { ranges[at].high }),
    )
    check_is_doubted(15, lenses, 510, "76.1800")
  })
}

test "a mirror that was interrupted in all its fifteen layers still passes" {
  with_saved("fifteen_ranges_pass", _ => check_verdict("Complete, by revision 15.", 0))
}

// The example loses its first reading, is rescued by this plan, and goes on for this many events.
fn rescued_then_stopped(plan: Plan, count: Int) -> List<Event> {
  var story = Story.interrupted(samples.antireflection(), seconds: 1)
  story.rescue(plan)
  end = story.told.size + count
  for _ in plan {
    for seconds in [1, 3600] {
      story.expose(seconds)
      story.read()
    }

    story.finish_layer()
  }

  copy story.told[..end]
}

// The lenses of that run, if nothing grew that wasn't read.
fn lenses_of(run: Run) -> Lenses {
  var batch = Lenses { last_step: run.last_step_read }
  for at, range in run.finished + [run.current] {
    if range.low > 0 {
      batch.coats.push(Coat {
        layer: at + 1,
        material: run.design.layers[at].material,
        nm: range.low,
      })
    }
  }

  batch
}

type LayerIndex = Int where 0 <= it < 6
type EventCount = Int where 0 <= it < 30

test "whatever recipe was saved, and wherever it stopped, a run ends in good lenses or a strip" (
  layer: LayerIndex,
  excess: u8,
  count: EventCount,
) {
  var plan: Plan = [13.5, 39.1, 49.1, 21.1, 35.5, 104.7]
  plan[layer] += Nm.units(Int(excess) * 50)
  saved =
    samples.journal_lines(samples.antireflection(), rescued_then_stopped(plan, count)).join("")
  shop.in_shop([("run/journal", saved.bytes)], () => {
    before = saved_history()
    write_file("bench/lenses.json", json.encode(lenses_of(before.run)))
    _ = start_command("chamber bench")
    exit_code = run_command(shop.coat).exit_code
    after = saved_history()
    expect journal_text().starts_with(saved)
    expect after.run.finished.first_items(before.run.finished.size) == before.run.finished

    // It decides once if it has to, and before anything is deposited.
    added = after.entries[before.entries.size..].map(entry => entry.event)
    was_lost = before.run.phase is :exposing(_)
    must_decide = was_lost or not tolerance.is_met(before.run.design, before.run.outlook())
    expect added.count(event => event is :interrupted(_)) == if was_lost { 1 } else { 0 }
    expect added.count(event => event is :rescue(_) | :strip(_)) == if must_decide { 1 } else { 0 }
    if must_decide {
      expect added[if was_lost { 1 } else { 0 }] is :rescue(_) | :strip(_)
    }

    if after.run.phase is :condemned(_) {
      check_rules()
      expect exit_code == 1 and true_lenses() == lenses_of(before.run)
    } else {
      check_lenses_are_good()
      expect exit_code == 0
    }
  })
}
