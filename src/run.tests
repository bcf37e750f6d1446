import ./events { Reading, Recommendation, Rescue }
import ./samples { measure }

fn expose(edit run: Run, seconds: Seconds) { run.apply(:exposure(run.next_exposure(seconds))) }

fn read(edit run: Run, growth: Amount) {
  run.apply(:reading(Reading { step: run.last_step, growth }))
}

// The example, with its first layer finished and 8 nm read on its second.
fn partway() -> Run {
  var run = Run.new(samples.antireflection())
  expose(edit run, 60)
  read(edit run, 13.7)
  run.apply(:finished(run.bounded_layer()))
  expose(edit run, 10)
  read(edit run, 8)
  run
}

test "a lost reading is bounded by the fastest that the chamber can deposit" {
  var run = partway()
  expose(edit run, 5)
  run.apply(:interrupted(run.bounded_layer()))
  expect run.current == Range { low: 8, high: 12.4 }  // 5 s at 0.8 nm a second, and 10% more
  expect run.finished == [Range.exactly(13.7)]
}

test "the bound stops at the layer's end, where the chamber does" {
  var run = partway()
  expose(edit run, 3600)
  expect run.bounded_layer().thickness == Range { low: 8, high: 39.1 }
}

test "a rescue tops up the interrupted layer, which keeps its doubt when it's finished" {
  var run = partway()
  expose(edit run, 5)
  run.apply(:interrupted(run.bounded_layer()))
  run.apply(:rescue(Rescue { revision: 1, remaining: [30, 50, 20, 35, 105] }))
  expect run.next_exposure(60).revision == 1
  expose(edit run, 60)
  read(edit run, 30)
  run.apply(:finished(run.bounded_layer()))
  expect run.finished[1] == Range { low: 38, high: 42.4 }
  expect run.next_exposure(1).layer == 3 and run.next_exposure(1).limit == 50
}

test "events that don't follow are refused" {
  var run = partway()
  next = run.next_exposure(5)
  expect not run.allows(:exposure(Exposure { ..next, layer: 1 }))
  expect not run.allows(:exposure(Exposure { ..next, revision: 1 }))
  expect not run.allows(:finished(run.bounded_layer()))
  expect not run.allows(:rescue(Rescue { revision: 2, remaining: run.remaining }))

  run.apply(:exposure(next))
  expect not run.allows(:rescue(Rescue { revision: 1, remaining: run.remaining }))
  expect not run.allows(:strip(Recommendation { closest: run.remaining }))
  expect read(edit run, 4.401) fails OutOfOrder {}
  expect not run.allows(:reading(Reading { step: 1, growth: 4 }))
  expect not run.allows(:interrupted(LayerRange { layer: 2, thickness: run.current }))

  run.apply(:interrupted(run.bounded_layer()))
  expect not run.allows(:rescue(Rescue { revision: 1, remaining: [1, 2] }))
  run.apply(:strip(Recommendation { closest: run.remaining }))
  expect not run.allows(:rescue(Rescue { revision: 1, remaining: run.remaining }))
}

// Each exposure deposits some share of what it could, and its reading may be lost.
test "the true thicknesses stay within the bounds" (steps: List<(u8, Bool)>) {
  var run = Run.new(samples.antireflection()), truth = List.filled(6, Nm(0))
  for (share, is_lost) in steps {
    if run.phase is :complete { break }
    open = run.next_exposure(50)
    run.apply(:exposure(open))
    growth = min(Nm.units(open.nm_per_second.units * 55 * Int(share) / 255), open.limit)
    truth[open.layer - 1] += growth
    if is_lost {
      run.apply(:interrupted(run.bounded_layer()))
      run.apply(:rescue(Rescue { revision: run.revision + 1, remaining: run.remaining }))
    } else {
      read(edit run, growth)
    }

    if run.remaining[0] == 0 { run.apply(:finished(run.bounded_layer())) }
    for at, range in run.finished + [run.current] {
      if at < 6 { expect range.low <= truth[at] <= range.high }
    }
  }
}

// The example, with its second layer interrupted at 20 to 22 nm.
fn in_doubt() -> Run {
  var run = partway()
  expose(edit run, 60)
  read(edit run, 12)
  run.apply(:rescue(Rescue { revision: 1, remaining: [2, 50, 20, 35, 105] }))
  samples.interrupt(edit run, 60)
  run
}

fn resume(edit run: Run) {
  run.apply(:rescue(Rescue { revision: run.revision + 1, remaining: [9, 50, 20, 35, 105] }))
}

test "a measured range moves with each reading, and widens with each lost one" {
  var run = in_doubt()
  measure(edit run, 2, 21.5, 23)
  expect run.narrowed(2) == Range { low: 21.5, high: 22 }
  resume(edit run)
  expose(edit run, 60)
  read(edit run, 5)
  expect run.narrowed(2) == Range { low: 26.5, high: 27 }
  expect run.outlook()[1] == Range { low: 30.5, high: 31 }
  expose(edit run, 1)
  expect run.narrowed(2) == Range { low: 26.5, high: 27.88 }
  expect run.deposited(2) == Range { low: 25, high: 27.88 }
}

test "a measurement has to share a thickness with a layer that has been reached" {
  var run = in_doubt()
  measure(edit run, 2, 21, 21.5)
  known = LayerRange { layer: 2, thickness: Range { low: 21, high: 21.5 } }
  (layer, nm, objection): (Int, Nm, Objection?) = each(
    (2, 21, none),
    (2, 21.5, none),
    (1, 13.7, none),
    (2, 20.999, :contradicts(known)),
    (2, 21.501, :contradicts(known)),
    (3, 0, :not_reached(3)),
    (0, 0, :no_such_layer(0)),
    (7, 0, :no_such_layer(7)),
  )

  event: Event = :measurement(run.next_measurement(layer, Range.exactly(nm)))
  expect run.objection_to(event) == objection and run.allows(event) == (objection is none)
}

test "a measurement is out of order with the wrong number, or during an exposure" {
  var run = partway()
  next = run.next_measurement(1, Range.exactly(13.7))
  expect not run.allows(:measurement(Measurement { ..next, number: each(0, 2) }))
  expose(edit run, 1)
  expect not run.allows(:measurement(next))
}

test "a layer that's set counts the middle of its range, rounded down" {
  var run = in_doubt()
  run.apply(:rescue(Rescue { revision: 2, remaining: [0.001, 50, 20, 35, 105] }))
  samples.interrupt(edit run, 1)
  expect run.narrowed(2) == Range { low: 20, high: 22.001 }
  samples.set(edit run, 2, 30)
  expect run.remaining == [9, 50, 20, 35, 105] and run.revision == 3 and run.phase is :ready
}

test "a layer can't be set below what's on it, or changed once it's finished" {
  run = in_doubt()
  (layer, nm, objection): (Int, Amount, Objection?) = each(
    (2, 21, none),
    (3, 0, none),
    (6, 1_000_000, none),
    (1, 13.7, none),
    (2, 20.999, :already_thicker(2, 21)),
    (1, 13.699, :already_finished(1, 13.7)),
    (1, 13.701, :already_finished(1, 13.7)),
    (0, 0, :no_such_layer(0)),
    (7, 0, :no_such_layer(7)),
  )

  event: Event = :setting(run.next_setting(layer, nm))
  expect run.objection_to(event) == objection and run.allows(event) == (objection is none)
}

test "a setting is out of order with the wrong revision, or during an exposure" {
  var run = partway()
  next = run.next_setting(6, 100)
  expect not run.allows(:setting(Setting { ..next, revision: each(0, 2) }))
  expose(edit run, 1)
  expect not run.allows(:setting(next))
}
