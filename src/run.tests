import ./events { Reading, Recommendation, Rescue }
import ./samples

fn expose(edit run: Run, seconds: Seconds) { run.apply(:exposure(run.next_exposure(seconds))) }

fn read(edit run: Run, growth: Amount) {
  run.apply(:reading(Reading { step: run.last_step, growth }))
}

// The example, with its first layer finished and 8 nm read on its second.
fn partway() -> Run {
  var run = Run.new(samples.antireflection())
  expose(edit run, 60)
  read(edit run, 13.7)
  run.apply(:finished(run.bounded_layer()))
  expose(edit run, 10)
  read(edit run, 8)
  run
}

test "a lost reading is bounded by the fastest that the chamber can deposit" {
  var run = partway()
  expose(edit run, 5)
  run.apply(:interrupted(run.bounded_layer()))
  expect run.current == Range { low: 8, high: 12.4 }  // 5 s at 0.8 nm a second, and 10% more
  expect run.finished == [Range.exactly(13.7)]
}

test "the bound stops at the layer's end, where the chamber does" {
  var run = partway()
  expose(edit run, 3600)
  expect run.bounded_layer().thickness == Range { low: 8, high: 39.1 }
}

test "a rescue tops up the interrupted layer, which keeps its doubt when it's finished" {
  var run = partway()
  expose(edit run, 5)
  run.apply(:interrupted(run.bounded_layer()))
  run.apply(:rescue(Rescue { revision: 1, remaining: [30, 50, 20, 35, 105] }))
  expect run.next_exposure(60).revision == 1
  expose(edit run, 60)
  read(edit run, 30)
  run.apply(:finished(run.bounded_layer()))
  expect run.finished[1] == Range { low: 38, high: 42.4 }
  expect run.next_exposure(1).layer == 3 and run.next_exposure(1).limit == 50
}

test "events that don't follow are refused" {
  var run = partway()
  next = run.next_exposure(5)
  expect not run.allows(:exposure(Exposure { ..next, layer: 1 }))
  expect not run.allows(:exposure(Exposure { ..next, revision: 1 }))
  expect not run.allows(:finished(run.bounded_layer()))
  expect not run.allows(:rescue(Rescue { revision: 2, remaining: run.remaining }))

  run.apply(:exposure(next))
  expect not run.allows(:rescue(Rescue { revision: 1, remaining: run.remaining }))
  expect not run.allows(:strip(Recommendation { closest: run.remaining }))
  expect read(edit run, 4.401) fails OutOfOrder {}
  expect not run.allows(:reading(Reading { step: 1, growth: 4 }))
  expect not run.allows(:interrupted(Layer { layer: 2, thickness: run.current }))

  run.apply(:interrupted(run.bounded_layer()))
  expect not run.allows(:rescue(Rescue { revision: 1, remaining: [1, 2] }))
  run.apply(:strip(Recommendation { closest: run.remaining }))
  expect not run.allows(:rescue(Rescue { revision: 1, remaining: run.remaining }))
}

// Each exposure deposits some share of what it could, and its reading may be lost.
test "the true thicknesses stay within the bounds" (steps: List<(u8, Bool)>) {
  var run = Run.new(samples.antireflection()), truth = List.filled(6, Nm(0))
  for (share, is_lost) in steps {
    if run.phase is :complete { break }
    open = run.next_exposure(50)
    run.apply(:exposure(open))
    growth = min(Nm.units(open.nm_per_second.units * 55 * Int(share) / 255), open.limit)
    truth[open.layer - 1] += growth
    if is_lost {
      run.apply(:interrupted(run.bounded_layer()))
      run.apply(:rescue(Rescue { revision: run.revision + 1, remaining: run.remaining }))
    } else {
      read(edit run, growth)
    }

    if run.remaining[0] == 0 { run.apply(:finished(run.bounded_layer())) }
    for at, range in run.finished + [run.current] {
      if at < 6 { expect range.low <= truth[at] <= range.high }
    }
  }
}
