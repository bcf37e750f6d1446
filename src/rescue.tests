import ./pacing
import ./samples
import ./textbook

fn rescue_of(run: Run) -> Plan? {
  if decide(run) is :rescue(found) { found.remaining } else { none }
}

// Whether the textbook finds the lens good at each of these fractions of the way through the doubt.
fn holds(run: Run, plan: Plan, fractions: [F64]) -> Bool {
  fractions.all(fraction => {
    grown = F64(run.current.low) + fraction * F64(run.current.high - run.current.low)
    var nanometers = run.finished.map(range => F64(range.low)) + plan.map(nm => F64(nm))
    nanometers[run.finished.size] += grown
    textbook.is_in_tolerance(run.design, nanometers)
  })
}

test "a small doubt only centers the interrupted layer" {
  run = samples.interrupted(samples.antireflection(), layer: 2, seconds: 1)
  expect rescue_of(run) == [38.66, 49.1, 21.1, 35.5, 104.7]
}

test "a measured layer is topped up from its narrowed range, and the later layers are left alone" {
  var run = samples.interrupted(samples.antireflection(), layer: 2, seconds: 30)
  (low, high, top_up) = each((Nm(25), Nm(25.5), Nm(13.85)), (Nm(0), Nm(0.5), Nm(38.85)))
  samples.measure(edit run, 2, low, high)
  expect rescue_of(run) == [top_up, 49.1, 21.1, 35.5, 104.7]
}

test "a revised recipe keeps its aim when the measurement that it went by is replaced" {
  var run = samples.interrupted(samples.antireflection(), layer: 2, seconds: 30)
  samples.measure(edit run, 2, 25, 25)
  samples.apply(edit run, :rescue(Rescue { revision: 1, remaining: [14, 49, 21, 35.5, 104.7] }))
  open = run.next_exposure(10)
  samples.apply(edit run, :exposure(open))
  samples.apply(edit run, :reading(events.Reading { step: open.step, growth: 8 }))
  samples.apply(edit run, :withdrawal(events.Withdrawal { measurement: 1 }))
  samples.measure(edit run, 2, 13, 13)
  expect rescue_of(run) == [26, 49, 21, 35.5, 104.7]
}

test "a later rescue aims where a layer was set, and where the others were meant to end" {
  var run = samples.interrupted(samples.antireflection(), layer: 2, seconds: 1)
  samples.set(edit run, 6, 104.2)
  expect centered_plan(run) == [38.66, 49.1, 21.1, 35.5, 104.2]
  samples.set(edit run, 2, 39)
  expect centered_plan(run) == [38.56, 49.1, 21.1, 35.5, 104.2]
  samples.interrupt(edit run, 1)
  expect centered_plan(run) == [38.12, 49.1, 21.1, 35.5, 104.2]
}

test "a larger doubt is made up for by the later layers" {
  run = samples.interrupted(samples.antireflection(), layer: 2, seconds: each(2, 3, 4))
  expect not holds(run, centered_plan(run), [0.0, 1.0])
  expect rescue_of(run) is some(plan)
    and holds(run, plan, List.filled_by(101, at => F64(at) / 100.0))
}

test "at the pace that it's read, the example survives a crash in any one layer" {
  var run = Run.new(samples.antireflection())
  samples.finish_layers(edit run, each(0..6))
  samples.interrupt(edit run, pacing.seconds_between_readings(run))
  expect rescue_of(run) is some(plan) and holds(run, plan, [0.0, 0.5, 1.0])
}

test "a doubt that nothing makes up for is stripped" {
  run = samples.interrupted(samples.antireflection(), layer: 2, seconds: 10)
  expect decide(run) is :strip(advice) and run.allows(:strip(advice))
}

test "a second rescue allows for the doubt that the first one left" {
  var run = samples.interrupted(samples.antireflection(), layer: 1, seconds: 3)
  samples.apply(edit run, decide(run))
  samples.finish_layers(edit run, 2)
  samples.interrupt(edit run, 3)
  plan = rescue_of(run) else panic("there's a rescue")
  for first in [run.finished[0].low, run.finished[0].high] {
    for third in [run.current.low, run.current.high] {
      thicknesses = [first, run.finished[1].low, third + plan[0], plan[1], plan[2], plan[3]]
      expect textbook.is_in_tolerance(run.design, thicknesses.map(nm => F64(nm)))
    }
  }
}

test "in the last layer, a rescue is found if trying every top-up finds one" {
  run = samples.interrupted(samples.antireflection(), layer: 6, seconds: each(1..=6))
  top_ups = List.filled_by(1000, at => Nm.units(98_000 + 10 * at))
  expect (rescue_of(run) is not none) == top_ups.any(nm => holds(run, [nm], [0.0, 0.5, 1.0]))
}

test "a last layer that's already too thick can't be mended by taking some away" {
  var design = samples.antireflection()
  design.layers[5].nm = 115
  var run = Run.new(design)
  samples.finish_layers(edit run, 5)
  open = run.next_exposure(3600)
  samples.apply(edit run, :exposure(open))
  samples.apply(edit run, :reading(events.Reading { step: open.step, growth: 112 }))
  samples.interrupt(edit run, 1)
  expect decide(run) == :strip(Recommendation { closest: [0] })
}

type LayerNumber = Int where 1 <= it <= 6
type Lost = Int where 1 <= it <= 8

test "whatever is interrupted, a rescue holds at the ends of the doubt and between them" (
  layer: LayerNumber,
  seconds: Lost,
) {
  run = samples.interrupted(samples.antireflection(), layer, seconds)
  decision = decide(run)
  expect run.allows(decision)
  if decision is :rescue(found) {
    expect holds(run, found.remaining, [0.0, 0.3, 0.5, 0.9, 1.0])
  }
}

test "no saved recipe gets lenses stripped that the original design would have saved" (
  layer: LayerNumber,
  seconds: Lost,
  saved: [u8; 6],
) {
  var run = samples.interrupted(samples.antireflection(), layer, seconds)
  by_design = rescue_of(run)
  remaining = saved[layer - 1..].map(nm => Amount(nm))
  samples.apply(edit run, :rescue(Rescue { revision: 1, remaining }))
  expect by_design is none or rescue_of(run) is not none
}

test "a lens that would reflect too little is rescued by the later layers" {
  var design = samples.of_indexes(1.52, [2.35, 1.46, 2.35, 1.46, 2.35])
  for edit layer in design.layers {
    layer.nm = if layer.material == "n2.35" { 45 } else { 80 }
  }

  least = textbook.percent(design, design.layers.map(layer => F64(layer.nm)), 550) - 0.1
  design.tolerance[0].min_percent = least
  run = samples.interrupted(design, layer: 2, seconds: 10)
  expect not holds(run, centered_plan(run), [0.0, 1.0])
  expect rescue_of(run) is some(plan) and holds(run, plan, [0.0, 0.25, 0.5, 0.75, 1.0])
}

// Five films, each with an index from 1.3 to 2.6. The first four are interrupted, and lose up to
// 22 nm each. The band is up to 13% either side of what the design reflects.
test "whatever the films, and however many were interrupted, a rescue holds at every corner" (
  indexes: [u8; 5],
  lost: [u8; 4],
  slack: u8,
) {
  var design = samples.of_indexes(1.58, indexes.map(index => 1.3 + F64(index) / 200.0))
  designed = textbook.percent(design, List.filled(5, 100.0), 550)
  room = 0.25 + F64(slack) / 20.0
  design.tolerance = [
    Band {
      from_nm: 550,
      to_nm: 550,
      min_percent: max(designed - room, 0.0),
      max_percent: min(designed + room, 100.0),
    },
  ]

  var run = Run.new(design)
  for at, seconds in lost {
    samples.finish_layers(edit run, at)
    if run.remaining[0] == 0 { continue }
    samples.interrupt(edit run, 1 + Int(seconds) % 20)
    samples.apply(edit run, decide(run))
    if run.phase is :condemned(_) { return }
    for percent in textbook.corner_percents(design, run.outlook(), 550) {
      expect design.tolerance[0].min_percent - 1e-9
        <= percent
        <= design.tolerance[0].max_percent + 1e-9
    }
  }
}

// The brightest coating at 510 nm is inside the ranges. The plan that's best for their ends is
// refused for it, and only top-ups of about 65.9 to 66.2 nm pass.
test "a rescue is found where a thickness inside the ranges is the one in the way" {
  var design = samples.of_indexes(1.52, [2.35, 1.46, 2.35, 1.46, 2.35, 1.46])
  for at, nm in [Nm(60), 140, 147, 35, 57, 69] { design.layers[at].nm = nm }

  design.tolerance = [
    Band { from_nm: 450, to_nm: 450, min_percent: 5.683, max_percent: 15.235 },
    Band { from_nm: 510, to_nm: 510, min_percent: 43.262, max_percent: 50.129 },
  ]

  var run = Run.new(design)
  for (finished, seconds) in [(3, 5), (4, 10)] {
    samples.finish_layers(edit run, finished)
    samples.interrupt(edit run, seconds)
    samples.apply(edit run, decide(run))
  }

  samples.finish_layers(edit run, 5)
  samples.interrupt(edit run, 5)
  expect would_pass(run, [66.1])
  expect rescue_of(run) is not none
}

// A run with all but two layers interrupted, whose bands leave just room for a known plan that's
// a few nanometers from the old one.
fn barely_rescuable(
  seed: u64,
  layers: Size,
  loss_choices: Int = 10,
  room_parts: F64 = 100.0,
) -> Run {
  var rng = random.new(seed)
  var design = samples.of_indexes(1.52, List.filled_by(layers, _ => 1.35 + rng.float()))
  losses = List.filled_by(layers - 2, _ => 4 + rng.below(loss_choices))
  draft = interrupted_often(design, losses)
  known = centered_plan(draft).map(nm => nearest_amount(F64(nm) + 8.0 * rng.float() - 4.0))
  design.tolerance = [450, 550].map(color => {
    percents = tolerance.tested_percents(design, draft.outlook_with(known), color)
      .sorted_by(percent => percent)
    (least, most) = (percents[0], percents[percents.size - 1])
    room = (most - least) / room_parts
    Band {
      from_nm: color,
      to_nm: color,
      min_percent: max(least - room, 0.0),
      max_percent: min(most + room, 100.0),
    }
  })

  run = interrupted_often(design, losses)
  expect would_pass(run, known)
  run
}

// Each layer in turn loses a reading of this many seconds, and the last awaits its rescue.
fn interrupted_often(design: recipe.Recipe, losses: [Int]) -> Run {
  var run = Run.new(design)
  for at, seconds in losses {
    if at > 0 {
      samples.apply(edit run, :rescue(Rescue { revision: at, remaining: run.remaining }))
    }

    samples.finish_layers(edit run, at)
    samples.interrupt(edit run, seconds)
  }

  run
}

test "where a rescue is known to be near, one is found" {
  layers = each(4, 6, 10)
  missed = List
    .filled_by(40, seed => seed)
    .filter(seed => rescue_of(barely_rescuable(u64(seed), layers)) is none)
  expect missed == []
}

// With losses of up to 36 nm, these runs' worst coatings are on none of the sweeps.
test "a rescue is found where only the bounds show what's in the way" {
  (layers, seed) = each((4, 31), (5, 34), (5, 65), (6, 36), (6, 43), (8, 1))
  run = barely_rescuable(u64(seed), layers, loss_choices: 30, room_parts: 300.0)
  expect rescue_of(run) is not none
}

// Two films, each with an index from 1.3 to 2.6. Each color has one limit, which is 0.01 points
// from the worst that the recipe reflects after the crash.
test "however tight its limits, a run that passes unchanged isn't stripped" (
  indexes: [u8; 2],
  colors: [(u8, Bool); 3],
  is_in_last: Bool,
  seconds: Lost,
) {
  var design = samples.of_indexes(1.52, indexes.map(index => 1.3 + F64(index) / 200.0))
  layer = if is_in_last { 2 } else { 1 }
  unchanged = samples.interrupted(design, layer, seconds).outlook()
  design.tolerance = colors.map(((color, is_floor)) => {
    band = Band { from_nm: 430 + Int(color), to_nm: 430 + Int(color) }
    bounds = tolerance.percent_bounds(design, unchanged, band.from_nm)
    if is_floor {
      Band { ..band, min_percent: max(bounds.least - 0.01, 0.0) }
    } else {
      Band { ..band, max_percent: bounds.most + 0.01 }
    }
  })

  run = samples.interrupted(design, layer, seconds)
  expect rescue_of(run) is some(plan) and holds(run, plan, [0.0, 0.5, 1.0])
}
