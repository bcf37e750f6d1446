// Compares a run's ranges with a slow model, which goes through every reading, lost reading and
// standing measurement from the start of the run each time that it's asked.
import ./events { Event, Reading, Rescue, Withdrawal }
import ./run { Run }
import ./samples

type Happening =
  | grew(layer: Int, nm: Nm)
  | lost(layer: Int, most: Nm)
  | measured(layer: Int, number: Int, thickness: Range)

fn modeled(past: [Happening], withdrawn: [Int], layer: Int) -> Range {
  var low = Nm(0), high = Nm(0)
  for happening in past {
    match happening {
      :grew(at, nm) if at == layer => (low, high) = (low + nm, high + nm)
      :lost(at, most) if at == layer => high += most
      :measured(at, number, thickness) if at == layer and not withdrawn.has(number) =>
        (low, high) = (max(low, thickness.low), min(high, thickness.high))
      else => {}
    }
  }

  Range { low, high }
}

// Measurements are in quarters of a nanometer from the truth, so that ends often touch.
type Quarters = Int where 0 <= it <= 12

// A layer is set this far beyond what's on it, or 500 times as far.
type Picometers = Int where -2 <= it <= 12

type Step =
  | expose(share: u8, is_lost: Bool)
  | measure(layer: u8, below: Quarters, above: Quarters)
  | mismeasure(layer: u8, error: Quarters, is_high: Bool)
  | withdraw(number: u8)
  | set(layer: u8, beyond: Picometers, is_coarse: Bool)

type Trial {
  run: Run,
  truth: List<Nm> = [0, 0, 0],
  past: List<Happening> = [],
  taken: List<Bool> = [],  // whether each measurement was true
  withdrawn: List<Int> = [],
}

fn Trial.new() -> Trial {
  var design = samples.of_indexes(1.52, [2.0, 1.5, 2.0])
  for edit layer in design.layers { layer.nm = 6 }

  Trial { run: Run.new(design) }
}

fn Trial.expose(edit self, share: u8, is_lost: Bool) {
  if @run.phase is :complete { return }
  open = @run.next_exposure(5)
  samples.apply(edit @run, :exposure(open))
  growth = min(Nm(0.25) * (Int(share) % 23), open.limit)
  @truth[open.layer - 1] += growth
  if is_lost {
    @past.push(:lost(open.layer, min(Nm(5.5), open.limit)))
    samples.apply(edit @run, :interrupted(@run.bounded_layer()))
    rescue = Rescue { revision: @run.revision + 1, remaining: @run.remaining }
    samples.apply(edit @run, :rescue(rescue))
  } else {
    @past.push(:grew(open.layer, growth))
    samples.apply(edit @run, :reading(Reading { step: open.step, growth }))
  }

  @finish_layers()
}

fn Trial.finish_layers(edit self) {
  while @run.remaining.first() == 0 { samples.apply(edit @run, :finished(@run.bounded_layer())) }
}

fn Trial.reached(self) -> Int { min(@run.layer_number(), 3) }

fn Trial.measure(edit self, choice: u8, from: Int, to: Int) {
  layer = 1 + Int(choice) % @reached()
  truth = @truth[layer - 1]
  thickness = Range { low: max(truth + Nm(0.25) * from, 0), high: max(truth + Nm(0.25) * to, 0) }
  known = modeled(@past, @withdrawn, layer)
  number = @taken.size + 1
  event: Event = :measurement(events.Measurement { number, layer, thickness })
  expect @run.allows(event) == (max(known.low, thickness.low) <= min(known.high, thickness.high))
  if not @run.allows(event) { return }
  samples.apply(edit @run, event)
  @past.push(:measured(layer, number, thickness))
  @taken.push(thickness.low <= truth <= thickness.high)
}

fn Trial.withdraw(edit self, choice: u8) {
  number = Int(choice) % (@taken.size + 2)
  event: Event = :withdrawal(Withdrawal { measurement: number })
  expect @run.allows(event) == (1 <= number <= @taken.size and not @withdrawn.has(number))
  if not @run.allows(event) { return }
  samples.apply(edit @run, event)
  @withdrawn.push(number)
}

fn Trial.set(edit self, choice: u8, beyond: Nm) {
  layer = 1 + Int(choice) % 3
  known = modeled(@past, @withdrawn, layer)
  already = Nm.units((known.low.units + known.high.units) / 2)
  nm = max(already + beyond, 0)
  event: Event = :setting(events.Setting { revision: @run.revision + 1, layer, nm })
  expect @run.allows(event) == (nm == already or (nm > already and layer > @run.finished.size))
  if not @run.allows(event) { return }

  var to_come = @run.finished.map(_ => Nm(0)) + @run.remaining.map(rest => Nm(rest))
  to_come[layer - 1] = nm - already
  samples.apply(edit @run, event)
  expect @run.remaining.map(rest => Nm(rest)) == to_come[@run.finished.size..]
  @finish_layers()
}

fn Trial.check(self) {
  numbers = List.filled_by(@taken.size, at => at + 1)
  are_true = numbers.all(number => @taken[number - 1] or @withdrawn.has(number))
  for layer in 1..=@reached() {
    known = modeled(@past, @withdrawn, layer)
    expect @run.narrowed(layer) == known
    expect @run.deposited(layer) == modeled(@past, numbers, layer)
    to_come: Nm = if layer == @run.layer_number() { @run.remaining[0] } else { 0 }
    expect @run.outlook()[layer - 1] == known.plus(to_come)
    if are_true { expect known.low <= @truth[layer - 1] <= known.high }
  }
}

test "every range is what the readings and the standing measurements give, each at its own time" (
  steps: List<Step>,
) {
  var trial = Trial.new()
  for step in steps {
    match step {
      :expose(share, is_lost) => trial.expose(share, is_lost)
      :measure(layer, below, above) => trial.measure(layer, -below, above)
      :mismeasure(layer, error, true) => trial.measure(layer, error, error + 2)
      :mismeasure(layer, error, false) => trial.measure(layer, -error - 2, -error)
      :withdraw(number) => trial.withdraw(number)
      :set(layer, beyond, is_coarse) =>
        trial.set(layer, Nm.units(beyond * if is_coarse { 500 } else { 1 }))
    }

    trial.check()
  }
}

test "a measurement that another one overshadowed counts in full once that's withdrawn" {
  var trial = Trial.new()
  trial.expose(12, is_lost: true)
  trial.measure(0, -1, 1)
  trial.measure(0, -4, 4)
  trial.expose(8, is_lost: true)
  trial.expose(22, is_lost: false)
  trial.expose(22, is_lost: false)
  expect trial.run.finished == [Range { low: 6, high: 17 }]
  expect trial.run.narrowed(1) == Range { low: 8.75, high: 14.75 }
  trial.withdraw(1)
  expect trial.run.narrowed(1) == Range { low: 8, high: 15.5 }
  trial.check()
}
