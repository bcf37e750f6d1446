// Looks for thicknesses, for the layers still to come, that make up for an interrupted one or
// for a recipe that doesn't pass. The search only proposes, and the verdict module decides.
import random
import ./events { Event, Plan, Recommendation, Rescue }
import ./least_squares { Errors }
import ./optics { Stack, percent_reflected }
import ./recipe { Band }
import ./run { Run }
import ./steering
import ./thickness { Amount, Nm, Range, thickest }
import ./tolerance
import ./verdict { would_pass }

// The search aims this far inside each limit, in widths of its band. It settles for less and less.
const margins = [0.1, 0.02, 0.004, 0.0005]
const steps_per_margin = 60
const longest_step_nm = 20.0

// If a plan leads nowhere, the search starts again from ones that stray further and further.
const restarts = 8
const stray_nm_per_restart = 5.0

// Returns a rescue, or else a recommendation to strip. The same run always gets the same answer.
pub fn decide(run: Run) -> Event {
  require run.phase is :interrupted | :ready

  claim result is :rescue(_) | :strip(_)
  claim if result is :rescue(rescue) { would_pass(run, rescue.remaining) }
  claim if result is :strip(advice) {
    not would_pass(run, advice.closest) and not would_pass(run, run.remaining)
  }

  var search = Search { run, closest: Attempt.of(run, centered_plan(run), margins[0], []) }
  var found = search.around(centered_plan(run))
  if found is none and designed_plan(run) != centered_plan(run) {
    found = search.around(designed_plan(run))
  }

  // The search aims for the middle of the doubt, and may never come by the plan that's in force.
  if found is none and would_pass(run, run.remaining) { found = run.remaining }

  remaining = found else return :strip(Recommendation { closest: search.closest.plan })
  :rescue(Rescue { revision: run.revision + 1, remaining })
}

// The old plan, which still aims the middle of the current layer's range where it did.
fn centered_plan(run: Run) -> Plan { adjusted(run, run.remaining, run.assumed) }

fn designed_plan(run: Run) -> Plan {
  adjusted(run, run.design.layers[run.finished.size..].map(layer => layer.nm), Range.exactly(0))
}

// Allows for how far the middle of the current layer's range is from the one that a plan assumes.
fn adjusted(run: Run, take plan: Plan, assumed: Range) -> Plan {
  known = run.narrowed(run.layer_number())
  excess = (known.low - assumed.low + known.high - assumed.high).div(2, :down)
  plan[0] = nearest_amount(F64(plan[0] - excess))
  plan
}

// A step can't take material away, so it stops at an empty layer.
fn nearest_amount(nanometers: F64) -> Amount {
  Nm.units((nanometers * 1000.0).round().to_int_clamped(0, thickest.units))
}

type Search { run: read Run, closest: Attempt }

// Looks for a plan that passes, near this one.
fn Search.around(edit self, center: Plan) -> Plan? {
  claim identical(@run, old @run)
  claim if result is some(plan) {
    would_pass(@run, plan)
  } else {
    not would_pass(@run, @closest.plan)
  }

  var rng = random.new(1)
  for restart in 0..=restarts {
    stray = stray_nm_per_restart * F64(restart)
    start = center.map(nm => nearest_amount(F64(nm) + stray * rng.normal()))
    if @refine(start) is some(plan) { return plan }
  }

  // An obstacle's gap is only an estimate, so the closest plan may be better than it looked.
  if would_pass(@run, @closest.plan) { @closest.plan } else { none }
}

// Improves a plan until it passes, and no further, so that it stays near where it began.
fn Search.refine(edit self, start: Plan) -> Plan? {
  var plan = start, obstacles = List<Obstacle>()
  for margin in margins {
    var attempt = Attempt.of(@run, plan, margin, obstacles)
    for _ in 0..steps_per_margin {
      if attempt.worst_miss <= 0.0 {
        if would_pass(@run, attempt.plan) { return attempt.plan }
        obstacles.append(obstacles_to(@run, attempt.plan))
        attempt = Attempt.of(@run, attempt.plan, margin, obstacles)
      }

      if attempt.worst_miss < @closest.worst_miss { @closest = attempt }
      attempt = attempt.improved(@run, margin, obstacles) else break
    }

    plan = attempt.plan
  }

  none
}

// The coating that came nearest to a bound which got a plan refused, though its rough anchors
// passed. The search steers by it from then on. Each layer is `excess` nanometers above the low end
// of its range, wherever a plan puts that, and the bound is taken to stay `gap` points from what it
// reflects.
type Obstacle { band: Band, wavelength: Int, excess: List<F64>, gap: F64 }

fn obstacles_to(run: Run, plan: Plan) -> List<Obstacle> {
  ranges = run.outlook_with(plan)
  var obstacles = List<Obstacle>()
  for band in run.design.tolerance {
    for wavelength in band.wavelengths() {
      bounds = tolerance.percent_bounds(run.design, ranges, wavelength)
      if band.allows(bounds.least) and band.allows(bounds.most) { continue }

      extremes = steering.swept_extremes(run.design, ranges, wavelength)
      for (stack, bound) in [(extremes.dimmest, bounds.least), (extremes.brightest, bounds.most)] {
        if band.allows(bound) { continue }
        gap = bound - percent_reflected(stack, wavelength)
        excess = List.filled_by(ranges.size, at => stack.films[at].nanometers - F64(ranges[at].low))
        obstacles.push(Obstacle { band, wavelength, excess, gap })
      }
    }
  }

  obstacles
}

// A plan, and how far its extreme coatings are from the limits. A miss is in widths of its band.
type Attempt { plan: Plan, errors: Errors, worst_miss: F64 = 0.0, damping: F64 = 0.01 }

fn Attempt.of(run: Run, take plan: Plan, margin: F64, obstacles: [Obstacle]) -> Attempt {
  ranges = run.outlook_with(plan)
  var attempt = Attempt { errors: Errors.new(plan.size), plan }
  for band in run.design.tolerance {
    for wavelength in band.wavelengths() {
      for stack in steering.rough_anchors(run.design, ranges, wavelength) {
        attempt.weigh(stack, band, wavelength, margin)
      }
    }
  }

  for obstacle in obstacles {
    nanometers = List.filled_by(ranges.size, at => F64(ranges[at].low) + obstacle.excess[at])
    attempt.weigh(
      run.design.stack(nanometers),
      obstacle.band,
      obstacle.wavelength,
      margin,
      obstacle.gap,
    )
  }

  for at, nm in attempt.plan {
    if nm == 0 and attempt.errors.wants_less(at) { attempt.errors.hold(at) }
  }

  attempt
}

// Counts what one coating reflects of one color. The plan is for its outermost films.
fn Attempt.weigh(
  edit self,
  stack: Stack,
  band: Band,
  wavelength: Int,
  margin: F64,
  gap: F64 = 0.0,
) {
  percent = percent_reflected(stack, wavelength) + gap
  @worst_miss = max(@worst_miss, miss(band, percent, 0.0).abs())
  error = miss(band, percent, margin)
  if error == 0.0 { return }
  slopes = stack.slopes(F64(wavelength))
  @errors.add(error, slopes.last_items(@plan.size).map(slope => 100.0 * slope / band.width()))
}

// It's positive above the band and negative below. Nothing can cross 0% or 100%, so a limit there
// needs no margin.
fn miss(band: Band, percent: F64, margin: F64) -> F64 {
  above = (percent - band.max_percent) / band.width() + margin
  below = (percent - band.min_percent) / band.width() - margin
  if above > 0.0 and band.max_percent < 100.0 { return above }
  if below < 0.0 and band.min_percent > 0.0 { return below }
  0.0
}

// Tries shorter and shorter steps, and returns none if none of them does noticeable good.
fn Attempt.improved(self, run: Run, margin: F64, obstacles: [Obstacle]) -> Attempt? {
  var damping = @damping
  while damping < 1e4 {
    if @errors.step(damping) is some(change) and change.all(nm => nm.abs() <= longest_step_nm) {
      plan = List.filled_by(@plan.size, at => nearest_amount(F64(@plan[at]) + change[at]))
      next = Attempt.of(run, plan, margin, obstacles)
      if next.errors.sum_of_squares < 0.9999 * @errors.sum_of_squares {
        return Attempt { ..next, damping: max(damping / 5.0, 1e-9) }
      }
    }

    damping *= 4.0
  }

  none
}
