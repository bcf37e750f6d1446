// What's known about one batch of lenses. Events are the only way to change it, whether they're new
// or are replayed from the journal. This file has its ranges and the order of its events, and the
// parts in run/ have what each event does.
part run/depositing, run/measuring, run/objections, run/revising, run/truth

import ./events { Event, LayerRange, Measurement, Plan, Reading, Rescue, Setting, Withdrawal }
import ./exposure { Exposure }
import ./narrowing { Cut, Standing }
import ./recipe { Recipe, Seconds }
import ./thickness { Amount, Nm, Range }

pub type Phase =
  | ready  // The shutter is closed, and all growth is accounted for.
  | exposing(Exposure)  // The chamber may be depositing, or may have.
  | interrupted  // A reading was lost or advice was lifted, and nothing is decided yet.
  | condemned(closest: Plan)  // The lenses should be stripped.
  | complete

// `finished` and `current` go by the readings alone, and no measurement changes them.
pub type Run {
  pub readonly design: Recipe,
  pub readonly finished: List<Range> = [],
  pub readonly current: Range = Range.exactly(0),  // the first layer that isn't finished
  pub readonly remaining: Plan,
  pub readonly phase: Phase = :ready,
  pub readonly revision: Int = 0,
  pub readonly last_step: Int = 0,
  pub readonly last_step_read: Int = 0,
  pub readonly standing: List<Standing> = [],
  pub readonly last_measurement: Int = 0,

  // What the current layer would have on it, if all had gone as the recipe in force expects. It
  // only tells the search where to start, and no range or verdict depends on it.
  pub readonly assumed: Range = Range.exactly(0),
}
  claim @finished.size + @remaining.size == @design.layers.size
  claim (@phase is :complete) == @remaining.is_empty()
  claim if @phase is :exposing(open) {
    open.limit == @remaining[0] and open.layer == @finished.size + 1 and open.step == @last_step
  }

  claim @last_measurement >= 0 and every measurement in @standing {
    1 <= measurement.number <= @last_measurement
      and 1 <= measurement.layer <= min(@finished.size + 1, @design.layers.size)
  }

  // No two measurements leave a layer without a thickness.
  claim every a in @standing {
    every b in @standing {
      if a.layer == b.layer and a.layer >= 1 {
        by_readings = if a.layer <= @finished.size { @finished[a.layer - 1] } else { @current }
        by_readings.low + a.cut.low <= by_readings.high - b.cut.high
      }
    }
  }

  // A finished layer is never altered.
  claim every method {
    old @finished.size <= @finished.size and @finished[..old @finished.size] == old @finished
  }

// The event doesn't follow from those before it.
pub data OutOfOrder {}

pub fn Run.new(take design: Recipe) -> Run {
  claim result.outlook() == result.design.as_designed()

  // It starts with bare lenses.
  claim result.phase is :ready and result.finished.is_empty()
  claim result.standing.is_empty() and result.last_measurement == 0
  claim result.revision == 0 and result.last_step == 0 and result.last_step_read == 0
  claim every truth: List<Nm> {
    if truth.size == result.design.layers.size and truth.all(nm => nm == 0) {
      result.holds_thicknesses(truth)
    }
  }

  Run { remaining: design.layers.map(layer => layer.nm), design }
}

pub fn Run.layer_number(self) -> Int { @finished.size + 1 }

// No recipe is in force while a decision is due, or while advice to strip stands.
pub fn Run.has_recipe_in_force(self) -> Bool { @phase is :ready | :exposing(_) | :complete }

// The current layer's thickness, with all that an exposure may have added since the last reading.
pub fn Run.bounded_layer(self) -> LayerRange {
  claim result.layer == @finished.size + 1 and result.thickness.low == @current.low
  claim result.thickness.high
    == @current.high + if @phase is :exposing(open) { open.most_growth() } else { 0 }

  unrecorded: Nm = if @phase is :exposing(open) { open.most_growth() } else { 0 }
  LayerRange {
    layer: @layer_number(),
    thickness: Range { ..@current, high: @current.high + unrecorded },
  }
}

// What a layer that has been reached has on it now, by the readings alone.
pub fn Run.deposited(self, layer: Int) -> Range {
  require 1 <= layer <= @finished.size + 1

  if layer <= @finished.size { @finished[layer - 1] } else { @bounded_layer().thickness }
}

// The same, by the standing measurements too.
pub fn Run.narrowed(self, layer: Int) -> Range {
  require 1 <= layer <= @finished.size + 1

  // It's just the thicknesses that the readings and every standing measurement allow.
  claim every nm: Nm {
    by_readings = @deposited(layer)
    (result.low <= nm <= result.high)
      == (by_readings.low <= nm <= by_readings.high and every measurement in @standing {
        if measurement.layer == layer {
          measurement.cut.leaves(by_readings.low, by_readings.high, nm)
        }
      })
  }

  // If the standing measurements are true, so is this range.
  claim every truth: List<Nm> {
    if @phase is not :exposing(_)
        and layer <= truth.size
        and @holds_thicknesses(truth)
        and (every measurement in @standing { @is_true(measurement, truth) }) {
      result.low <= truth[layer - 1] <= result.high
    }
  }

  @cut(layer).narrow(@deposited(layer))
}

pub fn Run.cut(self, layer: Int) -> Cut { narrowing.deepest_cut(@standing, layer) }

pub fn Run.rules_out_bare_lenses(self) -> Bool {
  for layer in 1..=@layer_number() {
    if @narrowed(layer).low > 0 { return true }
  }

  false
}

// Each layer's thickness in the end, if the recipe that's in force is followed.
pub fn Run.outlook(self) -> List<Range> {
  claim @ends_at(result)

  @outlook_with(@remaining)
}

// Whether the run will end with these thicknesses, if the recipe that's in force is followed.
pub spec fn Run.ends_at(self, ranges: [Range]) -> Bool { @would_end_at(@remaining, ranges) }

// Each layer has what the readings give and what the plan adds, less what measurements rule out.
pub spec fn Run.would_end_at(self, plan: [Amount], ranges: [Range]) -> Bool {
  ranges.size == @design.layers.size == @finished.size + plan.size and every at, range in ranges {
    cut = @cut(at + 1)
    if at < @finished.size {
      range.low == @finished[at].low + cut.low and range.high == @finished[at].high - cut.high
    } else if at == @finished.size {
      range.low == @current.low + plan[0] + cut.low
        and range.high == @current.high + plan[0] - cut.high
    } else {
      range.low == plan[at - @finished.size] and range.high == range.low
    }
  }
}

pub fn Run.outlook_with(self, plan: [Amount]) -> List<Range> {
  require plan.size == @remaining.size

  claim @would_end_at(plan, result)

  List.filled_by(@design.layers.size, at => {
    if at < @finished.size {
      @cut(at + 1).narrow(@finished[at])
    } else if at == @finished.size {
      @cut(at + 1).narrow(@current).plus(plan[0])
    } else {
      Range.exactly(plan[at - @finished.size])
    }
  })
}

// Whether the event may come next.
pub fn Run.allows(self, event: Event) -> Bool {
  // A lost reading stops all deposition until a rescue or a setting, and so does a strip.
  claim if result and @phase is :exposing(_) { event is :reading(_) | :interrupted(_) }
  claim if result and @phase is :interrupted {
    event is :rescue(_) | :strip(_) | :measurement(_) | :withdrawal(_) | :setting(_)
  }

  claim if result and @phase is :condemned(_) | :complete {
    event is :measurement(_) | :withdrawal(_) | :setting(_)
  }

  match event {
    :exposure(open) =>
      @phase is :ready and @remaining[0] > 0 and open == @next_exposure(open.seconds)
    :reading(reading) => @phase is :exposing(open)
      and reading.step == open.step
      and reading.growth <= open.most_growth()
    :finished(layer) => @phase is :ready and @remaining[0] == 0 and layer == @bounded_layer()
    :paused => @phase is :ready
    :interrupted(layer) => @phase is :exposing(_) and layer == @bounded_layer()
    // A recipe may be replaced with no interruption, since a later build may find that it's unfit.
    :rescue(rescue) => @phase is :interrupted | :ready
      and rescue.revision == @revision + 1
      and rescue.remaining.size == @remaining.size
    :strip(advice) => @phase is :interrupted | :ready and advice.closest.size == @remaining.size
    :measurement(taken) => @phase is not :exposing(_)
      and taken.number == @last_measurement + 1
      and @objection_to(event) is none
    :withdrawal(_) => @phase is not :exposing(_) and @objection_to(event) is none
    :setting(setting) => @phase is not :exposing(_)
      and setting.revision == @revision + 1
      and (@phase is :condemned(_) or not setting.lifts_advice)
      and @objection_to(event) is none
  }
}

pub fn Run.apply(edit self, event: Event) {
  claim succeeds == (old self).allows(event)
  claim if fails { identical(self, old self) }
  claim if succeeds { follows_its_rules(old self, self, event) }
  claim leaves_the_rest_alone(old self, self, event)

  // What's really on the lenses stays within the ranges, and a true measurement stays true.
  claim if succeeds { ranges_stay_true(old self, self, event) }
  claim if succeeds { measurements_stay_true(old self, self, event) }

  // Unless it's interrupted again, a layer is set or its measurements change, a run ends at just
  // the thicknesses that its rescue was tested on.
  claim if succeeds and event is :rescue(rescue) {
    @outlook() == (old self).outlook_with(rescue.remaining)
  }

  claim if not moves_outlook(event) { @outlook() == (old self).outlook() }
  claim every ranges: List<Range> {
    if not moves_outlook(event) and (old self).ends_at(ranges) { @ends_at(ranges) }
  }

  if not @allows(event) { fail OutOfOrder {} }
  match event {
    :exposure(open) => @begin_exposure(open)
    :reading(reading) => @add_reading(reading)
    :finished(done) => @finish_layer(done)
    :paused => {}
    :interrupted(cut) => @lose_reading(cut)
    :rescue(rescue) => @adopt_rescue(rescue)
    :strip(advice) => @phase = :condemned(advice.closest)
    :measurement(taken) => @add_measurement(taken)
    :withdrawal(withdrawn) => @withdraw_measurement(withdrawn)
    :setting(setting) => @set_layer(setting)
  }
}

// Each event's rules stand beside the method that applies it. They're claimed of `apply`, and not
// of that method, so that they also cover the choice of method.
spec fn follows_its_rules(was: Run, now: Run, event: Event) -> Bool {
  match event {
    :exposure(open) => exposure_rules(was, now, open)
    :reading(_) => reading_rules(now)
    :finished(done) => finishing_rules(was, now, done)
    :interrupted(_) => interruption_rules(was, now)
    :paused | :rescue(_) => true
    :strip(_) => now.phase is :condemned(_)
    :measurement(taken) => measurement_rules(was, now, taken)
    :withdrawal(withdrawn) => withdrawal_rules(was, now, withdrawn)
    :setting(setting) => setting_rules(was, now, setting)
  }
}

// The design never changes, and each of the others only by the events that it's about.
spec fn leaves_the_rest_alone(was: Run, now: Run, event: Event) -> Bool {
  identical(now.design, was.design)
    and (event is :exposure(_) or now.last_step == was.last_step)
    and (event is :reading(_) or now.last_step_read == was.last_step_read)
    and (event is :finished(_) or now.finished == was.finished)
    and (event is :measurement(_) or now.last_measurement == was.last_measurement)
    and (event is :measurement(_) | :withdrawal(_) or now.standing == was.standing)
}

spec fn moves_outlook(event: Event) -> Bool {
  event is :interrupted(_) | :rescue(_) | :measurement(_) | :withdrawal(_) | :setting(_)
}

// The run as it will be once the event is applied.
pub fn Run.after(self, event: Event) -> Run {
  var next = copy self
  next.apply(event) catch _ { panic("only an event that may come next is passed") }
  next
}
