// What's known about one batch of lenses. Events are the only way to change it, whether they're new
// or are replayed from the journal.
part run/objections

import ./events { Event, LayerRange, Measurement, Plan, Setting }
import ./exposure { Exposure }
import ./narrowing { Cut, Standing }
import ./recipe { Recipe, Seconds }
import ./thickness { Amount, Nm, Range }

pub type Phase =
  | ready  // The shutter is closed, and all growth is accounted for.
  | exposing(Exposure)  // The chamber may be depositing, or may have.
  | interrupted  // A reading was lost or advice was lifted, and nothing is decided yet.
  | condemned(closest: Plan)  // The lenses should be stripped.
  | complete

// `finished` and `current` go by the readings alone, and no measurement changes them.
pub type Run {
  pub readonly design: Recipe,
  pub readonly finished: List<Range> = [],
  pub readonly current: Range = Range.exactly(0),  // the first layer that isn't finished
  pub readonly remaining: Plan,
  pub readonly phase: Phase = :ready,
  pub readonly revision: Int = 0,
  pub readonly last_step: Int = 0,
  pub readonly last_step_read: Int = 0,
  pub readonly standing: List<Standing> = [],
  pub readonly last_measurement: Int = 0,

  // What the current layer would have on it, if all had gone as the recipe in force expects. It
  // only tells the search where to start, and no range or verdict depends on it.
  pub readonly assumed: Range = Range.exactly(0),
}
  claim @finished.size + @remaining.size == @design.layers.size
  claim (@phase is :complete) == @remaining.is_empty()
  claim if @phase is :exposing(open) {
    open.limit == @remaining[0] and open.layer == @finished.size + 1 and open.step == @last_step
  }

  claim @last_measurement >= 0 and every measurement in @standing {
    1 <= measurement.number <= @last_measurement
      and 1 <= measurement.layer <= min(@finished.size + 1, @design.layers.size)
  }

  // No two measurements leave a layer without a thickness.
  claim every a in @standing {
    every b in @standing {
      if a.layer == b.layer and a.layer >= 1 {
        by_readings = if a.layer <= @finished.size { @finished[a.layer - 1] } else { @current }
        by_readings.low + a.cut.low <= by_readings.high - b.cut.high
      }
    }
  }

  // A finished layer is never altered.
  claim every method {
    old @finished.size <= @finished.size and @finished[..old @finished.size] == old @finished
  }

// The event doesn't follow from those before it.
pub data OutOfOrder {}

pub fn Run.new(take design: Recipe) -> Run {
  claim result.outlook() == result.design.as_designed()

  // It starts with bare lenses.
  claim result.phase is :ready and result.finished.is_empty()
  claim result.standing.is_empty() and result.last_measurement == 0
  claim result.revision == 0 and result.last_step == 0 and result.last_step_read == 0
  claim every truth: List<Nm> {
    if truth.size == result.design.layers.size and truth.all(nm => nm == 0) { result.bounds(truth) }
  }

  Run { remaining: design.layers.map(layer => layer.nm), design }
}

pub fn Run.layer_number(self) -> Int { @finished.size + 1 }

// No recipe is in force while a decision is due, or while advice to strip stands.
pub fn Run.has_recipe_in_force(self) -> Bool { @phase is :ready | :exposing(_) | :complete }

// The current layer's thickness, with all that an exposure may have added since the last reading.
pub fn Run.bounded_layer(self) -> LayerRange {
  claim result.layer == @finished.size + 1 and result.thickness.low == @current.low
  claim result.thickness.high
    == @current.high + if @phase is :exposing(open) { open.most_growth() } else { 0 }

  unrecorded: Nm = if @phase is :exposing(open) { open.most_growth() } else { 0 }
  LayerRange {
    layer: @layer_number(),
    thickness: Range { ..@current, high: @current.high + unrecorded },
  }
}

// What a layer that has been reached has on it now, by the readings alone.
pub fn Run.deposited(self, layer: Int) -> Range {
  require 1 <= layer <= @finished.size + 1

  if layer <= @finished.size { @finished[layer - 1] } else { @bounded_layer().thickness }
}

// The same, by the standing measurements too.
pub fn Run.narrowed(self, layer: Int) -> Range {
  require 1 <= layer <= @finished.size + 1

  // It's just the thicknesses that the readings and every standing measurement allow.
  claim every nm: Nm {
    by_readings = @deposited(layer)
    (result.low <= nm <= result.high)
      == (by_readings.low <= nm <= by_readings.high and every measurement in @standing {
        if measurement.layer == layer {
          measurement.cut.leaves(by_readings.low, by_readings.high, nm)
        }
      })
  }

  // If the standing measurements are true, so is this range.
  claim every truth: List<Nm> {
    if @phase is not :exposing(_)
        and layer <= truth.size
        and @bounds(truth)
        and (every measurement in @standing { @is_true(measurement, truth) }) {
      result.low <= truth[layer - 1] <= result.high
    }
  }

  @cut(layer).narrow(@deposited(layer))
}

pub fn Run.cut(self, layer: Int) -> Cut { narrowing.deepest_cut(@standing, layer) }

pub fn Run.rules_out_bare_lenses(self) -> Bool {
  for layer in 1..=@layer_number() {
    if @narrowed(layer).low > 0 { return true }
  }

  false
}

pub fn Run.next_measurement(self, layer: Int, thickness: Range) -> Measurement {
  Measurement { number: @last_measurement + 1, layer, thickness }
}

pub fn Run.next_setting(self, layer: Int, nm: Amount) -> Setting {
  Setting { revision: @revision + 1, layer, nm }
}

pub fn Run.next_exposure(self, seconds: Seconds) -> Exposure {
  require @phase is :ready

  Exposure {
    step: @last_step + 1,
    revision: @revision,
    layer: @layer_number(),
    material: @design.layers[@finished.size].material,
    nm_per_second: @design.material_of(@finished.size).nm_per_second,
    seconds,
    limit: @remaining[0],
  }
}

// Each layer's thickness in the end, if the recipe that's in force is followed.
pub fn Run.outlook(self) -> List<Range> {
  claim @ends_at(result)

  @outlook_with(@remaining)
}

// Whether the run will end with these thicknesses, if the recipe that's in force is followed.
pub spec fn Run.ends_at(self, ranges: [Range]) -> Bool { @would_end_at(@remaining, ranges) }

// Each layer has what the readings give and what the plan adds, less what measurements rule out.
pub spec fn Run.would_end_at(self, plan: [Amount], ranges: [Range]) -> Bool {
  ranges.size == @design.layers.size == @finished.size + plan.size and every at, range in ranges {
    cut = @cut(at + 1)
    if at < @finished.size {
      range.low == @finished[at].low + cut.low and range.high == @finished[at].high - cut.high
    } else if at == @finished.size {
      range.low == @current.low + plan[0] + cut.low
        and range.high == @current.high + plan[0] - cut.high
    } else {
      range.low == plan[at - @finished.size] and range.high == range.low
    }
  }
}

pub fn Run.outlook_with(self, plan: [Amount]) -> List<Range> {
  require plan.size == @remaining.size

  claim @would_end_at(plan, result)

  List.filled_by(@design.layers.size, at => {
    if at < @finished.size {
      @cut(at + 1).narrow(@finished[at])
    } else if at == @finished.size {
      @cut(at + 1).narrow(@current).plus(plan[0])
    } else {
      Range.exactly(plan[at - @finished.size])
    }
  })
}

// Whether each layer's true thickness is within its range, leaving out an exposure that's under
// way.
pub spec fn Run.bounds(self, truth: [Nm]) -> Bool {
  truth.size == @design.layers.size and every at, nm in truth {
    if at < @finished.size {
      @finished[at].low <= nm <= @finished[at].high
    } else if at == @finished.size {
      @current.low <= nm <= @current.high
    } else {
      nm == 0
    }
  }
}

// Whether a measurement, carried forward to now, holds its layer's true thickness.
spec fn Run.is_true(self, measurement: Standing, truth: [Nm]) -> Bool {
  at = measurement.layer - 1
  if at < 0 or at > @finished.size or at >= truth.size { return false }
  by_readings = if at < @finished.size { @finished[at] } else { @current }
  measurement.cut.leaves(by_readings.low, by_readings.high, truth[at])
}

// Whether the lenses went from `was` to `now`, as far as the chamber's specification lets them by
// the time of this event. An exposure adds what was read, or else anything up to the most that it
// can.
spec fn could_become(was: [Nm], now: [Nm], phase: Phase, event: Event) -> Bool {
  now.size == was.size and every at, nm in now {
    if phase is :exposing(open) and at + 1 == open.layer {
      if event is :reading(reading) {
        nm == was[at] + reading.growth
      } else {
        was[at] <= nm <= was[at] + open.most_growth()
      }
    } else {
      nm == was[at]
    }
  }
}

// Whether the event may come next.
pub fn Run.allows(self, event: Event) -> Bool {
  match event {
    :exposure(open) =>
      @phase is :ready and @remaining[0] > 0 and open == @next_exposure(open.seconds)
    :reading(reading) => @phase is :exposing(open)
      and reading.step == open.step
      and reading.growth <= open.most_growth()
    :finished(layer) => @phase is :ready and @remaining[0] == 0 and layer == @bounded_layer()
    :paused => @phase is :ready
    :interrupted(layer) => @phase is :exposing(_) and layer == @bounded_layer()
    // A recipe may be replaced with no interruption, since a later build may find that it's unfit.
    :rescue(rescue) => @phase is :interrupted | :ready
      and rescue.revision == @revision + 1
      and rescue.remaining.size == @remaining.size
    :strip(advice) => @phase is :interrupted | :ready and advice.closest.size == @remaining.size
    :measurement(taken) => @phase is not :exposing(_)
      and taken.number == @last_measurement + 1
      and @objection_to(event) is none
    :withdrawal(_) => @phase is not :exposing(_) and @objection_to(event) is none
    :setting(setting) => @phase is not :exposing(_)
      and setting.revision == @revision + 1
      and (@phase is :condemned(_) or not setting.lifts_advice)
      and @objection_to(event) is none
  }
}

spec fn moves_outlook(event: Event) -> Bool {
  event is :interrupted(_) | :rescue(_) | :measurement(_) | :withdrawal(_) | :setting(_)
}

pub fn Run.apply(edit self, event: Event) {
  claim succeeds == (old self).allows(event)
  claim if fails { identical(self, old self) }
  claim identical(@design, old @design)

  // Material only goes to the first unfinished layer, by the latest recipe that was applied.
  claim if succeeds and event is :exposure(open) {
    open.layer == @finished.size + 1 and open.revision == @revision and open.limit == @remaining[0]
  }

  // It's that layer's material at its own rate, and the step's number has never been used.
  claim if succeeds and event is :exposure(open) {
    open.material == @design.layers[@finished.size].material
      and @design.materials.get(open.material) is some(material)
      and open.nm_per_second == material.nm_per_second
      and open.step == old @last_step + 1
      and @phase == :exposing(open)
  }

  // The counts that are compared with the chamber's are of exposures, and of the last one read.
  claim @last_step == old @last_step + if succeeds and event is :exposure(_) { 1 } else { 0 }
  claim @last_step_read
    == if succeeds and event is :reading(_) { @last_step } else { old @last_step_read }

  // A layer is finished by that event alone, and only once it has had all that the recipe asks.
  claim if succeeds and event is :finished(done) {
    old @remaining[0] == 0
      and done.thickness == old @current
      and @finished == old @finished + [done.thickness]
  } else {
    @finished == old @finished
  }

  // What's really on the lenses stays within the bounds.
  claim every was: List<Nm> {
    every now: List<Nm> {
      if succeeds and (old self).bounds(was) and could_become(was, now, old @phase, event) {
        @bounds(now)
      }
    }
  }

  // A measurement stands under a new number, and is true if the layer is within what it says. No
  // other measurement has a say in that.
  claim if succeeds and event is :measurement(taken) {
    @last_measurement == taken.number == old @last_measurement + 1
      and @standing.last() is some(added)
      and @standing == old @standing + [added]
      and added.number == taken.number
      and added.layer == taken.layer
      and every truth: List<Nm> {
        if @bounds(truth) {
          @is_true(added, truth)
            == (taken.thickness.low <= truth[taken.layer - 1] <= taken.thickness.high)
        }
      }
  } else {
    @last_measurement == old @last_measurement
  }

  // Once it's true it stays so, whatever is deposited, measured or withdrawn.
  claim every measurement: Standing {
    every was: List<Nm> {
      every now: List<Nm> {
        if succeeds
            and (old self).is_true(measurement, was)
            and could_become(was, now, old @phase, event) {
          @is_true(measurement, now)
        }
      }
    }
  }

  // It stands, unchanged, until it's withdrawn.
  claim if succeeds and event is :withdrawal(withdrawn) {
    @standing == (old @standing).filter(measurement => measurement.number != withdrawn.measurement)
  }

  claim if event is not :measurement(_) | :withdrawal(_) { @standing == old @standing }

  // Neither changes what the readings give, or the recipe.
  claim if event is :measurement(_) | :withdrawal(_) {
    @current == old @current and @remaining == old @remaining and @revision == old @revision
  }

  // A setting is the next revision. Its layer ends where it says, and no other layer gets more or
  // less than it was going to.
  claim if succeeds and event is :setting(Setting { layer, nm, .. }) {
    @revision == old @revision + 1
      and @current == old @current
      and (if layer <= @finished.size { @is_reached_by(layer, nm, 0) })
      and every at, more in @remaining {
        if @finished.size + 1 + at == layer {
          @is_reached_by(layer, nm, more)
        } else {
          more == old @remaining[at]
        }
      }
  }

  // It takes the place of a rescue that's due, or of advice that it lifts. Otherwise it leaves a
  // run where it stands.
  claim if succeeds and event is :setting(setting) {
    @phase == if old @phase is :interrupted or setting.lifts_advice { :ready } else { old @phase }
  }

  // A lost reading stops all deposition until a rescue or a setting, and so does a strip.
  claim if succeeds and old @phase is :exposing(_) { event is :reading(_) | :interrupted(_) }
  claim if succeeds and event is :interrupted(_) { @phase is :interrupted }
  claim if succeeds and old @phase is :interrupted {
    event is :rescue(_) | :strip(_) | :setting(_)
      or (event is :measurement(_) | :withdrawal(_) and @phase == old @phase)
  }

  claim if succeeds and event is :strip(_) { @phase is :condemned(_) }
  claim if succeeds and old @phase is :condemned(_) | :complete {
    event is :measurement(_) | :withdrawal(_) | :setting(_)
  }

  // Of the measurements, just those that narrow a range lift advice to strip, and a decision is
  // then due. No other measurement or withdrawal changes where a run stands.
  claim if succeeds and event is :measurement(taken) {
    narrows = @narrowed(taken.layer) != (old self).narrowed(taken.layer)
    @phase == if old @phase is :condemned(_) and narrows { :interrupted } else { old @phase }
  }

  claim if event is :withdrawal(_) { @phase == old @phase }

  // The bound covers an exposure that deposited nothing, or all that it could.
  claim if succeeds and event is :interrupted(_) and old @phase is :exposing(open) {
    @current.low == old @current.low and @current.high == old @current.high + open.most_growth()
  }

  // Unless it's interrupted again or its measurements change, a run ends at just the thicknesses
  // that its rescue was tested on.
  claim if succeeds and event is :rescue(rescue) {
    @outlook() == (old self).outlook_with(rescue.remaining)
  }

  claim if not moves_outlook(event) { @outlook() == (old self).outlook() }
  claim every ranges: List<Range> {
    if not moves_outlook(event) and (old self).ends_at(ranges) { @ends_at(ranges) }
  }

  if not @allows(event) { fail OutOfOrder {} }
  match event {
    :exposure(open) => (@phase, @last_step) = (:exposing(open), open.step)
    :reading(reading) => {
      @current = @current.plus(reading.growth)
      @assumed = @assumed.plus(reading.growth)
      @remaining[0] -= reading.growth
      (@phase, @last_step_read) = (:ready, reading.step)
    }
    :finished(layer) => {
      @finished.push(layer.thickness)
      @remaining.remove(0)
      (@current, @assumed) = (Range.exactly(0), Range.exactly(0))
      if @remaining.is_empty() { @phase = :complete }
    }
    :paused => {}
    :interrupted(layer) => (@phase, @current) = (:interrupted, layer.thickness)
    :rescue(rescue) => {
      (@phase, @revision, @remaining) = (:ready, rescue.revision, rescue.remaining)
      @assumed = @narrowed(@layer_number())
    }
    :strip(advice) => @phase = :condemned(advice.closest)
    :measurement(Measurement { number, layer, thickness }) => {
      if @phase is :condemned(_) and @narrowed(layer).is_narrowed_by(thickness) {
        @phase = :interrupted
      }

      @standing.push(Standing { number, layer, cut: Cut.of(@deposited(layer), thickness) })
      @last_measurement = number
    }
    :withdrawal(withdrawn) =>
      @standing.retain(measurement => measurement.number != withdrawn.measurement)
    :setting(Setting { revision, layer, nm, lifts_advice }) => {
      if layer > @finished.size {
        @remaining[layer - @layer_number()] = nm - @already_on(layer)
      }

      if layer == @layer_number() { @assumed = @narrowed(layer) }
      if @phase is :interrupted or lifts_advice { @phase = :ready }
      @revision = revision
    }
  }
}

// The run as it will be once the event is applied.
pub fn Run.after(self, event: Event) -> Run {
  var next = copy self
  next.apply(event) catch _ { panic("only an event that may come next is passed") }
  next
}
