// What a measurement and its withdrawal do to a run.
part of run

pub fn Run.next_measurement(self, layer: Int, thickness: Range) -> Measurement {
  Measurement { number: @last_measurement + 1, layer, thickness }
}

spec fn measurement_rules(was: Run, now: Run, taken: Measurement) -> Bool {
  stands_as_taken(was, now, taken)
    and lifts_advice_if_it_narrows(was, now, taken.layer)
    and keeps_readings_and_recipe(was, now)
}

// A measurement stands under a new number, and is true if the layer is within what it says. No
// other measurement has a say in that.
spec fn stands_as_taken(was: Run, now: Run, taken: Measurement) -> Bool {
  now.last_measurement == taken.number == was.last_measurement + 1
    and now.standing.last() is some(added)
    and now.standing == was.standing + [added]
    and added.number == taken.number
    and added.layer == taken.layer
    and every truth: List<Nm> {
      if now.holds_thicknesses(truth) {
        now.is_true(added, truth)
          == (taken.thickness.low <= truth[taken.layer - 1] <= taken.thickness.high)
      }
    }
}

// Just a measurement that narrows a range lifts advice to strip, and a decision is then due. No
// other changes where a run stands.
spec fn lifts_advice_if_it_narrows(was: Run, now: Run, layer: Int) -> Bool {
  narrows = now.narrowed(layer) != was.narrowed(layer)
  now.phase == if was.phase is :condemned(_) and narrows { :interrupted } else { was.phase }
}

fn Run.add_measurement(edit self, taken: Measurement) {
  proved require @allows(:measurement(taken))

  Measurement { number, layer, thickness } = taken
  if @phase is :condemned(_) and @narrowed(layer).is_narrowed_by(thickness) {
    @phase = :interrupted
  }

  @standing.push(Standing { number, layer, cut: Cut.of(@deposited(layer), thickness) })
  @last_measurement = number
}

// The other measurements stand, unchanged, and the run stays where it stood.
spec fn withdrawal_rules(was: Run, now: Run, withdrawn: Withdrawal) -> Bool {
  now.standing == was.standing.filter(measurement => measurement.number != withdrawn.measurement)
    and now.phase == was.phase
    and keeps_readings_and_recipe(was, now)
}

fn Run.withdraw_measurement(edit self, withdrawn: Withdrawal) {
  @standing.retain(measurement => measurement.number != withdrawn.measurement)
}

spec fn keeps_readings_and_recipe(was: Run, now: Run) -> Bool {
  now.current == was.current and now.remaining == was.remaining and now.revision == was.revision
}
