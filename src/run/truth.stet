// How a run's ranges relate to the true thicknesses, which the controller never sees. Only claims
// use this.
part of run

// Whether each layer's true thickness is within its range, leaving out an exposure that's under
// way.
pub spec fn Run.holds_thicknesses(self, truth: [Nm]) -> Bool {
  truth.size == @design.layers.size and every at, nm in truth {
    if at < @finished.size {
      @finished[at].low <= nm <= @finished[at].high
    } else if at == @finished.size {
      @current.low <= nm <= @current.high
    } else {
      nm == 0
    }
  }
}

// Whether a measurement, carried forward to now, holds its layer's true thickness.
spec fn Run.is_true(self, measurement: Standing, truth: [Nm]) -> Bool {
  at = measurement.layer - 1
  if at < 0 or at > @finished.size or at >= truth.size { return false }
  by_readings = if at < @finished.size { @finished[at] } else { @current }
  measurement.cut.leaves(by_readings.low, by_readings.high, truth[at])
}

// Whether the lenses went from `was` to `now`, as far as the chamber's specification lets them by
// the time of this event. An exposure adds what was read, or else anything up to the most that it
// can.
spec fn could_become(was: [Nm], now: [Nm], phase: Phase, event: Event) -> Bool {
  now.size == was.size and every at, nm in now {
    if phase is :exposing(open) and at + 1 == open.layer {
      if event is :reading(reading) {
        nm == was[at] + reading.growth
      } else {
        was[at] <= nm <= was[at] + open.most_growth()
      }
    } else {
      nm == was[at]
    }
  }
}

// If the ranges held the true thicknesses before the event, they still do after it.
spec fn ranges_stay_true(was: Run, now: Run, event: Event) -> Bool {
  every before: List<Nm> {
    every after: List<Nm> {
      if was.holds_thicknesses(before) and could_become(before, after, was.phase, event) {
        now.holds_thicknesses(after)
      }
    }
  }
}

// Once a measurement is true it stays so, whatever is deposited, measured or withdrawn.
spec fn measurements_stay_true(was: Run, now: Run, event: Event) -> Bool {
  every measurement: Standing {
    every before: List<Nm> {
      every after: List<Nm> {
        if was.is_true(measurement, before) and could_become(before, after, was.phase, event) {
          now.is_true(measurement, after)
        }
      }
    }
  }
}
