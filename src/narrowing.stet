// How measurements narrow a layer's range. Each is kept as what it cut off the two ends of the
// range that the readings gave at its time. A later reading moves both ranges alike, and a lost one
// widens them alike, so a cut never changes, and owes nothing to any other measurement.
import ./thickness { Nm, Range }

pub data Cut { low: Nm, high: Nm } where low >= 0, high >= 0

// A measurement that's trusted.
pub data Standing { number: Int, layer: Int, cut: Cut }

pub fn Cut.of(by_readings: Range, measured: Range) -> Cut {
  Cut {
    low: max(measured.low - by_readings.low, 0),
    high: max(by_readings.high - measured.high, 0),
  }
}

// Whether a thickness is in what this cut leaves of the range from `low` to `high`.
pub spec fn Cut.leaves(self, low: Nm, high: Nm, nm: Nm) -> Bool { low + @low <= nm <= high - @high }

// What's left of a range.
pub fn Cut.narrow(self, by_readings: Range) -> Range {
  Range { low: by_readings.low + @low, high: by_readings.high - @high }
}

// The most that any of a layer's measurements cuts off each end.
pub fn deepest_cut(standing: [Standing], layer: Int) -> Cut {
  claim is_deepest(result, standing, layer)

  var deepest = Cut { low: 0, high: 0 }
  for measurement in standing {
    if measurement.layer != layer { continue }
    deepest.low = max(deepest.low, measurement.cut.low)
    deepest.high = max(deepest.high, measurement.cut.high)
  }

  deepest
}

spec fn is_deepest(cut: Cut, standing: [Standing], layer: Int) -> Bool {
  (every one in standing {
    if one.layer == layer { one.cut.low <= cut.low and one.cut.high <= cut.high }
  })
    and (cut.low == 0 or any one in standing { one.layer == layer and one.cut.low == cut.low })
    and (cut.high == 0 or any one in standing { one.layer == layer and one.cut.high == cut.high })
}
