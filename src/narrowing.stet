// How measurements narrow a layer's range. Each is kept as what it cut off the two ends of the
// range that the readings gave at its time. A later reading moves both ranges alike, and a lost one
// widens them alike, so a cut never changes, and owes nothing to any other measurement.
import ./thickness { Nm, Range }

pub data Cut { low: Nm, high: Nm } where low >= 0, high >= 0

// A measurement that's trusted.
pub data Standing { number: Int, layer: Int, cut: Cut }

pub fn Cut.of(by_readings: Range, measured: Range) -> Cut {
  Cut {
    low: max(measured.low - by_readings.low, 0),
    high: max(by_readings.high - measured.high, 0),
  }
}

// What's left of a range.
pub fn Cut.narrow(self, by_readings: Range) -> Range {
  Range { low: by_readings.low + @low, high: by_readings.high - @high }
}

// The most that any of a layer's measurements cuts off each end.
pub fn deepest_cut(standing: [Standing], layer: Int) -> Cut {
  var deepest = Cut { low: 0, high: 0 }
  for measurement in standing {
    if measurement.layer != layer { continue }
    deepest.low = max(deepest.low, measurement.cut.low)
    deepest.high = max(deepest.high, measurement.cut.high)
  }

  deepest
}
