// How often a layer's thickness is read. The more sensitive the layer, the less of its growth may
// be at stake in a crash.
import ./optics { percent_reflected }
import ./recipe { Seconds }
import ./run { Run }
import ./thickness { Range }

// How much of a band's width one lost reading may cost, if the limits leave that much room.
const affordable_share = 0.25

// The time between the current layer's readings.
pub fn seconds_between_readings(run: Run) -> Seconds {
  require run.phase is :ready

  claim run.design.readings.shortest_seconds <= result <= run.design.readings.longest_seconds
  claim result == run.design.readings.shortest_seconds or can_afford_to_lose(run, result)

  limits = run.design.readings
  var seconds: Seconds = limits.longest_seconds
  while seconds > limits.shortest_seconds and not can_afford_to_lose(run, seconds) {
    seconds = max(seconds * 3 / 4, limits.shortest_seconds)
  }

  seconds
}

// A rescue can center the layer's range on its target, which leaves half of the doubt on each side.
// Reflection repeats with every half wave of thickness, so the ends alone can hide a large shift.
fn can_afford_to_lose(run: Run, seconds: Seconds) -> Bool {
  require run.phase is :ready

  doubt = run.next_exposure(seconds).most_growth().div(2, :up)
  intended = run.design.stack(run.outlook().map(range => range.middle()))

  // The largest errors come first, since they're the likeliest to fail.
  errors = Range { low: 0, high: doubt }.samples().reversed().flat_map(nm => [-F64(nm), F64(nm)])
  errors.all(error => {
    var mistaken = copy intended
    mistaken.films[run.finished.size].nanometers += error
    run.design.tolerance.all(band => band.wavelengths().all(wavelength => {
      percent = percent_reflected(mistaken, wavelength)
      shift = percent - percent_reflected(intended, wavelength)
      band.allows(percent) and shift.abs() <= affordable_share * band.width()
    }))
  })
}
