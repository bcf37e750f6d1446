// An exposure is the controller's permission for the chamber to deposit. It's short, and it's saved
// before it's sent, so the journal always limits how much can have grown without a reading.
import ./recipe { Name, Rate, Seconds }
import ./thickness { Amount, Nm }

// The chamber closes its shutter after `seconds`, or once `limit` has grown, if that's sooner.
pub data Exposure {
  step: Int,      // counts a run's exposures from 1
  revision: Int,  // 0 for the original recipe, and one more for each rescue or setting
  layer: Int,     // counts from 1, at the glass
  material: Name,
  nm_per_second: Rate,
  seconds: Seconds,
  limit: Amount,
}

// The chamber's specification: its true rate is never over 10% above the one that's asked for.
pub const max_drift_per_mille = 100

// The most that this exposure can deposit.
pub fn Exposure.most_growth(self) -> Amount {
  claim result <= @limit

  // It's rounded up, and by less than a picometer.
  claim result == @limit or result.units * 10 >= @nm_per_second.units * @seconds * 11
  claim (result.units - 1) * 10 < @nm_per_second.units * @seconds * 11

  fastest = (@nm_per_second.units * @seconds * (1000 + max_drift_per_mille)).ceil_div(1000)
  min(Nm.units(fastest), @limit)
}
