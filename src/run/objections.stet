// The measurements, withdrawals and settings that a run refuses.
part of run

// Why a measurement, a withdrawal or a setting can't be recorded.
pub type Objection =
  | no_such_layer(Int)
  | not_reached(Int)
  | contradicts(LayerRange)  // It shares no thickness with this narrowed range.
  | not_standing(Int)
  | already_thicker(layer: Int, nm: Nm)
  | already_finished(layer: Int, nm: Nm)

// It counts an exposure that hasn't been read, so an interruption doesn't change the answer.
pub fn Run.objection_to(self, event: Event) -> Objection? {
  claim if event is :setting(setting) { (result is none) == @can_be_set(setting.layer, setting.nm) }

  match event {
    :measurement(taken) => @objection_to_measuring(taken.layer, taken.thickness)
    :withdrawal(withdrawn) => @objection_to_withdrawing(withdrawn.measurement)
    :setting(setting) => @objection_to_setting(setting.layer, setting.nm)
    else => none
  }
}

fn Run.objection_to_measuring(self, layer: Int, thickness: Range) -> Objection? {
  if not @has_layer(layer) { return :no_such_layer(layer) }
  if layer > @layer_number() { return :not_reached(layer) }
  known = @narrowed(layer)
  if known.overlaps(thickness) { return none }
  :contradicts(LayerRange { layer, thickness: known })
}

fn Run.objection_to_withdrawing(self, number: Int) -> Objection? {
  stands = @standing.any(measurement => measurement.number == number)
  if stands { none } else { :not_standing(number) }
}

fn Run.objection_to_setting(self, layer: Int, nm: Amount) -> Objection? {
  if not @has_layer(layer) { return :no_such_layer(layer) }
  already = @already_on(layer)
  if layer <= @finished.size and nm != already { return :already_finished(layer, already) }
  if nm < already { :already_thicker(layer, already) } else { none }
}

fn Run.has_layer(self, layer: Int) -> Bool { 1 <= layer <= @design.layers.size }

// What counts toward the thickness that a layer is set to.
fn Run.already_on(self, layer: Int) -> Nm {
  require layer >= 1

  if layer > @layer_number() { 0 } else { @narrowed(layer).middle_rounded_down() }
}

// Any layer that exists can be set, unless that would take material off it or alter a finished one.
spec fn Run.can_be_set(self, layer: Int, nm: Nm) -> Bool {
  if layer < 1 or layer > @design.layers.size { return false }
  if layer <= @finished.size { return @is_reached_by(layer, nm, 0) }
  if layer > @finished.size + 1 { return true }
  known = @narrowed(layer)
  nm.units * 2 + 1 >= known.low.units + known.high.units
}

// Whether a layer ends at `nm` if it gets this much more. A range goes by its middle, rounded down.
spec fn Run.is_reached_by(self, layer: Int, nm: Nm, more: Nm) -> Bool {
  if layer < 1 or layer > @finished.size + 1 { return more == nm }
  known = @narrowed(layer)
  0 <= (known.low + more - nm).units + (known.high + more - nm).units <= 1
}
