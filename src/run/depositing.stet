// What the events of depositing do to a run: an exposure, its reading or the loss of that, and the
// end of a layer.
part of run

pub fn Run.next_exposure(self, seconds: Seconds) -> Exposure {
  require @phase is :ready

  Exposure {
    step: @last_step + 1,
    revision: @revision,
    layer: @layer_number(),
    material: @design.layers[@finished.size].material,
    nm_per_second: @design.material_of(@finished.size).nm_per_second,
    seconds,
    limit: @remaining[0],
  }
}

// Material only goes to the first unfinished layer, by the latest recipe that was applied. It's
// that layer's material at its own rate, and the step's number has never been used.
spec fn exposure_rules(was: Run, now: Run, open: Exposure) -> Bool {
  now.phase == :exposing(open)
    and open.layer == now.finished.size + 1
    and open.revision == now.revision
    and open.limit == now.remaining[0]
    and open.material == now.design.layers[now.finished.size].material
    and now.design.materials.get(open.material) is some(material)
    and open.nm_per_second == material.nm_per_second
    and open.step == now.last_step == was.last_step + 1
}

fn Run.begin_exposure(edit self, open: Exposure) {
  proved require @phase is :ready and open.layer == @finished.size + 1
  proved require open.limit == @remaining[0]

  (@phase, @last_step) = (:exposing(open), open.step)
}

// The count that's compared with the chamber's is of the last exposure that was read.
spec fn reading_rules(now: Run) -> Bool { now.last_step_read == now.last_step }

fn Run.add_reading(edit self, reading: Reading) {
  proved require @phase is :exposing(_)

  @current = @current.plus(reading.growth)
  @assumed = @assumed.plus(reading.growth)
  @remaining[0] -= reading.growth
  (@phase, @last_step_read) = (:ready, reading.step)
}

// A decision is due, and the range covers an exposure that deposited nothing, or all that it could.
spec fn interruption_rules(was: Run, now: Run) -> Bool {
  now.phase is :interrupted
    and was.phase is :exposing(open)
    and now.current.low == was.current.low
    and now.current.high == was.current.high + open.most_growth()
}

fn Run.lose_reading(edit self, cut: LayerRange) {
  proved require @phase is :exposing(_)
  proved require cut.thickness.low == @current.low and cut.thickness.high >= @current.high

  (@phase, @current) = (:interrupted, cut.thickness)
}

// A layer is only finished once it has had all that the recipe asks.
spec fn finishing_rules(was: Run, now: Run, done: LayerRange) -> Bool {
  was.remaining.first() == 0
    and done.thickness == was.current
    and now.finished == was.finished + [done.thickness]
}

fn Run.finish_layer(edit self, done: LayerRange) {
  proved require @phase is :ready and done.thickness == @current

  @finished.push(done.thickness)
  @remaining.remove(0)
  (@current, @assumed) = (Range.exactly(0), Range.exactly(0))
  if @remaining.is_empty() { @phase = :complete }
}
