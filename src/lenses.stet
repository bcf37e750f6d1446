// The simulated lenses, as they really are. The controller never sees this.
import json { Json }
import ./exposure { Exposure, max_drift_per_mille }
import ./history { RunId }
import ./protocol { Greeting, Order, Stamp }
import ./recipe { Name }
import ./thickness { Amount, Nm }

pub data Lenses {
  run: RunId? = none,
  last_step: Int = 0,
  last_stamp: Stamp = :unstamped,
  revision: Int = 0,  // of the recipe that the last exposure followed
  coats: List<Coat> = [],
}

pub data Coat { layer: Int, material: Name, nm: Nm }

pub Lenses is Json { is_saved = true }

// How far the source is from the rate that was asked for, in thousandths.
pub type Drift = Int where -max_drift_per_mille <= it <= max_drift_per_mille

pub fn Lenses.greeting(self) -> Greeting {
  Greeting {
    run: @run,
    last_step: @last_step,
    last_stamp: @last_stamp,
    may_have_grown: @coats.any(coat => coat.nm > 0),
  }
}

// An order that's repeated, or that comes from another run, isn't carried out.
pub fn Lenses.accepts(self, order: Order) -> Bool {
  (@run is none or @run == order.run) and order.exposure.step > @last_step
}

// Material lands on top of what's there, whichever layer the controller means it for.
pub fn Lenses.deposit(edit self, order: Order, nm: Amount) {
  // From now on this order is refused, as are earlier ones and other runs'.
  claim every next: Order {
    @accepts(next) == (next.run == order.run and next.exposure.step > order.exposure.step)
  }

  claim @last_stamp == order.stamp

  // Just this much is added, to the top coat or as a new one, and no other coat changes.
  claim if old @coats.last() is some(top) and top.layer == order.exposure.layer {
    @coats == old @coats[..@coats.size - 1] + [Coat { ..top, nm: top.nm + nm }]
  } else {
    @coats
      == old @coats + [Coat { layer: order.exposure.layer, material: order.exposure.material, nm }]
  }

  open = order.exposure
  (@run, @last_step, @last_stamp, @revision) = (order.run, open.step, order.stamp, open.revision)
  if @coats.last()?.layer != open.layer {
    @coats.push(Coat { layer: open.layer, material: open.material, nm: 0 })
  }

  @coats[@coats.size - 1].nm += nm
}

// How long the shutter stays open, unless the controller hangs up first.
pub fn shutter_ms(open: Exposure, drift: Drift) -> Size {
  ms_to_limit = (open.limit.units * 1_000_000).ceil_div(open.nm_per_second.units * (1000 + drift))
  min(ms_to_limit, open.seconds * 1000)
}

// What has grown, this long after the shutter opened.
pub fn growth_after(open: Exposure, drift: Drift, ms: Size) -> Amount {
  // However long the controller is away, the chamber stays within the journal's bound.
  claim result <= open.most_growth()

  // An exposure that isn't cut short always brings the layer closer to its end.
  claim if open.limit > 0 and ms >= shutter_ms(open, drift) { result > 0 }

  open_ms = min(ms, open.seconds * 1000)
  grown = (open.nm_per_second.units * (1000 + drift) * open_ms).ceil_div(1_000_000)
  min(Nm.units(grown), open.limit)
}

test "the shutter closes when the time is up, or at the layer's end" {
  open = Exposure {
    step: 1,
    revision: 0,
    layer: 1,
    material: "A",
    nm_per_second: 2,
    seconds: 5,
    limit: 50,
  }

  expect shutter_ms(open, 0) == 5000 and growth_after(open, -100, 60_000) == 9
  expect growth_after(open, 100, 2500) == 5.5

  last = Exposure { ..open, limit: 3 }
  expect shutter_ms(last, 0) == 1500 and growth_after(last, 7, shutter_ms(last, 7)) == 3
}
