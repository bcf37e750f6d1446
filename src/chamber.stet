// The simulated chamber. It's a process of its own, so that it outlives a controller that crashes,
// and it keeps the lenses in a file, so that they outlive a power cut.
import error
import io
import json
import net
import tasks
import ./events { Reading }
import ./exposure { max_drift_per_mille }
import ./lenses { Drift, Lenses }
import ./protocol { Channel, Order }
import ./thickness { Amount }

// How many times faster than real time the simulation runs.
pub type Speed = Int where 1 <= it <= 1_000_000

// While its shutter is open, the chamber keeps looking whether its controller is still there. A
// long gap between two looks means that it has stalled. Both are in real time.
const time_between_looks = 250ms
const shortest_stall = 1s

type Chamber { folder: Path, speed: Speed, lenses: Lenses }

pub fn read_lenses(folder: Path) -> Lenses {
  json.decode_saved<Lenses>(io.read("{folder}/lenses.json")) catch json.Error(e) {
    fail error.other("the chamber's lenses.json is damaged: {e}")
  }
}

fn save_lenses(folder: Path, batch: Lenses) { io.save("{folder}/lenses.json", json.encode(batch)) }

// Serves one controller at a time, until it's canceled. So the last exposure of a controller that
// died is over before the next is greeted.
pub fn serve(folder: Path, speed: Speed) {
  io.make_folders(folder)

  // A lock on the folder itself would mean a controller, if a run is kept there too.
  _lock = io.lock("{folder}/chamber.lock", 0s) catch io.Error { reason: :busy, .. } {
    fail error.other("that chamber is already running")
  }

  if not io.exists("{folder}/lenses.json") { save_lenses(folder, Lenses {}) }
  var chamber = Chamber { folder, speed, lenses: read_lenses(folder) }
  listener = net.listen_at("{folder}/socket")
  while listener.next_client() is :ok(connection) {
    var channel = Channel.new(take connection)

    // A broken connection only ends that controller's turn. A broken disk ends the chamber.
    chamber.obey(edit channel) catch error.Error(e) {
      if not tasks.is_canceled() { Log.line("coat: the controller was dropped: {e}") }
    }
  }
}

fn Chamber.obey(edit self, edit channel: Channel) {
  // Only an order that the lenses accept is carried out, and it adds no more than its bound.
  claim before Lenses.deposit(batch, order, nm) {
    batch.accepts(order) and nm <= order.exposure.most_growth()
  }

  // A reading is exact, and is only given once the lenses are saved with that growth on them.
  claim before Channel.send<Reading>(_, reading) {
    last Lenses.deposit(batch, order, nm) returned _
      and reading.step == order.exposure.step
      and reading.growth == nm
      and last save_lenses(_, saved) returned _
      and saved == batch
  }

  channel.send(@lenses.greeting())
  while channel.receive<Order>() is some(order) {
    if not @lenses.accepts(order) { fail error.other("its order was stale, or another run's") }
    drift: Drift = Random.below(2 * max_drift_per_mille + 1) - max_drift_per_mille
    full_ms = lenses.shutter_ms(order.exposure, drift)
    match @hold_shutter_open(channel.connection, full_ms) {
      :ran_in_full => {
        growth = @grow_and_save(order, drift, full_ms)
        channel.send(Reading { step: order.exposure.step, growth })
      }
      :cut_short(open_ms) => {
        _ = @grow_and_save(order, drift, open_ms)
        return
      }
      :abandoned => return
    }
  }
}

// Returns how much has grown.
fn Chamber.grow_and_save(edit self, order: Order, drift: Drift, open_ms: Size) -> Amount {
  growth = lenses.growth_after(order.exposure, drift, open_ms)
  @lenses.deposit(order, growth)
  as_cleanup(() => save_lenses(@folder, @lenses))
  growth
}

// How an exposure ended.
type Outcome =
  | ran_in_full
  | cut_short(open_ms: Size)  // The controller hung up after this much simulated time.
  // The controller may have left long ago. The lenses may have been measured since, so the exposure
  // is to add nothing.
  | abandoned

fn Chamber.hold_shutter_open(self, connection: net.Conn, full_ms: Size) -> Outcome {
  opened = Clock.monotonic()
  if has_hung_up(connection) { return :abandoned }

  closes = opened + Duration.from_ms(full_ms) / @speed
  var last_seen = opened
  while last_seen < closes {
    (_, timer) = tasks.race(
      () => {
        _ = connection.next() catch _ { none }
      },
      () => tasks.sleep(min(closes - last_seen, time_between_looks)),
    )

    // A stall can come at any line, so the clock is read on both sides of the look.
    now = Clock.monotonic()
    if timer is not :woke or has_hung_up(connection) {
      if Clock.monotonic() - last_seen > shortest_stall { return :abandoned }
      open_ms = ((now - opened) * @speed).ms()
      return if open_ms < full_ms { :cut_short(open_ms) } else { :ran_in_full }
    }

    last_seen = now
  }

  :ran_in_full
}

// A controller says nothing during an exposure, so whatever the connection does is taken for a
// hang-up, and closes the shutter early.
fn has_hung_up(connection: net.Conn) -> Bool { not net.read_would_block(connection) }
