// The controller's connection to the chamber.
import error
import net
import tasks
import ./events { Reading }
import ./exposure { Exposure }
import ./history { RunId }
import ./protocol { Channel, Greeting, Order, Stamp }

// How long the chamber may take to answer, beyond the time that its shutter is open.
const patience = 30s

// How long to keep trying a chamber that may still be starting.
const startup_time = 5s

pub unique type Link { pub readonly greeting: Greeting, channel: Channel }

pub fn Link.connect(chamber: Path) -> Link {
  // It only listens, and keeps the greeting as it came.
  claim never uses network except [net.connect_at, Channel.receive]
  claim if succeeds {
    last Channel.receive<Greeting> returned some(given) and result.greeting == given
  }

  var channel = Channel.new(dial(chamber))
  greeting = tasks.limit_waits(patience, () => channel.receive<Greeting>()) catch e {
    fail error.other("the chamber didn't answer, and may be busy with another run: {e}")
  }

  Link { greeting: greeting else fail error.other("the chamber hung up"), channel }
}

fn dial(chamber: Path) -> net.Conn {
  deadline = Clock.monotonic() + startup_time
  loop {
    connection = net.connect_at("{chamber}/socket") catch e {
      if Clock.monotonic() < deadline and tasks.sleep(50ms) is :woke { continue }
      fail error.other("the chamber can't be reached: {e}")
    }

    return connection
  }
}

// Has the chamber deposit, and waits for its reading. After a failure it may have deposited or not.
pub fn Link.expose(edit self, run: RunId, exposure: Exposure, stamp: Stamp) -> Reading {
  // It sends just this exposure, at most once, and returns the chamber's answer.
  claim never uses network except [Channel.send, Channel.receive]
  claim Channel.send.calls.size <= 1
  claim before Channel.send<Order>(_, order) { order == Order { run, exposure, stamp } }
  claim if succeeds {
    last Channel.receive<Reading> returned some(given) and result == given
  }

  reading = tasks.limit_waits(Duration.from_seconds(exposure.seconds) + patience, () => {
    @channel.send(Order { run, exposure, stamp })
    @channel.receive<Reading>()
  }) catch e {
    fail error.other("the chamber was lost during an exposure: {e}")
  }

  reading else fail error.other("the chamber hung up during an exposure")
}
