// These tests play a controller by hand, against the real chamber command.
import server/scenarios { main_host, run_command, wait }
import ./exposure { Exposure }
import ./protocol { Greeting }
import ./shop { in_shop, start_chamber }

with scenarios

const our_run = "0123456789abcdef0123456789abcdef"

// It asks for 10 nm in 10 s.
fn order(step: Int, run_id: Str = our_run) -> Order {
  exposure = Exposure {
    step,
    revision: 0,
    layer: 1,
    material: "A",
    nm_per_second: 1,
    seconds: 10,
    limit: 99,
  }

  Order { run: run_id, exposure, stamp: :stamped(77) }
}

fn as_controller(act: fn(edit Channel, Greeting) fails error.Error) {
  main_host()
    .run_function(
      () => {
        var channel = Channel.new(net.connect_at("bench/socket"))
        greeting = channel.receive<Greeting>() else panic("the chamber greets its controller")
        act(edit channel, greeting)
      } catch e {
        panic("the connection failed: {e}")
      }
    )
}

fn true_thickness() -> F64 {
  last_word = run_command("inspect bench").stdout.words().last() else ""
  last_word.to_float() else panic("there's a coat")
}

test "a reading says what grew, and the lenses outlast the chamber" {
  in_shop(() => {
    process = start_chamber()
    var grown = 0.0
    as_controller((edit channel, greeting) => {
      expect greeting == Greeting { last_stamp: :unstamped, may_have_grown: false }
      channel.send(order(1))
      grown = F64(channel.receive<Reading>()?.growth else 0)
    })

    expect 9.0 <= grown <= 11.0 and true_thickness() == grown
    process.signal(:term)
    expect process.wait_for_exit(1s) == 0
    _ = start_chamber()
    as_controller((edit _, greeting) => {
      expect greeting == Greeting { run: our_run, last_step: 1, last_stamp: :stamped(77) }
    })
  })
}

test "the shutter closes early if the controller hangs up" {
  in_shop(() => {
    _ = start_chamber()
    as_controller((edit channel, _) => {
      channel.send(order(1))
      _ = tasks.sleep(4s)
    })

    wait(1m)
    expect 3.5 <= true_thickness() <= 4.5
  })
}

test "the shutter closes by itself if the controller hangs" {
  in_shop(() => {
    _ = start_chamber()
    as_controller((edit channel, _) => {
      channel.send(order(1))
      _ = tasks.sleep(5m)
    })

    expect 9.0 <= true_thickness() <= 11.0
  })
}

test "a repeated order, or another run's, deposits nothing" {
  in_shop(() => {
    _ = start_chamber()
    as_controller((edit channel, _) => {
      channel.send(order(1))
      expect channel.receive<Reading>() is not none
      channel.send(each(order(1), order(2, "ffffffffffffffffffffffffffffffff")))
      expect channel.receive<Reading>() is none
    })

    expect true_thickness() <= 11.0
  })
}

test "a second chamber on the same lenses is refused" {
  in_shop(() => {
    _ = start_chamber()
    expect run_command("chamber bench").stderr == "coat: that chamber is already running\n"
  })
}
