// These tests freeze the real chamber during a run, and let it come back.
import server/scenarios { HostProcess, run_command, start_command, wait }
import ./samples
import ./shop { check_lenses_are_good, saved_history, true_lenses, with_run }

with scenarios

test "a layer that's measured while its chamber is stalled doesn't grow when that comes back" {
  with_run(samples.seldom_read_json(), chamber => {
    controller = start_command(shop.coat)
    wait(15s)
    chamber.signal(:stop)
    expect controller.wait_for_exit(1m) == 3 and saved_history().run.last_step == 2

    nm = true_lenses().coats[0].nm
    expect run_command("measure run 1 {nm - 0.1} {nm + 0.1}").exit_code == 0
    chamber.signal(:cont)
    wait(1m)
    expect true_lenses().coats[0].nm == nm
    expect run_command(shop.coat).stdout.ends_with("Complete, by revision 1.\n")
    check_lenses_are_good()
  })
}

type Percent = Int where 1 <= it <= 90
type Lateness = Int where 0 <= it <= 25

data Stall { chamber: HostProcess, controller: HostProcess }

// The second exposure, of 10 s, reaches the chamber this many seconds late. The chamber then stalls
// this far through it. A `percent` of none leaves it stalled from before the order came.
fn stall_second_exposure(speed: Int, lateness: Lateness, percent: Percent?) -> Stall {
  chamber = start_command("chamber fast --speed {speed}")
  controller = start_command("run run --chamber fast")
  scenarios.wait_for(10s, () => saved_history().run.last_step == 1)
  wait(100ms)
  controller.signal(:stop)
  wait(11s)
  chamber.signal(:stop)
  controller.signal(:cont)
  wait(1s + 1s * lateness)
  if percent is some(part) {
    chamber.signal(:cont)
    wait(100ms * part / speed)
    chamber.signal(:stop)
  }

  expect saved_history().run.last_step == 2 and true_lenses("fast").last_step == 1
  Stall { chamber, controller }
}

test "however a stalled chamber's controller ends, the lenses stay as it left them" (
  lateness: Lateness,
  percent: Percent?,
  is_killed: Bool,
  seconds_more: u8,
) {
  with_run(samples.seldom_read_json(), _ => {
    Stall { chamber, controller } = stall_second_exposure(each(1, 20), lateness, percent)
    if is_killed { controller.signal(:kill) }
    expect controller.wait_for_exit(1m) == if is_killed { 137 } else { 3 }

    left = true_lenses("fast")
    wait(1100ms + 1s * Int(seconds_more))
    chamber.signal(:cont)
    wait(15s)
    expect true_lenses("fast") == left and chamber.exit_code() is none
  })
}

test "a stall that its controller waits out loses no reading" (percent: Percent?) {
  with_run(samples.seldom_read_json(), _ => {
    Stall { chamber, controller } = stall_second_exposure(1, 0, percent)
    wait(20s)
    chamber.signal(:cont)
    expect controller.wait_for_exit(20m) == 0 and saved_history().run.revision == 0
    expect true_lenses("fast").coats[0].nm == 13.7
  })
}
