// These tests freeze the real chamber during a run, and let it come back.
import server/scenarios { run_command, start_command, wait }
import ./samples
import ./shop { check_lenses_are_good, saved_history, true_lenses, with_run }

with scenarios

test "a layer that's measured while its chamber is stalled doesn't grow when that comes back" {
  with_run(samples.seldom_read_json(), chamber => {
    controller = start_command(shop.coat)
    wait(15s)
    chamber.signal(:stop)
    expect controller.wait_for_exit(1m) == 3 and saved_history().run.last_step == 2

    nm = true_lenses().coats[0].nm
    expect run_command("measure run 1 {nm - 0.1} {nm + 0.1}").exit_code == 0
    chamber.signal(:cont)
    wait(1m)
    expect true_lenses().coats[0].nm == nm
    expect run_command(shop.coat).stdout.ends_with("Complete, by revision 1.\n")
    check_lenses_are_good()
  })
}
