// These tests run the real main on a simulated machine.
import server/scenarios { run_command }

test "a seed has to be a number in range" with scenarios {
  scenarios.run(main, autostart: false, () => {
    expect run_command("--seed 4294967295").exit_code == 0
    expect run_command("--seed 4294967296").exit_code == 2
    expect run_command("--seed x").exit_code == 2
  })
}
